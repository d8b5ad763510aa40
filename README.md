# almanac
Turns an invented calendar's month and leap rules into a converter between day counts and dates, which uses multiplies and shifts in place of division.
