// Converts between day counts and the dates of an invented calendar, without dividing.

pub module
