test "a date keeps its parts" (year: i32, month: u16, day: u16) {
  date = Date(year, month, day)
  expect (date.year(), date.month(), date.day()) == (year, month, day)
}

test "dates are ordered by year, then month, then day" (a: (i32, u16, u16), b: (i32, u16, u16)) {
  expect (Date(a.0, a.1, a.2) < Date(b.0, b.1, b.2)) == (a < b)
}

expect "{Date(1204, 3, 9)}" == "1204-03-09"
expect "{Date(-7, 13, 100)}" == "-7-13-100"
