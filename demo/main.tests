import system { FakeLog, FakeStdout }

test "the demo finds one leap day, and is refused another" {
  var stdout = FakeStdout.new()
  code = with Console = edit stdout, Log = FakeLog.new() { main() }
  expect code == 0
  lines = stdout.out.utf8_lossy()
  expect lines.contains("5-03-41  A comet is seen\n")
  expect lines.contains("The leap day of year 55 is day 19527.\n")
  expect lines.contains("Year 60 has no leap day")
  expect lines.contains("Day 11016 is 2000-02-29 on the coast,\nand 1233-07-15 in the hills.\n")
}
