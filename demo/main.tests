import system { FakeLog, FakeStdout }

test "the demo tells what each edit did to the recipe" {
  var stdout = FakeStdout.new()
  code = with Console = edit stdout, Log = FakeLog.new() { main() }
  expect code == 0
  expect stdout.out.utf8_lossy().lines() == [
    "'round prices' can be at positions 1 to 2.",
    "Move it to 2:",
    "  nothing changes",
    "Move it to 3:",
    "  'add totals' now gets price from 'load', not 'round prices'",
    "Remove 'add totals':",
    "  'export' now gets total from nowhere, not 'add totals'",
    "Problems:",
    "  nothing uses count from 'load'",
    "  nothing uses price from 'round prices'",
    "  'export' reads total, which is undefined",
  ]
}
