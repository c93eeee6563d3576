import system { FakeLog, FakeStdout }

test "the demo finds a redundant mask, two loops' fixed bits and the stuck wires" {
  var stdout = FakeStdout.new()
  code = with Console = edit stdout, Log = FakeLog.new() { main() }
  expect code == 0
  expect stdout.out.utf8_lossy().lines() == [
    "A byte times a byte is 0000000000000000????????????????",
    "  & 0xffff can be removed",
    "  & 0x7fff has to stay",
    "An offset that starts at 3 and grows by 8 is ?????????????011",
    "  Is it ever 64? no",
    "A counter that grows by 4 while it's under 100 is 000000000000000000000000??????00",
    "  Inside the loop it's 0000000000000000000000000?????00",
    "  Is it under 128 there? yes",
    "A decoder whose selector is ??0 puts out 0?0?0?0?",
    "  Wire 1 is always zero",
    "  Wire 3 is always zero",
    "  Wire 5 is always zero",
    "  Wire 7 is always zero",
  ]
}
