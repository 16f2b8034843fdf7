import system { FakeLog, FakeStdout }

test "the tour weighs, arranges, shifts and checks digit sets" {
  var stdout = FakeStdout.new()
  code = with Console = edit stdout, Log = FakeLog.new() { main() }
  expect code == 0
  printed = stdout.out.utf8_lossy()
  expect printed.contains("11011 + 110111 = 1110\n")
  expect printed.contains("put 3 g beside the load\n")
  expect printed.contains("arrangement 100 of abcde is eadbc\n")
  expect printed.contains("10100100 shifts up to 101001000, so 50 miles is about 81 km\n")
  expect printed.contains("[0, 1, -4], these digits can't write 2\n")
}
