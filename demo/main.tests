import system { FakeLog, FakeStdout }

test "the machine breaks through with its records intact" {
  var stdout = FakeStdout.new()
  code = with Console = edit stdout, Log = FakeLog.new() { main() }
  expect code == 0
  expect stdout.out.utf8_lossy() == """
    broke through after 359 brownouts
    last record: ring 20000 placed at 30000 m
    survey: 412 of 412 points intact
    wear: 103 to 121 erases a block, mean 111.0

    """
}
