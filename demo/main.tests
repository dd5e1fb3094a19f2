import system { FakeStdout }

test "the demo prints a ranking with a shared second place" {
  var stdout = FakeStdout.new()
  code = with Console = edit stdout { main() }
  expect code == 0
  expect stdout.out.utf8_lossy().lines() == [
    "1  bow 3  D 2x  3:45.81",
    "2  bow 2  D 1x  3:50.00",
    "2  bow 4  A 1x  3:50.00",
    "4  bow 1  A 1x  3:51.05",
  ]
}
