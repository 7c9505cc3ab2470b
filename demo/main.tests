import system { FakeLog, FakeStdout }

test "the demo steps between the columns, and cuts only the boat" {
  var stdout = FakeStdout.new()
  code = with Console = edit stdout, Log = FakeLog.new() { main() }
  printed = stdout.out.utf8_lossy()
  expect code == 0
  expect printed.lines().filter(line => line.starts_with("Page")).join("; ")
    == "Page 1; Page 2; Page 3; Page 4, after a cut through ink; Page 5"
  expect printed.count("HARBOR NEWS") == 5
  expect printed.contains(":                   Come_early._   :\nPage 2")
}
