import system { FakeLog, FakeStdout }

test "the bridge makes Dunley a city, at Holme's expense" {
  var stdout = FakeStdout.new()
  code = with Console = edit stdout, Log = FakeLog.new() { main() }
  expect code == 0

  printed = stdout.out.utf8_lossy()
  rows = printed.lines().map(line => line.words().list().join(" "))
  expect rows.any(row => row.starts_with("Dunley 1441 -> 2884 1 town -> city 420 -> 0 +bookbinder"))
  expect rows.any(row => row.starts_with("Holme 1291 -> 596 2 town -> village 380 -> 0 -draper"))
}
