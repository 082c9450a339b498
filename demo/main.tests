import system { FakeLog, FakeStdout }

test "the demo prints eighty runs, and the scores of both plans" {
  set_time_limit(120s)
  var stdout = FakeStdout.new()
  code = with Console = edit stdout, Log = FakeLog.new() { main() }
  text = stdout.out.utf8_lossy()
  expect code == 0
  expect text.count("steel") + text.count("brass") + text.count("bronze") == 80
  expect text.contains("40 runs: spacing 0.2") and text.contains("80 runs: spacing 0.1")
}
