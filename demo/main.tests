import system { FakeLog, FakeStdout }

test "only the first drum fill loses voices, and the finale loses none" {
  var stdout = FakeStdout.new()
  code = with Console = edit stdout, Log = FakeLog.new() { main() }
  expect code == 0

  lines = stdout.out.utf8_lossy().lines().map(line => line.words().list().first_items(6).join(" "))
  expect lines.last_items(2) == ["voices empty in period 200 8", "reverbs empty in period 600 0"]
}
