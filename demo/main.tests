import system { FakeLog, FakeStdout }

test "the demo shows the comet completing an orbit, and three shares" {
  var stdout = FakeStdout.new()
  code = with Console = edit stdout, Log = FakeLog.new() { main() }
  printed = stdout.out.utf8_lossy()
  expect code == 0
  expect printed.contains("orbit\n  6moon as 6moon\n  comet as 5moon\n")
  expect ["55/459", "184/459", "220/459"].all(share => printed.contains(share))
}
