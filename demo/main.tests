import system { FakeLog, FakeStdout }

test "only the tight loop folds a hitch, and only the yard has a contact" {
  var stdout = FakeStdout.new()
  code = with Console = edit stdout, Log = FakeLog.new() { main() }
  svg = stdout.out.utf8_lossy()
  expect code == 0 and svg.starts_with("<svg")
  expect svg.count("arrived") == 2 and svg.count("hitch 1 folded after 33.6 m") == 1
  expect svg.count("unit 1 hits obstacle 0 after") == 1 and svg.count("r='1.2'") == 1
}
