import system { FakeLog, FakeStdout }

const readme: [u8] = embed "../README.md"
const source: [u8] = embed "street.stet"

const printed = """
  It gets round.
  The trailer cuts in by 2.75 m.
  The truck sweeps 285 square meters.
  Unit 0 is too near obstacle 1 after 36.2 m.
  Unit 1 is too near obstacle 0 after 38.9 m.
  The tractor clears them by 0.34 m.
  """

test "the example prints what README.md says" {
  var stdout = FakeStdout.new()
  code = with Console = edit stdout, Log = FakeLog.new() { main() }
  expect code == 0 and stdout.out.utf8_lossy() == "{printed}\n"
  expect readme.contains("```\n{printed}\n```")
}

test "README.md shows this example, with the import that a user's project needs" {
  (_, rest) = source.cut_bytes("import tow")
  expect readme.contains("```stet\nimport scope/tow{(try rest).utf8_lossy()}```")
}
