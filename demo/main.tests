import system { FakeLog, FakeStdout }

test "the demo's session runs to its end" {
  var stdout = FakeStdout.new()
  code = with Console = edit stdout, Log = FakeLog.new() { main() }
  expect code == 0
  expect stdout.out.ends_with(
    "Dawn [Tide] News* Jingle* Rain Dusk Dawn Snow Rain\n"
      + "Reopen, no history   [Tide] News* Jingle* Rain Dusk Dawn Snow Rain\n"
  )
}
