import system { FakeEnv, FakeLog, FakeStdout }

fn output_for(arguments: List<Text>) -> Text {
  var stdout = FakeStdout.new()
  _ = with Console = edit stdout, Env = FakeEnv { arguments }, Log = FakeLog.new() { main() }
  stdout.out.utf8_lossy()
}

test "the samples show all three outcomes" {
  expect output_for([]).lines().filter(line => not line.starts_with(" ") and line != "") == [
    "Flat 2 14 St Johns St St Albans AL1 3XY ring twice: clear, with 0 rivals",
    "10 High St West Ham: ambiguous, so ask which was meant",
    "ask Ann: unreadable",
  ]
}

test "an argument is read as an address" {
  expect output_for(["Mill Rd, UK"]) == """
    Mill Rd, UK: clear, with 0 rivals
      score 34
        street    0..7    Mill Road
        left over: UK

    """
}
