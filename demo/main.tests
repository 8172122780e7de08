import system { FakeLog, FakeStdout }

test "the demo settles, reopens and gets stuck" {
  var stdout = FakeStdout.new()
  code = with Console = edit stdout, Log = FakeLog.new() { main() }
  expect code == 0
  expect stdout.out.utf8_lossy() == """
    Ann
      customer, for 2: regular
      amount, for 1: small
      => approve
    Ann thinks again about the amount
      amount, for 1: large
      identity, for 5: passport
      credit, for 20: poor
      => decline
    Bo won't say who he is
      customer, for 2: new
      identity, for 5: (refused)
      income, for 60: steady
      => one of decline, approve

    """
}
