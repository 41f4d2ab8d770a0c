import system { FakeLog, FakeStdout }

test "the first release comes back with what the second saved" {
  var stdout = FakeStdout.new()
  code = with Console = edit stdout, Log = FakeLog.new() { main() }
  expect code == 0
  expect stdout.out.utf8_lossy().trim_end() == """
    Release 1 starts, confirmed.
      saves   101: AL MANSURI/MARYAM | 23
      saves   102: NAIR/ARJUN | 18
      installs release 2
    Release 2 starts, on trial.
      has     101: AL MANSURI | MARYAM | 23
      has     102: NAIR | ARJUN | 18
      saves   103: SANTOS | LIZA | 30
      refuses 104: OKAFOR | EMEKA | 45, since the previous release's layout can't represent that weight
      refuses all of a check-in of 105 and 106, since change 1 is bad: the previous release's layout can't represent that weight
      saves   all of a retagging of 103 as 107
      removes 102, and then proves faulty
    The power fails during the fallback.
    Release 1 starts, after release 2 failed.
      has     101: AL MANSURI/MARYAM | 23
      has     107: SANTOS/LIZA | 30
    """
}
