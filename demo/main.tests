import system { FakeEnv, FakeLog, FakeStdout }

test "it shows each keystroke, and then each style" {
  var stdout = FakeStdout.new()
  with Console = edit stdout, Env = FakeEnv { arguments: ["jūn"] }, Log = FakeLog.new() { main() }
  expect stdout.out.utf8_lossy() == """
    j  [j]
    ū  じゅう[]
    n  じゅう[n]

    じゅうん
    hepburn   jūn
    passport  jun
    kunrei    zyûn
    nihon     zyûn
    lossless  juun

    """
}
