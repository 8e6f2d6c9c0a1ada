import system { FakeLog, FakeStdout }

test "the demo explains each arrow that it drops" {
  var stdout = FakeStdout.new()
  code = with Console = edit stdout, Log = FakeLog.new() { main() }
  expect code == 0
  expect stdout.out.utf8_lossy().lines() == [
    "keep algebra -> calculus",
    "keep calculus -> physics",
    "keep calculus -> robotics",
    "keep physics -> lab",
    "keep lab -> physics",
    "keep lab -> robotics",
    "drop algebra -> physics, since algebra -> calculus -> physics",
    "drop algebra -> robotics, since algebra -> calculus -> robotics",
    "drop calculus -> lab, since calculus -> physics -> lab",
    "the lean chart says the same as the original",
    "the draft loses the way from physics to lab",
  ]
}
