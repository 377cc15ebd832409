import system { FakeLog, FakeStdout }

test "the demo tells its story" {
  var stdout = FakeStdout.new()
  code = with Console = edit stdout, Log = FakeLog.new() { main() }
  expect code == 0
  expect stdout.out.utf8_lossy() == """
    0s: 20 (19.6 to 20.4) from left, middle, right
    1s: 20.15 (19.9 to 20.4) from left, middle, right
    2s: 20.25 (20.1 to 20.4) from left, middle, right
    3s: 20.75 (20.3 to 21.2) from left, middle
          right: set aside as stuck, needs 3 agreeing readings
    4s: conflict between left (20.4 to 21.4) and middle (84.5 to 85.5)
          left: has no agreement to support
          middle: has no agreement to support
          right: set aside as stuck, needs 3 agreeing readings
    5s: 21.15 (20.7 to 21.6) from left, middle
          right: set aside as stuck, needs 2 agreeing readings
    6s: 21.35 (20.9 to 21.8) from left, middle
          right: set aside as stuck, needs 1 agreeing reading
    7s: 21.5 (21.1 to 21.9) from left, middle, right
    8s: 21.7 (21.3 to 22.1) from middle, right
          left: outvoted
    9s: 21.85 (21.4 to 22.3) from left, right
          middle: set aside as silent, needs 3 agreeing readings

    """
}
