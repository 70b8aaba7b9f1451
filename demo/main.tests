import system { FakeLog, FakeStdout }

test "everyone gets their own controller back" {
  var stdout = FakeStdout.new()
  code = with Console = edit stdout, Log = FakeLog.new() { main() }
  expect code == 0
  expect stdout.out.utf8_lossy().trim_end() == """
    A worn stick drifts.
    Everyone presses a button.
      P1 joins
      P1 sees "A to confirm"
      P2 joins
      P2 sees "A to confirm"
      P3 joins
      P3 sees "Cross to confirm"
      P4 joins
      P4 sees "Space to confirm"
    The race starts, and P3's battery dies at full throttle.
      P3 plays: moved(right_trigger, 32767)
      P3 plays: moved(right_trigger, 0)
      P3, reconnect your controller
      P1 drives the pause menu
    P3 finds a cable.
      P3 is back
    Meanwhile the two identical pads fall asleep.
      P1, reconnect your controller
      P2 drives the pause menu
      P2, reconnect your controller
      P3 drives the pause menu
    One of them wakes up.
      Who are you? Press left for P1, right for P2
    Its player presses right.
      P2 is back
    The other can only be P1's.
      P1 is back
    P3 resumes the race.
      nobody drives the pause menu
    """
}
