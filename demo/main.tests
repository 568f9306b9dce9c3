import system { FakeLog, FakeStdout }

test "an edit is refused until it's made at shared cuts" {
  var stdout = FakeStdout.new()
  code = with Console = edit stdout, Log = FakeLog.new() { main() }
  expect code == 0
  expect stdout.out.utf8_lossy().trim_end() == """
    0 s to 10 s is complete before the sensor reports: false
    0 s to 10 s is complete afterward: true
    What goes with frames 30..45:
      video: positions 30..45, 5/4 s to 15/8 s
      audio: positions 55566..83129, 5/4 s to 20672/11025 s
      sensor: positions 3..5, 13/10 s to 21/10 s
    Without 3 s to 6 s:
      refused, since sensor would overlap by 1/5 s
    Without 5/2 s to 13/2 s:
      video: positions 0..144, 0 s to 6 s
      audio: positions 0..265968, -1/100 s to 29503/4900 s
      sensor: positions 0..15, 1/10 s to 61/10 s
    """
}
