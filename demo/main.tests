import system { FakeLog, FakeStdout }

test "each voice that's started is stopped once, and only what changed is drawn" {
  var stdout = FakeStdout.new()
  code = with Console = edit stdout, Log = FakeLog.new() { main() }
  expect code == 0
  expect stdout.out.utf8_lossy() == """
    Play bass, drums, flute
      start bass
      draw a fader at 5
      start drums
      draw a fader at 5
      start flute
      draw a fader at 5
      add bass
      add drums after bass
      add flute after drums
      add bass fader
      add drums fader
      add flute fader
    Turn up the first track
      draw a fader at 6
      update bass fader
    Play drums, flute, bass
      move bass after flute
    Play harp, bass, bass
      start harp
      draw a fader at 5
      abandoned, since bass is there twice
      stop harp
    Play bass
      remove flute fader
      remove flute
      remove drums fader
      remove drums
      stop flute
      stop drums
    Close
      remove bass fader
      remove bass
      stop bass

    """
}
