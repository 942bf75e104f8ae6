import system { FakeLog, FakeStdout }

test "the demo tells Bo and Cy that Di overtook them" {
  var stdout = FakeStdout.new()
  code = with Console = edit stdout, Log = FakeLog.new() { main() }
  expect code == 0
  expect stdout.out.utf8_lossy() == """
    Top two, with ties
      1. Ann 900
      2. Bo 700
      2. Cy 700
    Di scores 800, and is now number 2
      Bo has been overtaken
      Cy has been overtaken
    Ann scores 100, which isn't a personal best
    Around Bo
      2. Di 800
      3. Bo 700
      3. Cy 700
    From 300 to 700
      3. Bo 700
      3. Cy 700
      5. Ed 300

    """
}
