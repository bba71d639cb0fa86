import system { FakeLog, FakeStdin, FakeStdout }

// Plays the demo with these replies, and returns its output, split before each panel.
fn play(replies: Str) -> List<Text> {
  var stdout = FakeStdout.new()
  code = with Console = edit stdout, Log = FakeLog.new(), Stdin = FakeStdin.new(replies) { main() }
  expect code == 0
  stdout.out.utf8_lossy().split_text("\n\n").map(screen => copy screen)
}

test "a pick brings favorites and a new panel, and undo goes back" {
  screens = play("1\nundo\nyes 2\n")
  expect screens.size == 4
  expect screens[1].count("Favorite") == 0 and screens[2].count("Favorite") == 3
  expect screens[3].starts_with(screens[1])
  expect screens[3].ends_with("Found {screens[1].lines()[1].trim_prefix("2: ")}\n")
}

test "a rejected color leaves the panel" {
  screens = play("no 1\nquit\n")
  expect not screens[2].contains(screens[1].lines()[0].trim_prefix("1: "))
}

test "a reply that makes no sense is asked for again" {
  screens = play("5\n0\nyes\n\nblue\n")
  expect screens.size == 2 and screens[1].count("Type the closest") == 6
}
