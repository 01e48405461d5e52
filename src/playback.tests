// Watching the run fall on the screen.
import ./screen { Screen, after_typing }

fn Screen.wait(edit self, ticks: Int) -> Text {
  for _ in 0..ticks {
    @session.advance(tick_time)
    _ = @frame()
  }

  @frame().text()
}

test "r plays the run a tick at a time, and stops at its end" {
  var screen = Screen {}
  expect screen.press(" L r").contains("██ ⡆ ⡆ ⡆ ⡆ ⡆")
  expect screen.wait(2).contains("██████ ⡆ ⡆ ⡆")
  _ = screen.press("r")
  expect screen.wait(9).contains("Tick 2 of 5: 3 down.")
  _ = screen.press("r")
  expect screen.wait(9).contains("Tick 5 of 5: 6 down.")
    and screen.app.playback?.is_playing == false
  expect screen.press("").contains("██████████▒▒")
  expect screen.press("\x1b").contains("►⡆ ⡆ ⡆ ⡆ ⡆●⡆")
}

test "the comma and the period step through the ticks, and an edit stands the tiles up" {
  expect after_typing(" L ...,").playback?.tick == 1
  expect after_typing(" L ,..").playback?.tick == 5
  expect after_typing(" L .L ").playback is none
}
