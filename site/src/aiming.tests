import test_tabs { BrowserTab, css, wait }
import ./playing { start_game }

with test_tabs

fn dials(tab: BrowserTab) -> List<Text> { tab.texts(css(".dial dd")) }

fn press_for(tab: BrowserTab, key: Str, time: Duration) {
  tab.key_down(key)
  wait(time)
  tab.key_up(key)
}

fn start_game_at(frames_per_second: Int) -> BrowserTab {
  tab = start_game()
  tab.set_frame_rate(frames_per_second)
  wait(100ms)
  tab
}

test "a tap as long as a finger's moves a dial by one" {
  tab = start_game_at(60)
  press_for(tab, "up", 80ms)
  expect dials(tab) == ["41°", "70%"]
  press_for(tab, "up", 150ms)
  expect dials(tab) == ["42°", "70%"]
  press_for(tab, "left", 30ms)
  expect dials(tab) == ["42°", "71%"]
  for _ in 0..5 {
    press_for(tab, "down", 100ms)
    wait(50ms)
  }

  expect dials(tab) == ["37°", "71%"]
}

test "a held arrow runs after a fifth of a second, and a tap on another is still a tap" {
  tab = start_game_at(60)
  tab.key_down("up")
  wait(500ms)
  press_for(tab, "right", 80ms)
  wait(120ms)
  tab.key_up("up")
  expect dials(tab) == ["76°", "69%"]
  wait(300ms)
  expect dials(tab) == ["76°", "69%"]
}
