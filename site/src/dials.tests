// All that the arrows do on the page. arrows.tests has the cases that need no page.
import random
import test_tabs { BrowserTab, css, role, wait }
import ./page_steps { aim_at, open_page, start_game }

with test_tabs

fn dials(tab: BrowserTab) -> List<Text> { tab.texts(css(".dial dd")) }

fn press_for(tab: BrowserTab, key: Str, time: Duration) {
  tab.key_down(key)
  wait(time)
  tab.key_up(key)
}

fn start_game_at(frames_per_second: Int) -> BrowserTab {
  tab = start_game()

  // This is about the smallest window that shows the dials, so its frames are the quickest to
  // paint.
  tab.resize(1000, 640)
  tab.set_frame_rate(frames_per_second)
  wait(100ms)
  tab
}

// Nylon sinks 69 units on its way, and covers 0.373 for each unit of speed, out of 1,100.
fn point_level_at_half_strength(tab: BrowserTab) {
  aim_at(tab, 150.0 - 0.5 * 1100.0 * 0.373, 70.0 + 69.0)
}

test "a tap on an arrow turns the aim, even if it's over before the next frame" {
  tab = start_game()
  tab.press("up")
  wait(200ms)
  expect dials(tab) == ["41°", "70%"]
}

table Tap | degrees: Int | percent: Int {
  up      | 1            | 0
  down    | -1           | 0
  left    | 0            | 1
  right   | 0            | -1
}

test "each tap on an arrow moves its dial by one, however the frames fall" {
  (first, has_frames) = (Tap.all[each(0..4)], each(false, true))
  tab = start_game()
  var angle = 40, strength = 70
  for second in Tap.all {
    for arrow in [first, second] {
      tab.press(arrow.name)
      if has_frames { wait(100ms) }
      angle += arrow.degrees
      strength += arrow.percent
      expect dials(tab) == ["{angle}°", "{strength}%"]
    }
  }
}

test "a tap as long as a finger's moves a dial by one" {
  tab = start_game_at(60)
  press_for(tab, "up", 80ms)
  expect dials(tab) == ["41°", "70%"]
  press_for(tab, "up", 150ms)
  expect dials(tab) == ["42°", "70%"]
  press_for(tab, "left", 30ms)
  expect dials(tab) == ["42°", "71%"]
  for _ in 0..5 {
    press_for(tab, "down", 100ms)
    wait(50ms)
  }

  expect dials(tab) == ["37°", "71%"]
}

test "a held arrow runs after a fifth of a second, and a tap on another is still a tap" {
  tab = start_game_at(60)
  tab.key_down("up")
  wait(500ms)
  press_for(tab, "right", 80ms)
  wait(120ms)
  tab.key_up("up")
  expect dials(tab) == ["76°", "69%"]
  wait(300ms)
  expect dials(tab) == ["76°", "69%"]
}

test "opposite arrows that are held together cancel out" {
  tab = start_game()
  for key in ["up", "down"] { tab.key_down(key) }
  wait(1s)
  for key in ["up", "down"] { tab.key_up(key) }
  expect dials(tab) == ["40°", "70%"]
}

test "an arrow does nothing before the start or with Ctrl, Alt or Meta, but works in a pause" {
  tab = open_page()
  tab.press("up")
  expect dials(tab) == ["40°", "70%"]
  tab.click("Start the dryer")
  for keys in ["ctrl+up", "alt+up", "meta+up"] {
    tab.press(keys)
    expect dials(tab) == ["40°", "70%"]
  }

  tab.click("Pause")
  for key in ["up", "right"] { tab.press(key) }
  expect dials(tab) == ["41°", "69%"] and tab.is_visible("Paused")
}

test "the dials follow the arrow keys as far as they go, and then the pointer" {
  tab = open_page()
  tab.press("enter")
  expect dials(tab) == ["40°", "70%"]
  for key in ["up", "right"] { tab.key_down(key) }
  wait(2s)
  for key in ["up", "right"] { tab.key_up(key) }
  expect dials(tab) == ["130°", "10%"]

  point_level_at_half_strength(tab)
  expect dials(tab) == ["0°", "50%"]
}

test "an arrow goes on from the pointer's aim, even if the pointer moves while it's held" {
  tab = start_game_at(10)
  point_level_at_half_strength(tab)
  press_for(tab, "up", 150ms)
  expect dials(tab) == ["1°", "50%"]
  tab.set_frame_rate(100)
  tab.key_down("up")
  wait(500ms)
  point_level_at_half_strength(tab)
  wait(200ms)
  tab.key_up("up")
  expect dials(tab) == ["14°", "50%"]
}

test "leaving the window lets go of an arrow, and leaves its dial where it was" {
  tab = start_game_at(60)
  tab.key_down("up")
  wait(500ms)
  held = dials(tab)
  tab.hide()
  tab.show()
  wait(500ms)
  expect dials(tab) == held and held != ["41°", "70%"]
}

test "an arrow that's let go behind the instructions doesn't stick" {
  tab = start_game()
  tab.key_down("up")
  tab.press("?")
  expect tab.is_visible(role(:dialog))
  tab.key_up("up")
  tab.press("escape")
  tab.press("p")
  aim = dials(tab)
  wait(1s)
  expect dials(tab) == aim
}

// This plays the README's rule a millisecond at a time. An arrow that's down has a count of them.
data Model { degrees: F64 = 40.0, percent: F64 = 70.0, down: Map<Text, Int> = Map() }

fn Model.turn(edit self, key: Str, degrees: F64, percent: F64) {
  match key {
    "up" => @degrees += degrees
    "down" => @degrees -= degrees
    "left" => @percent += percent
    else => @percent -= percent
  }
}

fn Model.stop_at_ends(edit self) {
  @degrees = @degrees.clamp(-80.0, 130.0)
  @percent = @percent.clamp(10.0, 100.0)
}

fn Model.pass_one_ms(edit self) {
  for key in @down.keys() {
    if @down[key] >= 200 { @turn(key, 0.07, 0.05) }
    @down[key] += 1
  }

  @stop_at_ends()
}

fn is_rounded(reading: Str, unit: Str, exact: F64) -> Bool {
  shown = reading.strip_suffix(unit)?.to_float() else return false
  (shown - exact).abs() < 0.5001
}

test "the dials go by how long each arrow is down, at any frame rate" {
  set_time_limit(120s)
  frames_per_second = each(2, 7, 12, 30, 60)
  tab = start_game_at(frames_per_second)
  var rng = random.new(frames_per_second), model = Model {}
  for _ in 0..10 {
    // The presses overlap, and have lengths on each side of a fifth of a second.
    keys = rng.sample(["up", "down", "left", "right"], 1 + rng.below(3))
    for key in keys + rng.sample(keys, keys.size) {
      if model.down.swap_remove(key) is none {
        tab.key_down(key)
        model.down[key] = 0
        model.turn(key, 1.0, 1.0)
        model.stop_at_ends()
      } else {
        tab.key_up(key)
      }

      gap_ms = [0, 199, rng.below(100), rng.below(300)][rng.below(4)]
      wait(Duration.from_ms(gap_ms))
      for _ in 0..gap_ms { model.pass_one_ms() }
    }

    shown = dials(tab)
    expect is_rounded(shown[0], "°", model.degrees) and is_rounded(shown[1], "%", model.percent)
  }
}
