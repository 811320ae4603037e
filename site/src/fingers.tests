import test_tabs { BrowserTab, css, open_blank_tab, wait }
import ./page_steps { basket_size, fabric_in_hand, fish_out, miss, pixel, readouts, toss_at }

with test_tabs

const cotton = css(".wicker button", text: "cotton")

fn start_on_phone(browser: Str = "phone", width: Int = 390) -> BrowserTab {
  tab = open_blank_tab(browser: browser)
  tab.add_touch_screen()
  tab.resize(width, 800)
  tab.visit("/")
  tab.set_frame_rate(10)
  tab.tap("Start the dryer")
  tab
}

// The place is measured from the axle, in the drum's units.
fn hold_drum(tab: BrowserTab, x: F64, y: F64, finger: Int = 1) {
  (left, top) = pixel(tab, x, y)
  tab.finger_down(css("#drum"), left, top, finger: finger)
}

fn touch(tab: BrowserTab, target: Str) {
  box = tab.bounding_box(target)
  tab.finger_down(target, box.width / 2.0, box.height / 2.0, finger: 2)
}

fn tap_beside(tab: BrowserTab, target: Str) {
  touch(tab, target)
  tab.finger_up(finger: 2)
}

test "a second finger picks a sock, and the first tosses it where it's aiming" {
  tab = start_on_phone()
  wait(3s)
  hold_drum(tab, -31.0, -136.0)
  tap_beside(tab, cotton)
  expect fabric_in_hand(tab) == "cotton" and basket_size(tab) == 3
  tab.finger_up()
  expect tab.texts(css(".wicker button")) == ["nylon", "nylon"]

  // That's where a nylon sock is about to be.
  wait(800ms)
  expect tab.has_text(css(".advice"), "A clump!")
}

test "a second finger on the drum takes over the toss, and the first then tosses nothing" {
  tab = start_on_phone(width: 1280)
  wait(3s)
  hold_drum(tab, 0.0, 250.0)
  hold_drum(tab, -31.0, -136.0, finger: 2)
  tab.finger_up(finger: 2)
  wait(1s)
  expect readouts(tab)[1] == "200"
  tab.finger_up()
  expect tab.texts(css(".wicker button")) == ["cotton", "nylon"]
}

test "a second finger fishes once, and pauses, and then the first tosses nothing" {
  tab = start_on_phone()
  tab.tap(cotton)
  wait(11s)
  toss_at(tab, -31.0, -136.0)
  wait(4.3s)
  expect readouts(tab)[0] == "1:00" and tab.has_text(css(".advice"), "A clump!")
  hold_drum(tab, 0.0, 0.0)
  tap_beside(tab, fish_out)
  expect readouts(tab)[0] == "0:57" and basket_size(tab) == 4
  tap_beside(tab, "Pause")
  expect tab.is_visible("Paused")
  tab.finger_up()
  wait(1s)
  expect tab.is_visible("Paused") and readouts(tab)[0] == "0:57" and basket_size(tab) == 4
}

// Gives a game with two socks to fish out, so that fishing twice would show. It's wide enough to
// have the dials.
fn with_two_misses(browser: Str) -> BrowserTab {
  tab = start_on_phone(browser: browser, width: 1280)
  miss(tab, 2)
  tab
}

// This leaves out the socks' patterns, which differ from one deal to the next.
fn all_that_shows(tab: BrowserTab) -> List<Text> {
  socks = List.filled_by(basket_size(tab), at => css(".wicker button:nth-child({at + 1})"))
  switches = List.filled_by(3, at => css(".switches button:nth-child({at + 1})"))
  tab.texts(css("main, dialog"))
    + socks.map(sock => tab.attribute(sock, "aria-pressed") else "")
    + switches.map(switch => tab.name_of(switch))
}

type Order = aim_first | button_first

test "beside a finger that aims, a tap on any button does just what it does alone" {
  set_time_limit(120s)
  order = each(Order.aim_first, Order.button_first)
  targets: List<Text> = each(
    [fish_out, css(".wicker button:last-child"), fish_out, "Mute", "Unmute"],
    ["Pause", "Resume", "How to play", "Got it", "Keep going"],
    ["Pause", "Start over", "Start the dryer", css("nav button", showing: "Express")],
  )
  alone = with_two_misses("alone")
  hold_drum(alone, -150.0, -250.0)
  alone.cancel_touch()
  var expected = List<List<Text>>()
  for target in targets {
    touch(alone, target)
    alone.finger_up(finger: 2)
    expected.push(all_that_shows(alone))
  }

  alone.close()
  tab = with_two_misses("beside")
  if order == :aim_first { hold_drum(tab, -150.0, -250.0) }
  for at, target in targets {
    touch(tab, target)
    if order == :button_first and at == 0 { hold_drum(tab, -150.0, -250.0) }
    tab.finger_up(finger: 2)
    expect all_that_shows(tab) == expected[at]
  }
}

test "a swipe presses nothing, alone or beside a finger that aims, even if it comes back" {
  set_time_limit(120s)
  tab = start_on_phone()
  miss(tab, 1)
  before = all_that_shows(tab)
  (is_aiming, comes_back) = (each(false, true), each(false, true))
  if is_aiming { hold_drum(tab, 0.0, 0.0) }
  for target in [cotton, fish_out, "Pause", "Mute", "How to play"] {
    tab.finger_down(target, 20.0, 32.0, finger: 2)
    tab.finger_move(target, 20.0, 4.0, finger: 2)
    if comes_back { tab.finger_move(target, 20.0, 32.0, finger: 2) }
    tab.finger_up(finger: 2)
    expect all_that_shows(tab) == before
  }
}

test "a tap still counts if it wobbles, or if the finger that aims is lifted first" {
  tab = start_on_phone()
  hold_drum(tab, -100.0, 300.0)
  tab.finger_down("Mute", 20.0, 20.0, finger: 2)
  tab.finger_move("Mute", 24.0, 25.0, finger: 2)
  tab.finger_up()
  tab.finger_up(finger: 2)
  expect tab.is_visible("Unmute") and basket_size(tab) == 2
}

test "a tap on Fish out does nothing while it's disabled, and the first finger still tosses" {
  tab = start_on_phone()
  hold_drum(tab, -100.0, 300.0)
  (button, page) = (tab.bounding_box(fish_out), tab.bounding_box(css("main")))
  tab.finger_down(css("main"), button.x - page.x + 20.0, button.y - page.y + 20.0, finger: 2)
  tab.finger_up(finger: 2)
  expect readouts(tab)[0] == "1:15" and basket_size(tab) == 3
  tab.finger_up()
  expect basket_size(tab) == 2
}

test "the instructions stay open when the finger that was aiming is lifted" {
  tab = start_on_phone()
  hold_drum(tab, 0.0, 0.0)
  tap_beside(tab, "How to play")
  tab.finger_up()
  tab.tap("Got it")
  tab.tap("Keep going")
  expect basket_size(tab) == 3
  wait(1s)
  tab.tap(css("#drum"))
  expect basket_size(tab) == 2
}
