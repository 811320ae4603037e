// Steps and questions that the page's tests share.
import test_tabs { BrowserTab, TestColor, css, open_tab, wait }

pub const fish_out = "Fish out (−3 s)"

// The game's ticks don't depend on the frame rate, so a low one only makes a test quicker.
pub fn open_page() -> BrowserTab {
  tab = open_tab("/")
  tab.set_frame_rate(10)
  tab
}

pub fn start_game() -> BrowserTab {
  tab = open_page()
  tab.click("Start the dryer")
  tab
}

pub fn start_shift() -> BrowserTab {
  tab = open_page()
  tab.click(css("nav button", showing: "Night shift"))
  tab.click("Start the dryer")
  tab
}

// Converts a place that's measured from the axle, in the drum's units, to the canvas's pixels.
pub fn pixel(tab: BrowserTab, x: F64, y: F64) -> (F64, F64) {
  width = tab.bounding_box(css("#drum")).width
  ((x + 370.0) / 740.0 * width, (y + 370.0) / 740.0 * width)
}

pub fn aim_at(tab: BrowserTab, x: F64, y: F64) {
  (left, top) = pixel(tab, x, y)
  tab.point_at(css("#drum"), left, top)
}

pub fn toss_at(tab: BrowserTab, x: F64, y: F64) {
  aim_at(tab, x, y)
  tab.pointer_down()
  tab.pointer_up()
}

// Tosses each sock at the bottom of the drum, and lets it land. Further right, a toss on a phone
// would pass for a double tap on the start button.
pub fn miss(tab: BrowserTab, socks: Int) {
  left = basket_size(tab) - socks
  for _ in 0..socks {
    toss_at(tab, -100.0, 300.0)
    wait(600ms)
  }

  expect basket_size(tab) == left
}

pub fn color_at(tab: BrowserTab, x: F64, y: F64) -> TestColor {
  (left, top) = pixel(tab, x, y)
  tab.color_at(css("#drum"), left, top)
}

pub fn basket_size(tab: BrowserTab) -> Int { tab.count(css(".wicker button")) }

pub fn basket_names(tab: BrowserTab) -> List<Text> {
  List.filled_by(basket_size(tab), at => tab.name_of(css(".wicker button:nth-child({at + 1})")))
}

pub fn fabric_in_hand(tab: BrowserTab) -> Text {
  tab.texts(css(".wicker [aria-pressed=true]")).join(" and ")
}

pub fn readouts(tab: BrowserTab) -> List<Text> { tab.texts(css(".readout dd")) }

// The first load's socks drop at the same times and places, whichever patterns are dealt.
pub fn catch_first_sock(tab: BrowserTab) {
  wait(3s)
  toss_at(tab, -31.0, -136.0)
  wait(800ms)
}

// This makes three catches, and the last comes just under eight seconds from the start.
pub fn win_first_load(tab: BrowserTab) {
  catch_first_sock(tab)
  wait(1s)
  toss_at(tab, -42.0, 20.0)
  wait(2.2s)
  toss_at(tab, -27.0, -183.0)
  wait(2.5s)
}
