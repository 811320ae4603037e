// The fullest load, in small windows. test/whole_game.py tries every load, in many more.
import test_tabs { BrowserTab, css, wait }
import ./page_steps { basket_size, fish_out, open_page, toss_at }

with test_tabs

fn start_fullest_load(width: Int, height: Int) -> BrowserTab {
  tab = open_page()
  tab.resize(width, height)
  tab.click(css("nav button", showing: "Lost & found"))
  tab.click("Start the dryer")
  tab
}

fn expect_whole_game(tab: BrowserTab, width: Int, height: Int, socks: Int) {
  boxes = tab.bounding_boxes(css("#time, #score, .laundry h2, #drum, .wicker button, .fish"))
  expect boxes.size == socks + 5
  for box in boxes {
    expect box.x >= 0.0 and box.x + box.width <= F64(width)
    expect box.y >= 0.0 and box.y + box.height <= F64(height)
  }

  for box in tab.bounding_boxes(css(".wicker button")) { expect min(box.width, box.height) >= 32.0 }
}

test "all of the fullest load is on the screen at the start" {
  (width, height) = each((320, 568), (375, 667), (667, 375), (1280, 600))
  tab = start_fullest_load(width, height)
  expect tab.texts(css(".laundry h2")) == ["0 of 9 pairs"]
  expect_whole_game(tab, width, height, 14)
}

test "the smallest screen has room for a clump that's fished out" {
  tab = start_fullest_load(320, 568)
  wait(10s)
  tab.click(fish_out)
  expect_whole_game(tab, 320, 568, 16)
}

test "the drum and Fish out stay put as the basket empties" {
  set_time_limit(120s)
  (width, height) = each((1280, 600), (375, 667))
  tab = start_fullest_load(width, height)
  at_start = tab.bounding_boxes(css("#drum, .fish"))
  for left in reverse 0..14 {
    wait(1s)
    toss_at(tab, 100.0, 300.0)
    expect basket_size(tab) == left and tab.bounding_boxes(css("#drum, .fish")) == at_start
  }
}
