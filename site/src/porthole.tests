import test_tabs { BrowserTab, css, wait }
import ./pattern { Dye }
import ./page_steps { aim_at, color_at, start_game, toss_at }

with test_tabs

// The main color of the sock that the basket says is picked.
fn picked_color(tab: BrowserTab) -> Text {
  description = tab.name_of(css(".wicker [aria-pressed=true]"))
  dye = Dye.from_name(description.cut(' ').0) else panic("a description starts with a dye")
  dye.color
}

// This looks at several pixels, since some of them will fall on a sock's motif.
fn shows(tab: BrowserTab, color: Str, x: F64, y: F64) -> Bool {
  for row in -2..=2 {
    for column in -2..=2 {
      found = color_at(tab, x + 6.0 * F64(column), y + 6.0 * F64(row))
      if "#{found.r.hex(2)}{found.g.hex(2)}{found.b.hex(2)}" == color { return true }
    }
  }

  false
}

test "the glove holds the sock that's picked" {
  tab = start_game()
  first = picked_color(tab)
  wait(200ms)
  expect shows(tab, first, 158.0, 70.0)
  tab.press("d")
  wait(200ms)
  expect shows(tab, picked_color(tab), 158.0, 70.0) and not shows(tab, first, 158.0, 70.0)
}

test "a falling sock is drawn where it is, unless it has gone out of the vent" {
  is_caught = each(false, true)
  tab = start_game()
  color = picked_color(tab)
  wait(3s)
  expect shows(tab, color, -64.0, -235.0)
  if is_caught { toss_at(tab, -31.0, -136.0) }
  wait(1.8s)
  expect not shows(tab, color, -64.0, -235.0) and not shows(tab, color, -38.0, -178.0)
  expect shows(tab, color, -15.0, 180.0) == not is_caught
}

test "a sock glows while it's in the air, and not while the drum carries it" {
  glow = "#b8f1ff"
  tab = start_game()
  color = picked_color(tab)
  wait(2s)
  expect shows(tab, color, -180.0, -205.0) and not shows(tab, glow, -180.0, -205.0)
  wait(1s)
  expect shows(tab, glow, -64.0, -235.0)
}

test "the dotted arc passes through the pointer" {
  tab = start_game()
  aim_at(tab, 100.0, 250.0)
  wait(200ms)
  bare = brightest_near_top(tab)
  aim_at(tab, 60.0, -150.0)
  wait(200ms)
  expect brightest_near_top(tab) > bare + 50
}

fn brightest_near_top(tab: BrowserTab) -> Int {
  [56.0, 58.0, 60.0, 62.0, 64.0].map(x => color_at(tab, x, -150.0).r).max() else 0
}
