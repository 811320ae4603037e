import test_tabs
import ./playing { basket_size, fish_out, start_game }

with test_tabs

test "Space still tosses after a click on Fish out while it's disabled" {
  tab = start_game()
  tab.hover(fish_out)
  tab.pointer_down()
  tab.pointer_up()
  tab.press("space")
  expect basket_size(tab) == 2
}
