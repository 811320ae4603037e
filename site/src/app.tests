import test_tabs { css, open_tab, wait }

with test_tabs

test "the page opens on a drum with socks in it" {
  tab = open_tab("/")
  wait(100ms)
  expect tab.name_of(css("#drum")) == "The drum, with 3 socks in it"
  expect tab.color_at(css("#drum"), 200.0, 200.0).a == 255
}
