import test_tabs { css, open_tab, wait }

with test_tabs

test "the page opens with floured dough on a dark board" {
  tab = open_tab("/")
  wait(1s)
  box = tab.bounding_box(css("canvas"))
  expect tab.color_at(css("canvas"), box.width / 2.0, box.height / 2.0).b > 160
  expect tab.color_at(css("canvas"), box.width - 20.0, 20.0).b < 70
}
