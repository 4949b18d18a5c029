import test_tabs { css, open_tab, wait }

test "the street is painted from edge to edge" with test_tabs {
  tab = open_tab("/")
  wait(100ms)
  box = tab.bounding_box(css("canvas"))
  expect tab.color_at(css("canvas"), 2.0, 2.0).a == 255
  expect tab.color_at(css("canvas"), box.width - 2.0, box.height - 2.0).a == 255
}
