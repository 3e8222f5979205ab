import test_tabs { css, open_tab, wait }

with test_tabs

test "the first screen has blue sky over a brick wall" {
  tab = open_tab("/")
  wait(100ms)
  sky = tab.color_at(css("canvas"), 20.0, 5.0)
  brick = tab.color_at(css("canvas"), 20.0, 600.0)
  expect sky.b > sky.r + 40 and brick.r > brick.b + 40
}
