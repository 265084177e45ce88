import test_tabs { css, open_tab, wait }

test "the page shows a pale sky over green ground" with test_tabs {
  tab = open_tab("/")
  wait(100ms)
  ground = tab.color_at(css("canvas"), 500.0, 780.0)
  expect ground.g > ground.r and ground.g < tab.color_at(css("canvas"), 30.0, 30.0).g
}
