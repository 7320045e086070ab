import test_tabs { css, open_blank_tab, open_tab, wait }

test "the tower stands in a dawn sky" with test_tabs {
  set_time_limit(120s)
  tab = open_blank_tab()
  tab.add_gpu()
  tab.resize(400, 246)
  tab.visit("/")
  wait(50ms)
  zenith = tab.color_at(css("canvas"), 390.0, 10.0)
  horizon = tab.color_at(css("canvas"), 390.0, 126.0)
  expect zenith.b > zenith.r and horizon.r > 2 * zenith.r
}

test "a browser without WebGPU is told so" with test_tabs {
  tab = open_tab("/")
  wait(50ms)
  expect tab.is_visible("This page needs WebGPU.")
}
