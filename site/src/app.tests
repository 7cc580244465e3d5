import test_tabs { css, open_tab, wait }

with test_tabs

test "the picture has blue sky above and brown rock below" {
  tab = open_tab("/")
  wait(100ms)
  sky = tab.color_at(css("canvas"), 300.0, 30.0)
  rock = tab.color_at(css("canvas"), 500.0, tab.bounding_box(css("canvas")).height - 30.0)
  expect sky.b > sky.r and rock.r > rock.b
}
