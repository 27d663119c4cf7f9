import test_tabs { BrowserTab, css, open_tab }
import ../dashboard { Topic }

with test_tabs

fn expect_legend_clear_on_every_topic(tab: BrowserTab) {
  for topic in Topic.all {
    tab.click(topic.label)
    legend = tab.bounding_box(css(".map .key"))
    expect tab.bounding_boxes(css(".stop .dot, .stop text")).count(it => it.overlaps(legend)) == 0
  }
}

test "the legend leaves the Lighthouse in view on a small laptop" {
  tab = open_tab("/")
  tab.resize(1280, 720)
  expect_legend_clear_on_every_topic(tab)
}

test "the legend covers no stop or name, whatever the window's size" {
  set_time_limit(180s)
  tab = open_tab("/")

  // The layout changes at 640 and at 960 pixels across.
  for width in [320, 639, 640, 959, 960, 1280, 1920, 3440] {
    for height in [240, 480, 720, 1440] {
      tab.resize(width, height)
      expect_legend_clear_on_every_topic(tab)
    }
  }
}
