import test_tabs { BrowserTab, css, open_tab }
import ../dashboard { Topic }

with test_tabs

fn expect_legend_clear_on_every_topic(tab: BrowserTab) {
  for topic in Topic.all {
    tab.click(topic.label)
    legend = tab.bounding_box(css(".map .key"))
    expect tab.bounding_boxes(css(".stop .dot, .stop text")).count(it => it.overlaps(legend)) == 0
  }
}

test "the legend leaves the Lighthouse in view on a small laptop" {
  tab = open_tab("/")
  tab.resize(1280, 720)
  expect_legend_clear_on_every_topic(tab)
}
