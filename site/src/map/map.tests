import test_tabs { BoundingBox, BrowserTab, css, open_tab, wait }
import ../city/stops { Stop }
import ../dashboard { Topic }

with test_tabs

fn expect_legend_clear_on_every_topic(tab: BrowserTab) {
  for topic in Topic.all {
    tab.click(topic.label)
    legend = tab.bounding_box(css(".map .key"))
    expect tab.bounding_boxes(css(".stop .dot, .stop text")).count(it => it.overlaps(legend)) == 0
  }
}

test "the legend leaves the Lighthouse in view on a small laptop" {
  tab = open_tab("/")
  tab.resize(1280, 720)
  expect_legend_clear_on_every_topic(tab)
}

test "the legend covers no stop or name, whatever the window's size" {
  set_time_limit(180s)
  tab = open_tab("/")

  // The map's own styles change at 640 and at 960 pixels across.
  for width in [320, 639, 640, 959, 960, 1280, 1920, 3440] {
    for height in [240, 480, 720, 1440] {
      tab.resize(width, height)
      expect_legend_clear_on_every_topic(tab)
    }
  }
}

fn open_zoomed(times: Int) -> BrowserTab {
  tab = open_tab("/")
  for _ in 0..times { tab.click("Zoom in") }
  wait(1s)
  tab
}

fn dot_of(tab: BrowserTab, name: Str) -> BoundingBox {
  tab.bounding_box(css(".stop[aria-label=\"{name}\"] .dot"))
}

fn is_inside(inner: BoundingBox, outer: BoundingBox) -> Bool {
  outer.x <= inner.x
    and inner.x + inner.width <= outer.x + outer.width
    and outer.y <= inner.y
    and inner.y + inner.height <= outer.y + outer.height
}

test "Tab brings a stop that's outside the zoomed map into view" {
  tab = open_zoomed(2)
  tab.resize(1280, 720)
  frame = tab.bounding_box(css(".map .frame"))
  expect not is_inside(dot_of(tab, "Container Port"), frame)
  tab.press_in("Central", "tab")
  wait(1s)
  expect tab.is_focused("Container Port") and is_inside(dot_of(tab, "Container Port"), frame)
}

test "every stop that the keyboard reaches can be seen, at each zoom and in each layout" {
  set_time_limit(180s)
  (times, width, height, key) = each(
    (1, 1280, 720, "tab"),
    (2, 1280, 720, "shift+tab"),
    (2, 3440, 720, "shift+tab"),
    (2, 1000, 1440, "tab"),
    (1, 360, 700, "shift+tab"),
    (2, 900, 480, "tab"),
  )
  tab = open_zoomed(times)
  tab.set_frame_rate(10)
  tab.resize(width, height)
  window = BoundingBox { x: 0.0, y: 0.0, width: F64(width), height: F64(height) }
  in_order = if key == "tab" { Stop.all.list() } else { Stop.all.reversed() }
  tab.focus(in_order[0].label)
  for stop in in_order[1..] {
    tab.press(key)
    wait(500ms)
    dot = dot_of(tab, stop.label)
    expect tab.is_focused(stop.label) and is_inside(dot, tab.bounding_box(css(".map .frame")))
    expect is_inside(dot, window)
    expect not tab.bounding_boxes(css(".map .frame button")).any(button => button.overlaps(dot))
  }
}

test "the map stays still for a click, for a stop near its middle, and when it isn't zoomed" {
  // The unzoomed map then zooms in on its middle, and not on the stop that had the focus.
  tab = open_tab("/")
  tab.press_in("Central", "tab")
  tab.click("Zoom in")
  wait(1s)
  central = dot_of(tab, "Central")
  expect central == dot_of(open_zoomed(1), "Central")

  // Elm Cross is in view, but near the edge.
  tab.click(css(".stop[aria-label='Elm Cross'] .dot"))
  wait(1s)
  expect tab.texts(css(".pick")) == ["Boarding at Elm Cross"] and dot_of(tab, "Central") == central

  tab.click(css(".stop[aria-label=Courthouse] .dot"))
  tab.press("tab")
  wait(1s)
  expect tab.is_focused("Customs House") and dot_of(tab, "Central") == central
}
