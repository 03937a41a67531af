// Which link a click on the map cuts, where arrows run close together.
import test_tabs { BrowserTab, css }
import ./geometry { Point }
import ./reading { marked, paused_at, settle, toggle_link }
import ./web { Site }

with test_tabs

const drawing = ".map > svg"

// A point on a line as the page has drawn it, from 0 at its tail to 1 at its head.
fn along(path: [F64], t: F64) -> Point {
  (a, b, c) = ((1.0 - t) * (1.0 - t), 2.0 * t * (1.0 - t), t * t)
  Point { x: a * path[0] + b * path[2] + c * path[4], y: a * path[1] + b * path[3] + c * path[5] }
}

fn path_of(tab: BrowserTab, from: Site, to: Site) -> List<F64> {
  path = tab.attribute(css(".from-{from.name}.to-{to.name} .line"), "d") else ""
  path.words().list().filter_map(word => word.to_float())
}

fn press_at(tab: BrowserTab, at: Point, is_touch: Bool) {
  if is_touch {
    tab.finger_down(css(drawing), at.x, at.y)
    tab.finger_up()
  } else {
    tab.point_at(css(drawing), at.x, at.y)
    tab.pointer_down()
    tab.pointer_up()
  }
}

fn with_link(from: Site, to: Site) -> BrowserTab {
  tab = paused_at(:workshop)
  tab.resize(1440, 900)
  toggle_link(tab, from, to)
  settle(tab)
  tab
}

test "of two arrows that run side by side, either can be cut" {
  set_time_limit(120s)
  is_touch = each(false, true)
  tab = with_link(:tides, :coupons)
  on_old_line = along(path_of(tab, :tides, :gazette), 0.5)
  press_at(tab, on_old_line, is_touch)
  expect tab.texts(css(".notice"))
    == ["Cut Tide Table → Gazette. The Gazette will settle at 209, instead of 219."]
  settle(tab)
  expect marked(tab, :coupons).starts_with("185 +30")

  tab.click("Undo")
  settle(tab)
  beside = along(path_of(tab, :tides, :coupons), 0.15)
  expect beside.minus(on_old_line).length() < 15.0
  press_at(tab, beside, is_touch)
  expect tab.has_text(css(".notice"), "Cut Tide Table → Coupon Hut.")
  settle(tab)
  expect marked(tab, :coupons).starts_with("123 ")
}

test "a long new arrow doesn't take the clicks on a short old one" {
  tab = with_link(:bait, :forum)
  press_at(tab, along(path_of(tab, :bait, :coupons), 0.25), false)
  expect tab.has_text(css(".notice"), "Cut Bait Shop → Coupon Hut.")
  settle(tab)
  expect marked(tab, :coupons).starts_with("116 −4") and marked(tab, :forum) == "60 +11 ▲4"
}
