// Where a sweep of either slider ends.
import test_tabs { BrowserTab, css }
import ./reading { jump_slider, marked, paused_at, settle, toggle_link }

with test_tabs

const size_slider = "Pages in the farm"

fn with_cat_as_owner() -> BrowserTab {
  tab = paused_at(:workshop)
  tab.type("Farm’s owner", "Cat Blog")
  tab
}

// Holds → for some steps, presses ← just before letting go of it, and holds ← for some more.
fn roll_keys(tab: BrowserTab, slider: Str, up: Int, down: Int) {
  tab.focus(slider)
  tab.key_down("right")
  for _ in 1..up { tab.key_repeat("right") }

  tab.key_down("left")
  tab.key_up("right")
  for _ in 1..down { tab.key_repeat("left") }

  tab.key_up("left")
}

fn point_along(tab: BrowserTab, slider: Str, fraction: F64) {
  box = tab.bounding_box(slider)
  tab.point_at(slider, 8.0 + fraction * (box.width - 16.0), box.height / 2.0)
}

fn expect_one_sweep_to_twelve(tab: BrowserTab) {
  settle(tab)
  expect tab.value(size_slider) == "12"
  expect (marked(tab, :cat), marked(tab, :farm)) == ("78 +55 ▲7", "75 +75")
  tab.click("Undo")
  expect tab.value(size_slider) == "0"
}

test "rolling from one key to another is one sweep of the farm's size" {
  set_time_limit(120s)
  tab = with_cat_as_owner()
  roll_keys(tab, size_slider, 30, 18)
  expect_one_sweep_to_twelve(tab)
}

test "it's one sweep of the chance of a jump, too" {
  set_time_limit(120s)
  tab = paused_at(:workshop)
  toggle_link(tab, :gazette, :cat)
  roll_keys(tab, css(jump_slider), 10, 10)
  settle(tab)
  expect tab.value(css(jump_slider)) == "15" and marked(tab, :cat) == "91 +68 ▲8"
}

test "a tap of Shift doesn't split a drag" {
  tab = with_cat_as_owner()
  tab.focus(size_slider)
  point_along(tab, size_slider, 0.0)
  tab.pointer_down()
  point_along(tab, size_slider, 0.6)
  tab.key_down("shift")
  tab.key_up("shift")
  point_along(tab, size_slider, 0.24)
  tab.pointer_up()
  expect_one_sweep_to_twelve(tab)
}
