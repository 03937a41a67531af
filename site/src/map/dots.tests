import test_tabs { BrowserTab, css, wait }
import ../content/chapters
import ../testing/readings { paint_at, points }
import ../testing/steps { paused_at }

with test_tabs

fn paused_with(is_reduced: Bool, chapter: chapters.Chapter) -> BrowserTab {
  tab = paused_at(chapter)
  tab.set_reduced_motion(is_reduced)
  wait(3s)
  tab
}

fn is_painted(tab: BrowserTab, x: F64, y: F64) -> Bool { paint_at(tab, x, y) == 255 }

// Whether the lone wanderer is painted at the Cat Blog, and at the Coupon Hut.
fn whereabouts(tab: BrowserTab) -> (Bool, Bool) {
  (is_painted(tab, 129.0, 550.0), is_painted(tab, 374.0, 500.0))
}

test "with reduced motion, a wanderer arrives at once, and otherwise she flies" {
  is_reduced = each(true, false)
  tab = paused_with(is_reduced, :walk)
  expect whereabouts(tab) == (true, false)
  tab.click("One click")
  wait(500ms)
  expect whereabouts(tab) == (false, is_reduced)
  wait(2s)
  expect whereabouts(tab) == (false, true)
}

test "with reduced motion, the crowd still settles, and is painted where it ends up" {
  tab = paused_with(true, :dead_end)
  expect is_painted(tab, 449.0, 315.0)
  tab.click("Play")
  wait(2s)
  expect tab.is_visible("After 1 click")
  tab.click("Skip ahead")
  expect points(tab)[0] == 1000 and tab.is_visible("Final ranking")

  // These are the first seats at the Tide Table and at the Gazette.
  expect is_painted(tab, 489.0, 125.0) and not is_painted(tab, 449.0, 315.0)
}
