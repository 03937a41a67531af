// The essay can be read and used in any window that's at least 320 wide and 240 tall.
import random
import test_tabs { BrowserTab, css }
import ./chapters { Chapter }
import ./reading { jump_slider, opened_at, shows_whole, sweep }

with test_tabs

fn scroll_to_foot(tab: BrowserTab, target: Str, height: Int) {
  box = tab.bounding_box(target)
  tab.scroll_by(css("html"), 0.0, box.y + box.height + 8.0 - F64(height))
}

test "in a small, wide window, the essay can be read, and the workshop used" {
  set_time_limit(240s)
  (width, height) = each((320, 240), (360, 340), (412, 400), (427, 240))
  tab = opened_at(width, height)
  expect shows_whole(tab, css("h1"), width, height) and not tab.overflows_horizontally(css("h1"))
  for chapter in Chapter.all[1..] {
    tab.click("Next: {chapter.title}")
    expect tab.texts(css(".current h2")) == [chapter.title]
    expect shows_whole(tab, css(".current h2"), width, height)
    expect not tab.overflows_horizontally(css("html, .story, .current h2"))
  }

  scroll_to_foot(tab, css(jump_slider), height)
  expect shows_whole(tab, css(jump_slider), width, height)
  for stops in [[0.15, 0.5], [0.5, 0.15]] {
    sweep(tab, css(jump_slider), stops, true)
    expect tab.value(css(jump_slider)) == (100.0 * stops[1]).to_fixed(0)
  }

  tab.type("Link from", "Gazette")
  scroll_to_foot(tab, "Add this link", height)
  expect shows_whole(tab, "Add this link", width, height)
  tab.tap("Add this link")
  tab.tap("List")
  tab.click("Skip ahead")
  tab.focus(css(".score-cat button"))
  expect tab.texts(css(".score-cat .points")) == ["91"]
  tab.hover(css(".score-cat .points"))
}

// The corners of the promise, and both sides of each change of layout.
const widths: List<Int> = [320, 480, 567, 568, 1099, 1100, 2560]
const heights: List<Int> = [240, 279, 280, 383, 384, 479, 480, 1300]

fn turn_to(tab: BrowserTab, pane: Str) {
  if tab.is_visible(pane) { tab.click(pane) }
}

fn expect_room(tab: BrowserTab, width: Int, height: Int) {
  tab.resize(width, height)
  expect tab.bounding_boxes(css(".passage")).all(passage => passage.width >= 200.0)
  expect not tab.overflows_horizontally(css("html, .story, h1, .passage h2, .aside, .lessons"))
  for control in [css(".picker button"), css(jump_slider), "Trust the Tide Table"] {
    tab.focus(control)
    expect shows_whole(tab, control, width, height)
  }

  // Pointing at something fails if it's covered, or can't be scrolled to.
  turn_to(tab, "Map")
  expect tab.bounding_box(css(".map")).height >= 150.0
  for part in [css(".site-band"), css(".site-bait"), css(".outcome"), "One click"] {
    tab.hover(part)
  }

  turn_to(tab, "List")
  tab.hover(css(".score-gazette .points"))
  expect not tab.overflows_horizontally(css("html, .stage, .panel, .controls"))
  turn_to(tab, "Essay")
  expect tab.texts(css(".current h2")) == ["Rewire it yourself"]
}

test "any window from 320 by 240 has room for lines of the essay, its controls, the map and the list" {
  set_time_limit(240s)
  width = each(widths)
  var rng = random.new(width)
  tab = reading.paused_at(:workshop)
  for height in heights { expect_room(tab, width, height) }

  for _ in 0..2 {
    expect_room(tab, rng.between(320, 900), rng.between(240, 700))
  }
}
