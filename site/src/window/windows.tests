// The essay can be read and used in any window that's at least 320 wide and 240 tall.
import random
import test_tabs { BrowserTab, css }
import ../content/chapters { Chapter }
import ../testing/readings { cover, shows_whole }
import ../testing/steps { jump_slider, opened_at, paused_at, sweep }

with test_tabs

fn scroll_to_top(tab: BrowserTab, target: Str) {
  top = cover(tab)?.height else 0.0
  tab.scroll_by(css("html"), 0.0, tab.bounding_box(target).y - top - 8.0)
}

test "in a small, wide window, the essay can be read, and the workshop used" {
  set_time_limit(240s)
  (width, height) = each((320, 240), (360, 340), (412, 400), (427, 240))
  tab = opened_at(width, height)
  expect shows_whole(tab, css("h1"), width, height) and not tab.overflows_horizontally(css("h1"))
  for chapter in Chapter.all[1..] {
    tab.click("Next: {chapter.title}")
    expect tab.texts(css(".current h2")) == [chapter.title]
    expect shows_whole(tab, css(".current h2"), width, height)
    expect not tab.overflows_horizontally(css("html, .story, .current h2"))
  }

  scroll_to_top(tab, css(jump_slider))
  expect shows_whole(tab, css(jump_slider), width, height)
  for stops in [[0.15, 0.5], [0.5, 0.15]] {
    sweep(tab, css(jump_slider), stops, true)
    expect tab.value(css(jump_slider)) == (100.0 * stops[1]).to_fixed(0)
  }

  tab.type("Link from", "Gazette")
  scroll_to_top(tab, "Add this link")
  expect shows_whole(tab, "Add this link", width, height)
  tab.tap("Add this link")
  tab.tap("List")
  tab.click("Skip ahead")
  tab.focus(css(".score-cat button"))
  expect tab.texts(css(".score-cat .points")) == ["91"]
  tab.hover(css(".score-cat .points"))
}

// Where the stage is, and what it shows besides the map.
fn arrangement(tab: BrowserTab) -> Text {
  if tab.is_visible(css(".turns")) { return "turns" }

  place = if cover(tab) is none { "beside" } else { "on top" }
  parts =
    ["switcher", "panel", "history", "contents"].filter(part => tab.is_visible(css(".{part}")))
  "{place}: {parts.join(", ")}"
}

test "each window has its layout" {
  set_time_limit(120s)
  tab = paused_at(:workshop)
  layouts: List<(Text, List<(Int, Int)>)> = [
    ("turns", [(567, 479), (900, 279)]),
    ("on top: switcher", [(567, 480), (1099, 1300)]),
    ("beside: switcher", [(568, 479), (900, 280), (1099, 800), (1100, 383)]),
    ("beside: panel, history, contents", [(1100, 384), (1100, 1300)]),
  ]
  for (layout, sizes) in layouts {
    for (width, height) in sizes {
      tab.resize(width, height)
      expect arrangement(tab) == layout and tab.is_visible(css(".map")) == (layout != "turns")
    }
  }
}

// The corners of the promise, and both sides of each change of layout.
const widths: List<Int> = [320, 480, 567, 568, 1099, 1100, 2560]
const heights: List<Int> = [240, 279, 280, 383, 384, 479, 480, 1300]

fn turn_to(tab: BrowserTab, pane: Str) {
  button = css("button", text: pane)
  if tab.is_visible(button) { tab.click(button) }
}

fn expect_room(tab: BrowserTab, width: Int, height: Int) {
  tab.resize(width, height)
  expect tab.bounding_boxes(css(".passage")).all(passage => passage.width >= 200.0)
  expect not tab.overflows_horizontally(css("html, .story, h1, .passage h2, .aside, .lessons"))
  for control in [css(".picker"), css(jump_slider), "Trust the Tide Table"] {
    scroll_to_top(tab, control)
    expect shows_whole(tab, control, width, height)
  }

  // Pointing at something fails if it's covered, or can't be scrolled to.
  turn_to(tab, "Map")
  expect tab.bounding_box(css(".map")).height >= 150.0
  for part in [css(".site-band"), css(".site-bait"), css(".outcome"), "One click"] {
    tab.hover(part)
  }

  turn_to(tab, "List")
  tab.hover(css(".score-gazette .points"))
  expect not tab.overflows_horizontally(css("html, .stage, .panel, .controls"))
  for pane in ["Map", "Essay"] { turn_to(tab, pane) }

  expect tab.texts(css(".current h2")) == ["Rewire it yourself"]
}

test "any window from 320 by 240 has room for lines of the essay, its controls, the map and the list" {
  set_time_limit(240s)
  width = each(widths)
  var rng = random.new(width)
  tab = paused_at(:workshop)
  for height in heights { expect_room(tab, width, height) }

  for _ in 0..2 {
    expect_room(tab, rng.between(320, 900), rng.between(240, 700))
  }
}

test "the essay waits where it was while the stage has its turn" {
  set_time_limit(120s)
  tab = opened_at(360, 340)
  tab.click("Map")
  tab.click("Ferry on the map")
  tab.click("Essay")
  expect tab.has_text(css(".guess"), "Your guess is the Ferry.")

  tab.click("Next: A closed circle")
  tab.scroll_by(css("html"), 0.0, 120.0)
  was = tab.bounding_box(css(".current .aside"))
  tab.click("List")
  tab.click("Skip ahead")
  tab.scroll_by(css(".outcome"), 0.0, 2000.0)
  tab.press("end")
  for (width, height) in [(340, 360), (360, 340)] { tab.resize(width, height) }

  expect tab.is_visible("Ranking withheld") and tab.is_visible("The shares keep oscillating")
  tab.click("Essay")
  expect tab.bounding_box(css(".current .aside")) == was
}

test "a window that has had room for both goes back to the essay when it's small again" {
  tab = opened_at(360, 340)
  tab.click("Map")
  expect not tab.is_visible(css("h1"))
  for (width, height) in [(360, 740), (360, 340)] {
    tab.resize(width, height)
    expect shows_whole(tab, css("h1"), width, height)
  }
}
