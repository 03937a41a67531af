// The essay can be read and used in any window that's at least 320 wide and 240 tall.
import test_tabs { BrowserTab, css }
import ./chapters { Chapter }
import ./reading { jump_slider, opened_at, shows_whole, sweep }

with test_tabs

fn scroll_to_foot(tab: BrowserTab, target: Str, height: Int) {
  box = tab.bounding_box(target)
  tab.scroll_by(css("html"), 0.0, box.y + box.height + 8.0 - F64(height))
}

test "in a small, wide window, the essay can be read, and the workshop used" {
  set_time_limit(240s)
  (width, height) = each((320, 240), (360, 340), (412, 400), (427, 240))
  tab = opened_at(width, height)
  expect shows_whole(tab, css("h1"), width, height) and not tab.overflows_horizontally(css("h1"))
  for chapter in Chapter.all[1..] {
    tab.click("Next: {chapter.title}")
    expect tab.texts(css(".current h2")) == [chapter.title]
    expect shows_whole(tab, css(".current h2"), width, height)
    expect not tab.overflows_horizontally(css("html, .story, .current h2"))
  }

  scroll_to_foot(tab, css(jump_slider), height)
  expect shows_whole(tab, css(jump_slider), width, height)
  for stops in [[0.15, 0.5], [0.5, 0.15]] {
    sweep(tab, css(jump_slider), stops, true)
    expect tab.value(css(jump_slider)) == (100.0 * stops[1]).to_fixed(0)
  }

  tab.type("Link from", "Gazette")
  scroll_to_foot(tab, "Add this link", height)
  expect shows_whole(tab, "Add this link", width, height)
  tab.tap("Add this link")
  tab.tap("List")
  tab.click("Skip ahead")
  tab.focus(css(".score-cat button"))
  expect tab.texts(css(".score-cat .points")) == ["91"]
  tab.hover(css(".score-cat .points"))
}
