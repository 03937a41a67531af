import test_tabs { css, open_tab }
import ../content/chapters { Chapter }
import ../testing/readings { numbers, points, receipt }
import ../testing/steps { paused_at }

with test_tabs

test "the Next buttons lead through every chapter, on a screen of any size" {
  set_time_limit(120s)
  (width, height) = each((360, 740), (568, 320), (820, 1180), (844, 390), (1440, 900))
  tab = open_tab("/")
  tab.resize(width, height)
  for chapter in Chapter.all[1..] {
    tab.press_in("Next: {chapter.title}", "enter")
    expect tab.texts(css(".current h2")) == [chapter.title]
    expect tab.is_focused(css(".current"))
    expect not tab.bounding_box(css(".current h2")).overlaps(tab.bounding_box(css(".stage")))
    expect not tab.overflows_horizontally(css("html, .story, .controls"))
  }
}

test "on a small phone held sideways, the count of clicks is clear of the tabs" {
  tab = open_tab("/")
  tab.resize(568, 320)
  tab.press_in("Next: Open a score", "enter")
  expect not tab.bounding_box(css(".clicks")).overlaps(tab.bounding_box(css(".switcher")))
}

test "on a phone, tapping a page turns to its contributions" {
  tab = paused_at(:receipts)
  tab.resize(390, 800)
  tab.press_in("Next: Open a score", "enter")
  expect points(tab).is_empty() and numbers(tab, ".site tspan").sum() == 1000
  tab.tap("Cat Blog on the map")
  expect receipt(tab) == ["Forum 1 of its 3 links 10"]
  expect tab.bounding_box(css(".sum")).overlaps(tab.bounding_box(css(".panel")))
  expect not tab.bounding_box(css(".sum")).overlaps(tab.bounding_box(css(".total")))
  tab.tap("Map")
  expect tab.is_visible("Cat Blog on the map")
}
