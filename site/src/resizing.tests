// The reader keeps their place when the window changes size.
import test_tabs { BrowserTab, css, open_tab, wait }
import ./reading { go_to, marked, settle, shows_whole, toggle_link }

with test_tabs

fn opened_at(width: Int, height: Int) -> BrowserTab {
  tab = open_tab("/")
  tab.set_frame_rate(4)
  tab.resize(width, height)
  tab
}

fn current(tab: BrowserTab) -> Text { tab.attribute(css(".current"), "aria-label") else "" }

test "resizing keeps the chapter and its slider, and scrolling then moves on" {
  set_time_limit(120s)
  slider = css("#chapter-jump input")
  tab = opened_at(1440, 900)
  go_to(tab, :jump)
  tab.type(slider, "60")
  settle(tab)
  for (width, height) in [(1920, 1080), (1440, 700), (1440, 820), (1440, 900)] {
    tab.resize(width, height)
    expect current(tab) == "The random jump" and tab.value(slider) == "60"
    expect shows_whole(tab, css("#chapter-jump h2"), width, height)
    expect tab.texts(css(".score"))[0] == "1 Coupon Hut 146"
  }

  tab.scroll_by(css("#chapter-jump h2"), 0.0, 440.0)
  expect current(tab) == "The random jump"
  tab.scroll_by(slider, 0.0, 20.0)
  expect current(tab) == "One against a dozen"
}

test "a shorter window doesn't give the answer away" {
  tab = opened_at(1440, 900)
  go_to(tab, :crowd)
  tab.click("One click")
  tab.resize(1440, 700)
  expect tab.has_text(css(".answer"), "Who will win?") and tab.is_visible("After 1 click")

  // Wait for the next click, to see that the same experiment runs on.
  tab.click("Play")
  tab.resize(1440, 600)
  wait(1500ms)
  expect tab.is_visible("After 2 clicks")
  go_to(tab, :guess)
  tab.click("Ferry on the map")
  expect tab.has_text(css(".guess"), "Your guess is the Ferry.")
}

test "turning a phone keeps the top of the workshop in view, and the reader's list" {
  set_time_limit(120s)
  tab = opened_at(390, 844)
  tab.press_in("Next: Rewire it yourself", "enter")
  toggle_link(tab, :gazette, :cat)
  settle(tab)
  tab.tap("List")
  for (width, height) in [(844, 390), (390, 844)] {
    tab.resize(width, height)
    expect shows_whole(tab, css("#chapter-workshop h2"), width, height)
    expect marked(tab, :cat) == "91 +68 ▲8"
  }
}
