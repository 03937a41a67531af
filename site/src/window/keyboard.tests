// The essay can be read with only a keyboard. These tests press keys, and never move the focus
// themselves, since Tab scrolls the page and so can change the chapter.
import test_tabs { BrowserTab, css, open_tab }
import ../content/chapters { Chapter }
import ../testing/steps { opened_at, paused_at }

with test_tabs

fn focused(tab: BrowserTab) -> Text { tab.name_of(css(":focus")) }

// Presses a key until the focus is on a control that has these words in its name.
fn press_until(tab: BrowserTab, key: Str, words: Str) {
  for _ in 0..40 {
    tab.press(key)
    if focused(tab).contains(words) { return }
  }

  panic("The focus never came to {words}.")
}

// Takes the first way to the map that Tab comes to, and stops on its first page.
fn tab_to_map(tab: BrowserTab) {
  press_until(tab, "tab", "the map")
  if focused(tab) == "Bait Shop on the map" { return }

  tab.press("enter")
  press_until(tab, "tab", "Bait Shop on the map")
}

test "a guess can be made with only a keyboard" {
  tab = open_tab("/")
  tab_to_map(tab)
  tab.press("enter")
  expect tab.has_text(css(".guess"), "Your guess is the Bait Shop.")
}

test "the keys lead from every chapter to its own map and back, on a wide screen, a tall one and a tiny one" {
  set_time_limit(240s)
  (width, height) = each((1280, 800), (700, 900), (427, 240))
  tab = opened_at(width, height)
  for chapter in Chapter.all {
    if chapter != :guess {
      press_until(tab, "tab", "Next: {chapter.title}")
      tab.press("enter")
    }

    tab_to_map(tab)
    expect tab.attribute(css(".current"), "aria-label") == chapter.title
    press_until(tab, "shift+tab", "the essay")
    tab.press("enter")
    expect tab.is_focused(css(".current#chapter-{chapter.name}"))
  }
}

test "on a tall screen, Tab doesn't leave a button under the stage" {
  tab = open_tab("/")
  tab.resize(700, 900)
  press_until(tab, "tab", "Next: Follow one reader")
  press_until(tab, "tab", "Skip to the map")
  expect not tab.bounding_box(css(":focus")).overlaps(tab.bounding_box(css(".stage")))
}

// A page on the map has no outline, and shows the focus by its halo.
test "the link farm shows when it has the focus" {
  tab = paused_at(:farm)
  press_until(tab, "shift+tab", "Link Farm on the map")
  expect tab.is_visible(css(":focus .halo"))
}

fn expect_focus_shows(tab: BrowserTab, height: Int) {
  box = tab.bounding_box(css(":focus"))
  expect 0.0 < box.y + box.height / 2.0 < F64(height)
  if tab.count(css(".stage :focus")) == 0 {
    expect not box.overlaps(tab.bounding_box(css(".stage")))
  }

  if tab.count(css(".site:focus")) == 1 { expect tab.is_visible(css(":focus .halo")) }
}

test "the focus shows at every stop from the title to the map and back, on a screen of any shape" {
  set_time_limit(480s)
  (width, height) = each((360, 740), (820, 1180), (844, 390), (1280, 800))
  tab = opened_at(width, height)
  for (key, last_stop) in [("tab", ".site-tides"), ("shift+tab", "#chapter-guess .shortcut")] {
    while not tab.is_focused(css(last_stop)) {
      tab.press(key)
      expect_focus_shows(tab, height)
    }
  }
}
