// The essay can be read with only a keyboard. These tests press keys, and never move the focus
// themselves, since Tab scrolls the page and so can change the chapter.
import test_tabs { BrowserTab, css, open_tab }

with test_tabs

fn focused(tab: BrowserTab) -> Text { tab.name_of(css(":focus")) }

// Presses a key until the focus is on a control that has these words in its name.
fn press_until(tab: BrowserTab, key: Str, words: Str) {
  for _ in 0..40 {
    tab.press(key)
    if focused(tab).contains(words) { return }
  }

  panic("The focus never came to {words}.")
}

// Takes the first way to the map that Tab comes to, and stops on its first page.
fn tab_to_map(tab: BrowserTab) {
  press_until(tab, "tab", "the map")
  if focused(tab) == "Bait Shop on the map" { return }

  tab.press("enter")
  press_until(tab, "tab", "Bait Shop on the map")
}

test "a guess can be made with only a keyboard" {
  tab = open_tab("/")
  tab_to_map(tab)
  tab.press("enter")
  expect tab.has_text(css(".guess"), "Your guess is the Bait Shop.")
}
