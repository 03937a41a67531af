// The reader keeps their place when the window changes size.
import random
import test_tabs { BoundingBox, BrowserTab, css, wait }
import ../content/chapters { Chapter }
import ../testing/readings { cover, points_and_marks, shows_whole }
import ../testing/steps { go_to, opened_at, paused_at, settle, toggle_link }

with test_tabs

fn current(tab: BrowserTab) -> Text { tab.attribute(css(".current"), "aria-label") else "" }

test "resizing keeps the chapter and its slider, and scrolling then moves on" {
  set_time_limit(120s)
  slider = css("#chapter-jump input")
  tab = opened_at(1440, 900)
  go_to(tab, :jump)
  tab.type(slider, "60")
  settle(tab)
  for (width, height) in [(1920, 1080), (1440, 700), (1440, 820), (1440, 900)] {
    tab.resize(width, height)
    expect current(tab) == "The random jump" and tab.value(slider) == "60"
    expect shows_whole(tab, css("#chapter-jump h2"), width, height)
    expect tab.texts(css(".score"))[0] == "1 Coupon Hut 146"
  }

  tab.scroll_by(css("#chapter-jump h2"), 0.0, 440.0)
  expect current(tab) == "The random jump"
  tab.scroll_by(slider, 0.0, 20.0)
  expect current(tab) == "One against a dozen"
}

test "a shorter window doesn't give the answer away" {
  tab = opened_at(1440, 900)
  go_to(tab, :crowd)
  tab.click("One click")
  tab.resize(1440, 700)
  expect tab.has_text(css(".answer"), "Who will win?") and tab.is_visible("After 1 click")

  // Wait for the next click, to see that the same experiment runs on.
  tab.click("Play")
  tab.resize(1440, 600)
  wait(1500ms)
  expect tab.is_visible("After 2 clicks")
  go_to(tab, :guess)
  tab.click("Ferry on the map")
  expect tab.has_text(css(".guess"), "Your guess is the Ferry.")
}

test "turning a phone keeps the top of the workshop in view, and the reader's list" {
  set_time_limit(120s)
  tab = opened_at(390, 844)
  tab.press_in("Next: Rewire it yourself", "enter")
  toggle_link(tab, :gazette, :cat)
  settle(tab)
  tab.tap("List")
  for (width, height) in [(844, 390), (390, 844)] {
    tab.resize(width, height)
    expect shows_whole(tab, css("#chapter-workshop h2"), width, height)
    expect points_and_marks(tab, :cat) == "91 +68 ▲8"
  }
}

test "a control that took the stage early keeps it, and stays in view" {
  tab = paused_at(:farm)
  tab.scroll_by(css("#chapter-farm h2"), 0.0, 385.0)
  tab.click("Add this link")
  for (width, height) in [(1280, 600), (390, 844), (1920, 1080)] {
    tab.resize(width, height)
    expect current(tab) == "Rewire it yourself"
    expect shows_whole(tab, css(".picker button"), width, height)
  }
}

const windows: List<(Int, Int)> = [
  (320, 240), (320, 568), (360, 340), (390, 844), (568, 320), (820, 1180), (844, 390), (1099, 700),
  (1440, 700), (1440, 900), (2560, 1300),
]

// The top and the bottom of the part of the window that shows the essay.
fn essay_area(tab: BrowserTab, height: Int) -> (F64, F64) {
  (cover(tab).map(box => max(box.y + box.height, 0.0)) else 0.0, F64(height))
}

fn parts(tab: BrowserTab) -> List<BoundingBox> {
  tab.bounding_boxes(css(".current > :not(.shortcut), .closing > *"))
}

fn shows(tab: BrowserTab, part: Int, height: Int) -> Bool {
  ((top, bottom), box) = (essay_area(tab, height), parts(tab)[part])
  box.y < bottom and box.y + box.height > top
}

// That's the chapter's heading if it shows, and otherwise whatever is halfway down.
fn part_being_read(tab: BrowserTab, height: Int) -> Int {
  (top, bottom) = essay_area(tab, height)
  boxes = parts(tab)
  if boxes[1].y >= top { return 1 }

  middle = (top + bottom) / 2.0
  List
      .filled_by(boxes.size, i => i)
      .min_by(i => max(boxes[i].y - middle, middle - boxes[i].y - boxes[i].height).to_int() else 0)
    else panic("A chapter has parts.")
}

test "from anywhere in the essay, any resizing keeps the experiment and what's being read" {
  set_time_limit(240s)
  var rng = random.new(each(1..=3))
  tab = paused_at(:walk)
  for chapter in Chapter.all[..] + [Chapter.workshop, Chapter.workshop, Chapter.workshop] {
    trip = rng.sample(windows, 3)
    (width, height) = trip[0]
    tab.resize(width, height)

    // Beyond the workshop is the closing, which has no experiment of its own.
    passage = tab.bounding_box(css("#chapter-{chapter.name}"))
    length = passage.height + (if chapter == :workshop { 900.0 } else { 0.0 })
    tab.scroll_by(css("html"), 0.0, passage.y + rng.float() * length - F64(height) / 2.0)
    if tab.is_visible("One click") { tab.fire_event("One click", "click") }

    (title, shown) = (current(tab), tab.screen())
    part = part_being_read(tab, height)
    (was_at, did_show) = (parts(tab)[part].y, shows(tab, part, height))
    for (new_width, new_height) in trip.reversed() {
      tab.resize(new_width, new_height)
      expect current(tab) == title

      // In the gap after a chapter, none of it may have been showing.
      if did_show { expect shows(tab, part, new_height) }
    }

    // The window is back at its first size.
    expect tab.screen() == shown and (parts(tab)[part].y - was_at).abs() <= 1.0
  }
}
