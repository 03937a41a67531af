// A sweep of either slider: where it ends, and what Undo and the marks make of it.
import random
import test_tabs { BrowserTab, css, wait }
import ../content/wording
import ../rules/experiment { Experiment }
import ../rules/saltby
import ../rules/web { Farm, Site, Web }
import ../testing/readings { has_no_marks, marked_rows, marks_caption, points_and_marks }
import ../testing/steps {
  hold_thumb, jump_slider, paused_at, point_along, settle, size_slider, slide_finger, sweep,
  toggle_link, with_owner,
}

with test_tabs

test "one sweep of the farm's slider is one step for Undo, and one that ends where it began is none" {
  set_time_limit(120s)
  is_touch = each(false, true)
  tab = paused_at(:workshop)
  sweep(tab, size_slider, [0.0, 0.3, 0.0], is_touch)
  expect tab.is_disabled("Undo")
  sweep(tab, size_slider, [0.0, 0.2, 0.6, 1.0], is_touch)
  sweep(tab, size_slider, [1.0, 0.7, 0.5], is_touch)
  expect tab.value(size_slider) == "25"
  tab.click("Undo")
  expect tab.value(size_slider) == "50"
  tab.click("Undo")
  expect tab.value(size_slider) == "0" and tab.is_disabled("Undo")
}

test "a key that's held on the slider is one sweep" {
  tab = paused_at(:workshop)
  tab.focus(size_slider)
  tab.key_down("right")
  for _ in 0..4 { tab.key_repeat("right") }

  tab.key_up("right")
  tab.press("right")
  expect tab.value(size_slider) == "6"
  tab.click("Undo")
  expect tab.value(size_slider) == "5"
  tab.click("Undo")
  expect tab.value(size_slider) == "0" and tab.is_disabled("Undo")
}

test "it's one change for the marks too, and one that ends where it began is none" {
  set_time_limit(120s)
  is_touch = each(false, true)
  tab = with_owner(:cat)
  sweeps: List<List<F64>> = [[0.0, 0.6, 0.24], [0.24, 0.0, 0.24]]
  for stops in sweeps {
    sweep(tab, size_slider, stops, is_touch)
    settle(tab)
    expect tab.value(size_slider) == "12"
    expect (points_and_marks(tab, :cat), points_and_marks(tab, :farm)) == ("78 +55 ▲7", "75 +75")
  }

  sweep(tab, size_slider, [0.24, 0.5, 0.0], is_touch)
  settle(tab)
  expect points_and_marks(tab, :cat) == "23 −55 ▼7"
  expect tab.texts(css(".farm-loss")) == ["The Link Farm was removed, and lost 75 points."]
}

const half_jumps_rows: List<Text> = ["172 −58", "67 +19 ▲3", "63 +4 ▼1"]

fn jump_rows(tab: BrowserTab) -> List<Text> {
  [Site.gazette, Site.bakery, Site.museum].map(site => points_and_marks(tab, site))
}

test "so is a sweep of the chance of a jump, though Undo doesn't hear of it" {
  set_time_limit(120s)
  is_touch = each(false, true)
  tab = paused_at(:workshop)
  sweep(tab, css(jump_slider), [0.15, 0.6, 0.15], is_touch)
  settle(tab)
  expect tab.is_visible("Final ranking") and has_no_marks(tab)

  sweep(tab, css(jump_slider), [0.15, 0.8, 0.5], is_touch)
  settle(tab)
  expect jump_rows(tab) == half_jumps_rows and tab.is_disabled("Undo")
  rows = marked_rows(tab)
  sweep(tab, css(jump_slider), [0.5, 0.7, 0.5], is_touch)
  settle(tab)
  expect marked_rows(tab) == rows
}

test "a sweep ends when it's let go or interrupted, even if the slider keeps the focus" {
  set_time_limit(120s)
  (slider, stops, gazette) =
    each((css(jump_slider), [0.15, 0.5], "230 +58"), (size_slider, [0.0, 0.24], "230"))
  is_interrupted = each(false, true)
  tab = paused_at(:workshop)
  tab.focus(slider)
  hold_thumb(tab, slider, stops, is_touch: true)
  if is_interrupted { tab.cancel_touch() } else { tab.finger_up() }
  sweep(tab, slider, stops.reversed(), true)
  settle(tab)
  expect tab.is_visible(marks_caption) and points_and_marks(tab, :gazette) == gazette
}

// The press moves this slider before the other one hears that it has lost the focus.
test "a sweep that takes the focus from another slider is still one change" {
  set_time_limit(120s)
  (other, slider, stops, cat) = each(
    (css(jump_slider), size_slider, [0.6, 0.24], "78 +55 ▲7"),
    (size_slider, css(jump_slider), [0.8, 0.5], "51 +28"),
  )
  tab = with_owner(:cat)
  tab.focus(other)
  hold_thumb(tab, slider, stops)
  tab.pointer_up()
  settle(tab)
  expect points_and_marks(tab, :cat) == cat
}

test "a key that's held is one sweep, whose marks show before it's let go" {
  set_time_limit(120s)
  tab = paused_at(:workshop)
  tab.type(css(jump_slider), "50")
  tab.click("Play")
  tab.focus(css(jump_slider))
  tab.key_down("left")
  for _ in 0..34 { tab.key_repeat("left") }

  wait(10s)
  expect tab.value(css(jump_slider)) == "15"
  expect jump_rows(tab) == ["230 +58", "48 −19 ▼3", "59 −4 ▲1"]
  tab.key_up("left")
  expect jump_rows(tab) == ["230 +58", "48 −19 ▼3", "59 −4 ▲1"]

  // Two presses are two changes, so the second is marked though it takes back the first.
  for key in ["right", "left"] { tab.press(key) }

  wait(10s)
  expect points_and_marks(tab, :gazette) == "230 +2"
}

// Holds → for some steps, presses ← just before letting go of it, and holds ← for some more.
fn roll_keys(tab: BrowserTab, slider: Str, up: Int, down: Int) {
  tab.focus(slider)
  tab.key_down("right")
  for _ in 1..up { tab.key_repeat("right") }

  tab.key_down("left")
  tab.key_up("right")
  for _ in 1..down { tab.key_repeat("left") }

  tab.key_up("left")
}

fn expect_one_sweep_to_twelve(tab: BrowserTab) {
  settle(tab)
  expect tab.value(size_slider) == "12"
  expect (points_and_marks(tab, :cat), points_and_marks(tab, :farm)) == ("78 +55 ▲7", "75 +75")
  tab.click("Undo")
  expect tab.value(size_slider) == "0"
}

test "rolling from one key to another is one sweep of the farm's size" {
  set_time_limit(120s)
  tab = with_owner(:cat)
  roll_keys(tab, size_slider, 30, 18)
  expect_one_sweep_to_twelve(tab)
}

test "it's one sweep of the chance of a jump, too" {
  set_time_limit(120s)
  tab = paused_at(:workshop)
  toggle_link(tab, :gazette, :cat)
  roll_keys(tab, css(jump_slider), 10, 10)
  settle(tab)
  expect tab.value(css(jump_slider)) == "15" and points_and_marks(tab, :cat) == "91 +68 ▲8"
}

test "a tap of Shift doesn't split a drag" {
  tab = with_owner(:cat)
  tab.focus(size_slider)
  hold_thumb(tab, size_slider, [0.0, 0.6])
  tab.key_down("shift")
  tab.key_up("shift")
  point_along(tab, size_slider, 0.24)
  tab.pointer_up()
  expect_one_sweep_to_twelve(tab)
}

test "nor does a key that's still held on the other slider" {
  tab = with_owner(:cat)
  tab.focus(css(jump_slider))
  tab.key_down("right")
  tab.key_down("left")
  hold_thumb(tab, size_slider, [0.6])
  for key in ["right", "left"] { tab.key_up(key) }

  point_along(tab, size_slider, 0.24)
  tab.pointer_up()
  expect_one_sweep_to_twelve(tab)
}

test "Undo follows a sweep while it's held, and is left as it was by one that comes back" {
  tab = paused_at(:workshop)
  expect tab.is_disabled("Undo")
  tab.focus(size_slider)
  tab.key_down("right")
  for _ in 1..5 { tab.key_repeat("right") }

  expect tab.value(size_slider) == "5" and tab.is_enabled("Undo")
  tab.key_down("left")
  tab.key_up("right")
  for _ in 1..5 { tab.key_repeat("left") }

  expect tab.value(size_slider) == "0" and tab.is_disabled("Undo")
  tab.key_up("left")
  settle(tab)
  expect tab.is_disabled("Undo") and has_no_marks(tab)
}

test "Tab ends a sweep, and the rest of the drag is another" {
  tab = paused_at(:workshop)
  tab.focus(size_slider)
  hold_thumb(tab, size_slider, [0.0, 0.6])
  tab.press("tab")
  point_along(tab, size_slider, 0.24)
  tab.pointer_up()
  settle(tab)
  expect (points_and_marks(tab, :coupons), points_and_marks(tab, :farm)) == ("149 −11", "75 −32")
  for size in ["30", "0"] {
    tab.click("Undo")
    expect tab.value(size_slider) == size
  }
}

// A finger doesn't take the focus, so a key can be held on the other slider all the while.
test "a sweep of the jumps in the middle of the farm's starts the marks afresh, but not Undo's step" {
  set_time_limit(120s)
  tab = with_owner(:cat)
  tab.focus(size_slider)
  tab.key_down("right")
  for _ in 1..6 { tab.key_repeat("right") }

  hold_thumb(tab, css(jump_slider), [0.15, 0.5, 0.15], is_touch: true)
  tab.finger_up()
  for _ in 6..12 { tab.key_repeat("right") }

  tab.key_up("right")
  settle(tab)
  expect tab.value(size_slider) == "12" and points_and_marks(tab, :farm) == "75 +25"
  tab.click("Undo")
  expect tab.value(size_slider) == "0"
}

test "a change in the middle of the farm's sweep ends it, so letting go then ends no other" {
  set_time_limit(120s)
  tab = paused_at(:workshop)
  tab.focus(size_slider)
  tab.key_down("right")
  tab.fire_event("Restore Saltby", "click")
  hold_thumb(tab, css(jump_slider), [0.15, 0.8], is_touch: true)
  tab.key_up("right")
  slide_finger(tab, css(jump_slider), 0.5)
  tab.finger_up()
  settle(tab)
  expect jump_rows(tab) == half_jumps_rows
  for size in ["1", "0"] {
    tab.click("Undo")
    expect tab.value(size_slider) == size
  }

  expect tab.is_disabled("Undo")
}

const pointer = "the pointer"
const moving: List<Text> = ["left", "right", "up", "down", "home", "end", "pageup", "pagedown"]
const idle: List<Text> = ["shift", "a", "escape", "enter"]

// What the reader is holding down, and the values at which their sweeps have ended.
data Hand { slider: Text, held: List<Text> = [], stops: List<Text> }

fn Hand.press(edit self, tab: BrowserTab, what: Str) {
  if what == pointer { tab.pointer_down() } else { tab.key_down(what) }
  @held.push(what)
}

fn Hand.release(edit self, tab: BrowserTab, what: Str) {
  if what == pointer { tab.pointer_up() } else { tab.key_up(what) }
  @held.retain(other => other != what)
  value = tab.value(@slider)
  if @held.all(other => idle.has(other)) and @stops.last() != value { @stops.push(value) }
}

fn Hand.release_all(edit self, tab: BrowserTab) {
  for what in copy @held { @release(tab, what) }
}

fn Hand.fidget(edit self, tab: BrowserTab, edit rng: random.Rng) {
  match rng.below(12) {
    0 => {
      // The slider never hears of the keys that are let go while it hasn't got the focus.
      tab.focus("Link from")
      @release_all(tab)
      tab.focus(@slider)
    }
    1..=2 => point_along(tab, @slider, rng.float())
    3..=6 if rng.choice(@held) is some(what) => @release(tab, what)
    else => {
      what = rng.choice(rng.choice([[pointer], moving, moving, idle]) else []) else pointer
      if not @held.has(what) { @press(tab, what) } else if what != pointer { tab.key_repeat(what) }
    }
  }
}

// With jumps, this doesn't depend on where the crowd was.
fn cat_settles_at(slider: Str, value: Str) -> Int {
  number = value.to_int() else panic("A slider's value is a number.")
  set = if slider == size_slider {
    Web { ..saltby.with_jumps, farm: Farm { size: number, owner: :cat } }
  } else {
    Web { ..saltby.plain, jump_percent: number }
  }

  Experiment(set).skipped_ahead().scores().of(:cat).points
}

test "whatever goes up or down, a sweep lasts just while something that moves the slider is held" {
  set_time_limit(240s)
  slider = each(size_slider, css(jump_slider))
  var rng = random.new(each(1, 2))
  tab = with_owner(:cat)
  var hand = Hand { slider, stops: [tab.value(slider)] }
  for _ in 0..8 {
    tab.focus(slider)
    point_along(tab, slider, rng.float())
    for _ in 0..14 { hand.fidget(tab, edit rng) }

    hand.release_all(tab)
    settle(tab)
    [.., before, now] = hand.stops else continue
    gain = cat_settles_at(slider, now) - cat_settles_at(slider, before)
    expect tab.texts(css(".score-cat .gain")) == [wording.gain_sign(gain)]
  }

  expect hand.stops.size > 8
  if slider != size_slider { return }

  for stop in hand.stops.reversed()[1..] {
    tab.click("Undo")
    expect tab.value(slider) == stop
  }
}
