// What a reader does on the page, for the page tests to share.
import test_tabs { BrowserTab, css, open_tab }
import ../content/chapters { Chapter }
import ../map/geometry { Point, center }
import ../rules/web { Site }

pub const jump_slider = "#chapter-workshop .tools input"
pub const size_slider = "Pages in the farm"
pub const links_back = "The owner links back"
pub const drawing = ".map > svg"

pub fn go_to(tab: BrowserTab, chapter: Chapter) { tab.click("{chapter.number()}. {chapter.title}") }

pub fn opened_at(width: Int, height: Int) -> BrowserTab {
  tab = open_tab("/")
  tab.set_frame_rate(4)
  tab.resize(width, height)
  tab
}

// The page with the crowd paused, so that it only moves when the test says so.
pub fn paused_at(chapter: Chapter) -> BrowserTab {
  tab = open_tab("/")
  tab.set_frame_rate(4)
  go_to(tab, chapter)
  tab.click("Pause")
  tab
}

pub fn settle(tab: BrowserTab) {
  if tab.is_enabled("Skip ahead") { tab.click("Skip ahead") }
}

pub fn toggle_score(tab: BrowserTab, site: Site) { tab.click(css(".score-{site.name} button")) }

pub fn pick_link(tab: BrowserTab, from: Site, to: Site) {
  tab.type("Link from", from.title)
  tab.type("Link to", to.title)
}

pub fn toggle_link(tab: BrowserTab, from: Site, to: Site) {
  pick_link(tab, from, to)
  tab.click(css(".picker button"))
}

// The workshop, once a new link has settled.
pub fn with_link(from: Site, to: Site) -> BrowserTab {
  tab = paused_at(:workshop)
  toggle_link(tab, from, to)
  settle(tab)
  tab
}

pub fn toggle_trust(tab: BrowserTab, sites: [Site]) {
  for site in sites { tab.click("Trust the {site.title}") }
}

// The workshop, with an owner for a farm that has no pages yet.
pub fn with_owner(owner: Site) -> BrowserTab {
  tab = paused_at(:workshop)
  tab.type("Farm’s owner", owner.title)
  tab
}

pub fn with_farm(owner: Site, size: Int, has_links_back: Bool = false) -> BrowserTab {
  tab = with_owner(owner)
  tab.type(size_slider, "{size}")
  if has_links_back { tab.click(links_back) }
  tab
}

// The Cat Blog's farm of twelve, with links back, once it has settled.
pub fn winning_farm() -> BrowserTab {
  tab = with_farm(:cat, 12, has_links_back: true)
  settle(tab)
  tab
}

pub fn point_on_map(tab: BrowserTab, at: Point) { tab.point_at(css(drawing), at.x, at.y) }

pub fn press_on_map(tab: BrowserTab, at: Point, is_touch: Bool = false) {
  if is_touch {
    tab.finger_down(css(drawing), at.x, at.y)
    tab.finger_up()
  } else {
    point_on_map(tab, at)
    tab.pointer_down()
    tab.pointer_up()
  }
}

// Drags from one page to another, and doesn't let go.
pub fn hold_wire(tab: BrowserTab, from: Site, to: Site) {
  point_on_map(tab, center(from))
  tab.pointer_down()
  point_on_map(tab, center(to))
}

// Where a slider's thumb lies when it's this fraction of the way along. It's 16 pixels wide.
fn thumb_at(tab: BrowserTab, slider: Str, fraction: F64) -> (F64, F64) {
  box = tab.bounding_box(slider)
  (8.0 + fraction * (box.width - 16.0), box.height / 2.0)
}

pub fn point_along(tab: BrowserTab, slider: Str, fraction: F64) {
  (x, y) = thumb_at(tab, slider, fraction)
  tab.point_at(slider, x, y)
}

pub fn slide_finger(tab: BrowserTab, slider: Str, fraction: F64) {
  (x, y) = thumb_at(tab, slider, fraction)
  tab.finger_move(slider, x, y)
}

// Drags a slider's thumb through these fractions of its length, and doesn't let go.
pub fn hold_thumb(tab: BrowserTab, slider: Str, stops: [F64], is_touch: Bool = false) {
  for i, stop in stops {
    (x, y) = thumb_at(tab, slider, stop)
    match (is_touch, i) {
      (true, 0) => tab.finger_down(slider, x, y)
      (true, _) => tab.finger_move(slider, x, y)
      else => tab.point_at(slider, x, y)
    }

    if i == 0 and not is_touch { tab.pointer_down() }
  }
}

pub fn sweep(tab: BrowserTab, slider: Str, stops: [F64], is_touch: Bool) {
  tab.focus(slider)
  hold_thumb(tab, slider, stops, is_touch: is_touch)
  if is_touch { tab.finger_up() } else { tab.pointer_up() }
}
