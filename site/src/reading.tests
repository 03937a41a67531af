// Steps and readings that the page tests share.
import test_tabs { BoundingBox, BrowserTab, css, open_tab }
import ./chapters { Chapter }
import ./web { Site }

pub const jump_slider = "#chapter-workshop .tools input"

pub fn go_to(tab: BrowserTab, chapter: Chapter) { tab.click("{chapter.number()}. {chapter.title}") }

pub fn opened_at(width: Int, height: Int) -> BrowserTab {
  tab = open_tab("/")
  tab.set_frame_rate(4)
  tab.resize(width, height)
  tab
}

// The page with the crowd paused, so that it only moves when the test says so.
pub fn paused_at(chapter: Chapter) -> BrowserTab {
  tab = open_tab("/")
  tab.set_frame_rate(4)
  go_to(tab, chapter)
  tab.click("Pause")
  tab
}

pub fn numbers(tab: BrowserTab, selector: Str) -> List<Int> {
  tab.texts(css(selector)).map(text => text.to_int() else panic("{text} isn't a number."))
}

pub fn points(tab: BrowserTab) -> List<Int> { numbers(tab, ".score .points") }

pub fn toggle_score(tab: BrowserTab, site: Site) { tab.click(css(".score-{site.name} button")) }

pub fn receipt(tab: BrowserTab) -> List<Text> { tab.texts(css(".receipt li")) }

pub fn settle(tab: BrowserTab) {
  if tab.is_enabled("Skip ahead") { tab.click("Skip ahead") }
}

pub fn toggle_link(tab: BrowserTab, from: Site, to: Site) {
  tab.type("Link from", from.title)
  tab.type("Link to", to.title)
  tab.click(css(".picker button"))
}

// A row's points and its marks.
pub fn marked(tab: BrowserTab, site: Site) -> Text {
  figures = tab.texts(css(".score-{site.name} :is(.points, .gain, .move)"))
  figures.filter(figure => figure != "").join(" ")
}

// The list's rows, from the top.
pub fn listed_sites(tab: BrowserTab) -> List<Site> {
  tab.texts(css(".score .name")).map(
    name => Site.all.first_where(site => site.title == name) else panic("{name} isn't a page.")
  )
}

// The gains and losses that the rows are marked with.
pub fn gains(tab: BrowserTab) -> List<Int> {
  signs = tab.texts(css(".gain")).filter(sign => sign != "")
  signs.map(sign => sign.replace("−", "-").to_int() else panic("{sign} isn't a gain or a loss."))
}

// Drags a slider's thumb through these fractions of its length.
pub fn sweep(tab: BrowserTab, slider: Str, stops: [F64], is_touch: Bool) {
  tab.focus(slider)
  box = tab.bounding_box(slider)
  for i, stop in stops {
    (x, y) = (8.0 + stop * (box.width - 16.0), box.height / 2.0)
    match (is_touch, i) {
      (true, 0) => tab.finger_down(slider, x, y)
      (true, _) => tab.finger_move(slider, x, y)
      else => tab.point_at(slider, x, y)
    }

    if i == 0 and not is_touch { tab.pointer_down() }
  }

  if is_touch { tab.finger_up() } else { tab.pointer_up() }
}

// What lies over the essay, or beside it. In the smallest windows that's just a bar of buttons.
pub fn cover(tab: BrowserTab) -> BoundingBox {
  tab.bounding_box(css(if tab.is_visible(css(".stage")) { ".stage" } else { ".turns" }))
}

// Whether all of a part of the essay is in a window of this size, and clear of the stage.
pub fn shows_whole(tab: BrowserTab, target: Str, width: Int, height: Int) -> Bool {
  box = tab.bounding_box(target)
  box.x >= 0.0
    and box.x + box.width <= F64(width)
    and box.y >= 0.0
    and box.y + box.height <= F64(height)
    and not box.overlaps(cover(tab))
}
