// What the page shows, read back for the page tests to share.
import test_tabs { BoundingBox, BrowserTab, css }
import ../rules/web { Site }
import ./steps

pub const marks_caption = "Marks are since the last change."

pub fn numbers(tab: BrowserTab, selector: Str) -> List<Int> {
  tab.texts(css(selector)).map(text => text.to_int() else panic("{text} isn't a number."))
}

pub fn points(tab: BrowserTab) -> List<Int> { numbers(tab, ".score .points") }

pub fn receipt(tab: BrowserTab) -> List<Text> { tab.texts(css(".receipt li")) }

pub fn points_and_marks(tab: BrowserTab, site: Site) -> Text {
  figures = tab.texts(css(".score-{site.name} :is(.points, .gain, .move)"))
  figures.filter(figure => figure != "").join(" ")
}

// The list's rows, from the top.
pub fn listed_sites(tab: BrowserTab) -> List<Site> {
  tab.texts(css(".score .name")).map(
    name => Site.all.first_where(site => site.title == name) else panic("{name} isn't a page.")
  )
}

pub fn marked_rows(tab: BrowserTab) -> List<Text> {
  listed_sites(tab).map(site => "{site.title} {points_and_marks(tab, site)}")
}

pub fn has_no_marks(tab: BrowserTab) -> Bool { tab.count(css(".marks, .since, .farm-loss")) == 0 }

// The gains and losses that the rows are marked with.
pub fn gains(tab: BrowserTab) -> List<Int> {
  signs = tab.texts(css(".gain")).filter(sign => sign != "")
  signs.map(sign => sign.replace("−", "-").to_int() else panic("{sign} isn't a gain or a loss."))
}

pub fn farm_settings(tab: BrowserTab) -> (Text, Text, Bool) {
  (tab.value("Farm’s owner"), tab.value(steps.size_slider), tab.is_checked(steps.links_back))
}

// How solidly the dots are painted at a point of the map, from 0 to 255.
pub fn paint_at(tab: BrowserTab, x: F64, y: F64) -> Int {
  zoom = tab.bounding_box(css("canvas")).width / 760.0
  tab.color_at(css("canvas"), x * zoom, y * zoom).a
}

// In the smallest windows, a bar of buttons stands in for the stage.
fn stage_or_bar(tab: BrowserTab) -> BoundingBox {
  tab.bounding_box(css(if tab.is_visible(css(".stage")) { ".stage" } else { ".turns" }))
}

// What lies over the top of the essay. A stage that doesn't reach the left edge is beside it.
pub fn cover(tab: BrowserTab) -> BoundingBox? {
  box = stage_or_bar(tab)
  if box.x < 1.0 { box } else { none }
}

// Whether all of a part of the essay is in a window of this size, and clear of the stage.
pub fn shows_whole(tab: BrowserTab, target: Str, width: Int, height: Int) -> Bool {
  box = tab.bounding_box(target)
  box.x >= 0.0
    and box.x + box.width <= F64(width)
    and box.y >= 0.0
    and box.y + box.height <= F64(height)
    and not box.overlaps(stage_or_bar(tab))
}
