// Steps and readings that the page tests share.
import test_tabs { BrowserTab, css, open_tab }
import ./chapters { Chapter }
import ./web { Site }

pub const jump_slider = "#chapter-workshop .tools input"

pub fn go_to(tab: BrowserTab, chapter: Chapter) { tab.click("{chapter.number()}. {chapter.title}") }

// The page with the crowd paused, so that it only moves when the test says so.
pub fn paused_at(chapter: Chapter) -> BrowserTab {
  tab = open_tab("/")
  tab.set_frame_rate(4)
  go_to(tab, chapter)
  tab.click("Pause")
  tab
}

pub fn numbers(tab: BrowserTab, selector: Str) -> List<Int> {
  tab.texts(css(selector)).map(text => text.to_int() else panic("{text} isn't a number."))
}

pub fn points(tab: BrowserTab) -> List<Int> { numbers(tab, ".score .points") }

pub fn toggle_score(tab: BrowserTab, site: Site) { tab.click(css(".score-{site.name} button")) }

pub fn receipt(tab: BrowserTab) -> List<Text> { tab.texts(css(".receipt li")) }
