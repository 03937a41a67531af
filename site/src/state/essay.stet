// Which chapter the reader is in, and what they've picked to look at.
import ../content/chapters { Chapter }
import ../rules/web { Site }
import ./guessing
import ./onstage

// A small screen shows one of these at a time.
pub table Pane | title: Str {
  map          | "Map"
  list         | "List"
}

pub var chapter = Chapter.guess
pub var pane = Pane.map
pub var open_score: Site? = none

// The page that stands out on the map.
pub live picked_out = if @chapter.has_crowd { @open_score } else { guessing.guess }

pub fn enter(next: Chapter) {
  if next == @chapter { return }

  @chapter = next
  @pane = :map
  @open_score = chapters.subject(next)
  onstage.begin_chapter()
}

pub fn turn_to(next: Pane) { @pane = next }

// Picking a page makes a guess, until there are scores to open.
pub fn choose(site: Site) {
  if @chapter.has_crowd {
    @open_score = if @open_score == site { none } else { site }
    if @open_score is not none { @pane = :list }
  } else {
    guessing.make_guess(site)
  }
}

internal fn open_score_on_map(site: Site) {
  @open_score = site
  @pane = :map
}

internal fn close_score(site: Site) {
  if @open_score == site { @open_score = none }
}
