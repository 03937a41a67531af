// The reader's place in the essay, which can be found again once the lines have been broken anew.
import browser
import ../content/chapters { Chapter }
import ./layout

// However far off a control is, this many pixels on either side of the place stay in view.
const context = 24.0

// Its ends are measured from the top of the window.
data Span { top: F64, bottom: F64 }

fn Span.at(self, fraction: F64) -> F64 { @top + fraction * (@bottom - @top) }

fn Span.fraction_at(self, y: F64) -> F64 { (y - @top) / (@bottom - @top) }

fn Span.nearest_to(self, y: F64) -> F64 { max(@top, min(y, @bottom)) }

// Scrolling stops at whole pixels, so an edge may be out by part of one.
fn Span.has(self, y: F64) -> Bool { @top - 1.0 <= y <= @bottom + 1.0 }

// The scroll that's nearest to `wanted`, of those that bring all of `other` into this span.
fn Span.scroll_showing(self, other: Span, wanted: F64) -> F64 {
  min(max(wanted, (other.bottom - @bottom).ceil()), (other.top - @top).floor())
}

fn span_of(element: Element) -> Span {
  box = element.get_bounding_client_rect()
  Span { top: box.top, bottom: box.bottom }
}

// The part of the window that shows the essay.
fn in_view() -> Span {
  (_, height) = Window.size()
  Span { top: layout.covered_height(), bottom: F64(height) }
}

// A chapter takes over when its top is above this.
pub fn reading_line() -> F64 { in_view().at(0.5) }

fn passage_of(chapter: Chapter) -> Element {
  document.get_element_by_id("chapter-{chapter.name}") else panic("Every chapter has a passage.")
}

// The place is `depth` of the way down `part`, and was `level` of the way down the view. `control`
// is one that had the focus, and showed.
pub type Bookmark { chapter: Chapter, part: Element, depth: F64, level: F64, control: Element? }

// Marks the chapter's beginning if that shows, and otherwise whatever is at the reading line.
pub fn Bookmark.new(chapter: Chapter) -> Bookmark {
  shown = in_view()
  passage = "#chapter-{chapter.name}"
  beginning = document.query_selector_all("{passage}, {passage} > :is(h1, h2)")
    .first_where(element => shown.has(span_of(element).top))
  part = beginning else part_nearest(chapter, reading_line())
  span = span_of(part)
  y = if beginning is none { span.nearest_to(reading_line()) } else { span.top }
  control = document.query_selector_all("article :is(button, input, select):focus")
    .first_where(element => shown.has(span_of(element).at(0.5)))

  Bookmark { chapter, part, depth: span.fraction_at(y), level: shown.fraction_at(y), control }
}

// The last chapter keeps the stage while the closing is read.
fn part_nearest(chapter: Chapter, y: F64) -> Element {
  closing = if chapter == :workshop { ", .closing > *" } else { "" }
  document.query_selector_all("#chapter-{chapter.name} > :not(.shortcut){closing}")
      .min_by(part => (span_of(part).nearest_to(y) - y).abs())
    else panic("Every chapter has some text.")
}

pub fn Bookmark.restore(self) {
  // Near the closing, the stage scrolls away too, and so moves the reading line half as far. There
  // each try only halves the distance that's left.
  for _ in 0..10 { window.scroll_by(top: @distance(), behavior: :instant) }
}

// How far to scroll to put the place back at its level, and to show the control too if both fit.
fn Bookmark.distance(self) -> F64 {
  (shown, part, passage) = (in_view(), span_of(@part), span_of(passage_of(@chapter)))
  y = part.at(@depth)
  var scroll = y - shown.at(@level)
  if @control is some(control) {
    around = Span { top: part.nearest_to(y - context), bottom: part.nearest_to(y + context) }
    scroll = shown.scroll_showing(around, shown.scroll_showing(span_of(control), scroll))
  }

  // The reading line stays in the chapter, so that the next scroll goes on from there.
  scroll = max(scroll, passage.top - reading_line() + 1.0)
  if @chapter == :workshop { scroll } else { min(scroll, passage.bottom - reading_line() - 1.0) }
}
