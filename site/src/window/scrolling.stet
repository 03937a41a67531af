// Keeps the stage on the chapter that's being read.
import browser
import icons { Icon }
import page
import ../content/chapters { Chapter }
import ../state/essay
import ./bookmark { Bookmark }
import ./turns

var place: Bookmark? = none

// Only scrolling changes the chapter. A new size of window moves the text instead, and makes the
// browser scroll too, so the reader is then taken back to their place.
task follow_reader {
  await next_draw()
  var size = layout_size(), position: F64? = none
  loop {
    if layout_size() != size {
      if @place is some(place) { place.restore() }
    } else if position != window.scroll_y {
      essay.enter(chapter_in_view())
      @place = Bookmark(essay.chapter)
    }

    (size, position) = (layout_size(), window.scroll_y)
    await Window.wait_for(["scroll", "resize"])
  }
}

// Using a control moves the reader's attention without scrolling, and may change the chapter.
task follow_controls {
  restart on essay.chapter

  await next_draw()
  loop {
    @place = Bookmark(essay.chapter)
    await Window.wait_for(["focusin"])
  }
}

// Unlike the window's size, this stays the same while a phone's toolbar slides in or out.
fn layout_size() -> (F64, Int) {
  root = document.document_element
  (root.get_bounding_client_rect().width, root.client_height)
}

// A chapter takes over when it's halfway up the part of the window that shows the essay.
fn chapter_in_view() -> Chapter {
  line = bookmark.reading_line()
  Chapter.all.last_where(
    chapter => page.rect("#chapter-{chapter.name}") is some(box) and box.y < line
  ) else :guess
}

fn go_to(chapter: Chapter) {
  turns.lower_stage()
  Window.focus("chapter-{chapter.name}")
  scroll_to(chapter)
}

// Tab would only get there by scrolling through all the later chapters.
fn skip_to_stage(chapter: Chapter) {
  turns.raise_stage()
  Window.focus("back-to-essay")
  scroll_to(chapter)
}

fn scroll_to(chapter: Chapter) {
  Window.scroll_to("chapter-{chapter.name}")
  essay.enter(chapter)
}

pub view Passage(chapter: Chapter, children: view()) {
  <section
    id="chapter-{chapter.name}"
    tabindex="-1"
    aria-label={chapter.title}
    class="passage"
    class.current={essay.chapter == chapter}
  >
    <button class="small shortcut" on.click={skip_to_stage(chapter)}>"Skip to the map"</button>
    if chapter != :guess {
      <p class="kicker">"{chapter.number()} of {Chapter.all.size}"</p>
      <h2>{chapter.title}</h2>
    }
    children()
    if Chapter.all.get(Int(chapter) + 1) is some(next) {
      <button class="link onward" on.click={go_to(next)}>
        "Next: {next.title}" <Icon name={icons.arrow_down}/>
      </button>
    }
  </section>
}

pub view BackToEssay() {
  <button id="back-to-essay" class="small shortcut" on.click={go_to(essay.chapter)}>
    "Back to the essay"
  </button>
}

pub view Contents() {
  <nav aria-label="Chapters">
    for chapter in Chapter.all {
      <button
        class="plain"
        aria-label="{chapter.number()}. {chapter.title}"
        aria-current={essay.chapter == chapter}
        data-tip={chapter.title}
        on.click={go_to(chapter)}
      >
        "{chapter.number()}"
      </button>
    }
  </nav>
}
