// Keeps the stage on the chapter that's being read.
import icons { Icon }
import page
import ./chapters { Chapter }
import ./essay

task follow_reader {
  loop {
    essay.enter(chapter_in_view())
    await Window.wait_for(["scroll", "resize"])
  }
}

// A chapter takes over when it's halfway up the part of the window that shows the essay.
fn chapter_in_view() -> Chapter {
  (_, height) = Window.size()
  covered = if page.rect(".stage") is some(stage) and stage.x < 1.0 { stage.height } else { 0.0 }
  line = (covered + F64(height)) / 2.0
  Chapter.all.last_where(
    chapter => page.rect("#chapter-{chapter.name}") is some(box) and box.y < line
  ) else :guess
}

fn go_to(chapter: Chapter) {
  Window.focus("chapter-{chapter.name}")
  scroll_to(chapter)
}

// Tab would only get there by scrolling through all the later chapters.
fn skip_to_stage(chapter: Chapter) {
  Window.focus("back-to-essay")
  scroll_to(chapter)
}

fn scroll_to(chapter: Chapter) {
  Window.scroll_to("chapter-{chapter.name}")
  essay.enter(chapter)
}

pub view Passage(chapter: Chapter, children: view()) {
  <section
    id="chapter-{chapter.name}"
    tabindex="-1"
    aria-label={chapter.title}
    class="passage"
    class.current={essay.chapter == chapter}
  >
    <button class="small shortcut" on.click={skip_to_stage(chapter)}>"Skip to the map"</button>
    if chapter != :guess {
      <p class="kicker">"{chapter.number()} of {Chapter.all.size}"</p>
      <h2>{chapter.title}</h2>
    }
    children()
    if Chapter.all.get(Int(chapter) + 1) is some(next) {
      <button class="link onward" on.click={go_to(next)}>
        "Next: {next.title}" <Icon name={icons.arrow_down}/>
      </button>
    }
  </section>
}

pub view BackToEssay() {
  <button id="back-to-essay" class="small shortcut" on.click={go_to(essay.chapter)}>
    "Back to the essay"
  </button>
}

pub view Contents() {
  <nav aria-label="Chapters">
    for chapter in Chapter.all {
      <button
        class="plain"
        aria-label="{chapter.number()}. {chapter.title}"
        aria-current={essay.chapter == chapter}
        data-tip={chapter.title}
        on.click={go_to(chapter)}
      >
        "{chapter.number()}"
      </button>
    }
  </nav>
}
