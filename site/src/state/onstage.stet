// The experiment that's on the stage, and the ways that it moves on.
import ../content/chapters { Chapter }
import ../rules/experiment { Experiment }
import ../rules/web { Percent, Site, Web }
import ./essay
import ./guessing
import ./wanderers
import ./workbench

// The experiment of any chapter but the workshop, which starts afresh on each visit.
var example = Chapter.guess.opening()

pub live run = if essay.chapter == :workshop { workbench.run } else { @example }
pub live scores = @run.scores()

pub fn shown_at(site: Site) -> Int {
  if essay.chapter.has_crowd { @scores.of(site).points } else { 0 }
}

internal fn begin_chapter() {
  leap_to(if essay.chapter == :workshop { workbench.run } else { essay.chapter.opening() })
}

pub fn skip_ahead() { leap_to(@run.skipped_ahead()) }

pub fn start_over() { leap_to(Experiment(@run.web)) }

internal fn click() {
  if not essay.chapter.has_crowd {
    wanderers.click_alone(@run.web)
    return
  }

  var next = copy @run
  next.click()
  set_run(next)
  wanderers.click(@run.web)
}

// A chapter's slider can be in reach before that chapter has scrolled onto the stage.
pub fn set_example_jumps(chapter: Chapter, jump_percent: Percent) {
  require chapter != :workshop

  essay.enter(chapter)
  set_run(@example.rewired(Web { ..@example.web, jump_percent }))
  wanderers.click(@example.web)
}

// No click leads to `next`, so the dots are seated afresh, and the last change is old news.
fn leap_to(take next: Experiment) {
  set_run(next)
  wanderers.reseat(essay.chapter, @scores)
  workbench.clear_notice()
}

// Any final ranking counts as the answer, and closes the guessing.
fn set_run(take next: Experiment) {
  if next.status == :settled { guessing.close() }
  if essay.chapter == :workshop { workbench.set_run(next) } else { @example = next }
}
