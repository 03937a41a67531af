// What the reader has done so far, and what's on the stage.
import ./chapters { Chapter }
import ./experiment { Experiment }
import ./web { Site }

pub var chapter = Chapter.guess
pub var run = Chapter.guess.opening()
pub var is_playing = true
pub var guess: Site? = none

// Once the reader has seen the answer, their guess stands.
pub var is_answer_out = false

pub live scores = @run.scores()

// The first clicks are slow enough to follow, and a crowd with far to go is then hurried along.
pub live pace = match @run.clicks {
  some(clicks) if @run.status != :settled => Duration.from_ms(max(1500 - 110 * clicks, 650))
  else => 1500ms
}

var changes = 0

task keep_clicking {
  run while @is_playing and @chapter != :guess
  restart on @changes

  loop {
    await sleep(@pace)
    click()
  }
}

pub fn enter(next: Chapter) {
  if next == @chapter { return }

  @chapter = next
  show(next.opening())
}

pub fn choose(site: Site) {
  if not @is_answer_out and not @chapter.has_crowd { @guess = site }
}

pub fn play_or_pause() { @is_playing = not @is_playing }

pub fn step() {
  @is_playing = false
  click()
}

pub fn skip_ahead() { show(@run.skipped_ahead()) }

pub fn start_over() { show(Experiment(@run.web)) }

fn click() {
  @run.click()
  take_note()
}

fn show(take next: Experiment) {
  @run = next
  @changes += 1
  take_note()
}

fn take_note() {
  if @run.status == :settled { @is_answer_out = true }
}
