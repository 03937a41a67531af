// What the reader has done so far, and what's on the stage.
import ./chapters { Chapter }
import ./experiment { Experiment }
import ./saltby
import ./swarm { Swarm }
import ./web { Percent, Site, Web }

const first_stop = Site.cat
const trail_length = 5

pub var chapter = Chapter.guess
pub var run = Chapter.guess.opening()
pub var is_playing = true
pub var guess: Site? = none

// Once the reader has seen the answer, their guess stands.
pub var is_answer_out = false

// The page whose score is open.
pub var opened: Site? = none

pub var dots = Swarm(Random.below(1_000_000))

// How many times the dots have been sent somewhere.
pub var trips = 0

// The last few pages that the lone wanderer visited.
pub var trail: List<Site> = [first_stop]

pub live scores = @run.scores()
pub live marked = if @chapter.has_crowd { @opened } else { @guess }

// The first clicks are slow enough to follow, and a crowd with far to go is then hurried along.
pub live pace = match @run.clicks {
  some(clicks) if @run.status != :settled => Duration.from_ms(max(1500 - 110 * clicks, 650))
  else => 1500ms
}

task keep_clicking {
  run while @is_playing and @chapter != :guess
  restart on @trips

  await sleep(@pace)
  click()
}

pub fn enter(next: Chapter) {
  if next == @chapter { return }

  @chapter = next
  @opened = chapters.subject(next)
  show(next.opening())
}

// Picking a page makes a guess, until there are scores to open.
pub fn choose(site: Site) {
  if @chapter.has_crowd {
    @opened = if @opened == site { none } else { site }
  } else if not @is_answer_out {
    @guess = site
  }
}

pub fn shown_at(site: Site) -> Int {
  if @chapter.has_crowd { @scores.of(site).points } else { 0 }
}

pub fn play_or_pause() { @is_playing = not @is_playing }

pub fn step() {
  @is_playing = false
  click()
}

pub fn skip_ahead() { show(@run.skipped_ahead()) }

pub fn start_over() { show(Experiment(@run.web)) }

pub fn jump_percent_in(place: Chapter) -> Percent {
  if place == @chapter { @run.web.jump_percent } else { saltby.usual_jump_percent }
}

// A chapter's controls can be in reach before it has scrolled onto the stage.
pub fn set_jump_percent(place: Chapter, jump_percent: Percent) {
  enter(place)
  rewire(Web { ..@run.web, jump_percent })
}

fn rewire(changed: Web) {
  @run = @run.rewired(changed)
  @dots.click(changed)
  take_note()
}

fn click() {
  @dots.click(@run.web)
  if @chapter.has_crowd {
    @run.click()
  } else {
    @trail.push(@dots.wanderers[0].to.site)
    if @trail.size > trail_length { @trail.remove(0) }
  }

  take_note()
}

fn show(take next: Experiment) {
  @run = next
  match @chapter {
    :guess => @dots.dismiss()
    :walk => {
      @dots.leave_one_at(first_stop)
      @trail = [first_stop]
    }
    else => @dots.gather(@scores)
  }

  take_note()
}

fn take_note() {
  @trips += 1
  if @run.status == :settled { @is_answer_out = true }
}
