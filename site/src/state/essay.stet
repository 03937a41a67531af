// What the reader has done so far, and what's on the stage.
import ../content/chapters { Chapter }
import ../content/wording
import ../map/geometry { FarmLayout }
import ../rules/challenges { Challenge }
import ../rules/changes { Change, ChangeLog, Slider }
import ../rules/experiment { Experiment }
import ../rules/marks
import ../rules/saltby
import ../rules/web { Link, Percent, Site, Web }
import ./swarm { Swarm }

const first_stop = Site.cat
const trail_length = 5

// A small screen shows one of these at a time.
pub table Pane | title: Str {
  map          | "Map"
  list         | "List"
}

pub var pane = Pane.map
pub var chapter = Chapter.guess
pub var is_playing = true
pub var guess: Site? = none

// Once the reader has seen the answer, their guess stands.
pub var is_answer_out = false

// The page whose score is open.
pub var open_score: Site? = none

pub var dots = Swarm(Random.below(1_000_000))

// How many times the dots have been sent somewhere.
pub var trips = 0

// The last few pages that the lone wanderer visited.
pub var trail: List<Site> = [first_stop]

// The experiment of any chapter but the workshop, which starts afresh on each visit.
var example = Chapter.guess.opening()

// The reader's own waits while other chapters have the stage. Its crowd is kept with its web, since
// the outcome can depend on both.
pub var own_run = Chapter.workshop.opening()
var log = ChangeLog()

pub var notice: Text = wording.invitation
pub var solved = Set<Challenge>()

pub live run = if @chapter == :workshop { @own_run } else { @example }
pub live own_web = @own_run.web

pub live can_undo = @log.can_undo(@own_web)

pub live scores = @run.scores()

// The page that stands out on the map.
pub live picked_out = if @chapter.has_crowd { @open_score } else { @guess }

// Only the workshop's final ranking is compared with what came before.
pub live compared_with = if @chapter == :workshop and @run.status == :settled {
  @log.before(@own_web)
} else {
  none
}

pub live row_marks = if @compared_with is some(before) { marks.between(before, @run) } else { none }

pub live farm_layout = if @chapter == :workshop and @own_web.has_farm() {
  FarmLayout.field(@own_web.farm.owner)
} else {
  FarmLayout.fan
}

// The first clicks are slow enough to follow, and a crowd with far to go is then hurried along.
pub live pace = match @run.clicks {
  _ if @chapter == :workshop and @run.status == :settling => 650ms
  some(clicks) if @run.status != :settled => Duration.from_ms(max(1500 - 110 * clicks, 650))
  else => 1500ms
}

task keep_clicking {
  run while @is_playing and @chapter != :guess
  restart on @trips

  await sleep(@pace)
  click()
}

pub fn enter(next: Chapter) {
  if next == @chapter { return }

  @chapter = next
  @pane = :map
  @open_score = chapters.subject(next)
  show(if next == :workshop { @own_run } else { next.opening() })
}

// Picking a page makes a guess, until there are scores to open.
pub fn choose(site: Site) {
  if @chapter.has_crowd {
    @open_score = if @open_score == site { none } else { site }
    if @open_score is not none { @pane = :list }
  } else if not @is_answer_out {
    @guess = site
  }
}

pub fn shown_at(site: Site) -> Int {
  if @chapter.has_crowd { @scores.of(site).points } else { 0 }
}

pub fn turn_to(next: Pane) { @pane = next }

pub fn play_or_pause() { @is_playing = not @is_playing }

pub fn step() {
  @is_playing = false
  click()
}

pub fn skip_ahead() { show(@run.skipped_ahead()) }

pub fn start_over() { show(Experiment(@run.web)) }

pub fn jump_percent_in(place: Chapter) -> Percent {
  if place == :workshop { return @own_web.jump_percent }
  if place == @chapter { @run.web.jump_percent } else { saltby.usual_jump_percent }
}

// A chapter's controls can be in reach before it has scrolled onto the stage.
pub fn set_jump_percent(place: Chapter, jump_percent: Percent) {
  if place == :workshop {
    change_web(:slide_jumps(jump_percent))
  } else {
    enter(place)
    rewire(Web { ..@run.web, jump_percent })
  }
}

pub fn add_link(link: Link) {
  if @own_web.links.has(link) {
    @notice = "The {link.from.title} already links to the {link.to.title}."
  } else {
    change_web(:toggle_link(link))
  }
}

// Every change to the reader's web comes through here.
pub fn change_web(change: Change) {
  enter(:workshop)
  before = copy @own_run
  rewire(@log.apply(change, before))
  @notice = wording.notice_of(change, before, @own_run)
  if change is :toggle_link(link) { (@open_score, @pane) = (link.to, :map) }
}

pub fn end_sweep(slider: Slider) { @log.end_sweep(slider, @own_web) }

fn rewire(changed: Web) {
  @dots.carry_over(@run.web, changed)
  put_on_stage(@run.rewired(changed))
  if @open_score == :farm and not changed.has_farm() { @open_score = none }
  @dots.click(changed)
  take_note()
}

fn click() {
  @dots.click(@run.web)
  if @chapter.has_crowd {
    var next = copy @run
    next.click()
    put_on_stage(next)
  } else {
    @trail.push(@dots.wanderers[0].to.site)
    if @trail.size > trail_length { @trail.remove(0) }
  }

  take_note()
}

fn show(take next: Experiment) {
  put_on_stage(next)
  @notice = wording.invitation
  match @chapter {
    :guess => @dots.dismiss()
    :walk => {
      @dots.leave_one_at(first_stop)
      @trail = [first_stop]
    }
    else => @dots.gather(@scores)
  }

  take_note()
}

fn put_on_stage(take next: Experiment) {
  if @chapter == :workshop { @own_run = next } else { @example = next }
}

fn take_note() {
  @trips += 1
  if @run.status == :settled { @is_answer_out = true }
  if @chapter != :workshop { return }

  for challenge in Challenge.all {
    if challenge.is_met_by(@run) { @solved.add(challenge) }
  }
}
