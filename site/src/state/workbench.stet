// The reader's own web, and all that hears of a change to it.
import ../content/chapters { Chapter }
import ../content/wording
import ../rules/challenges { Challenge }
import ../rules/changes { Change, ChangeLog, Slider }
import ../rules/experiment { Experiment }
import ../rules/marks
import ../rules/web { Link }
import ./essay
import ./wanderers

// This waits while other chapters have the stage. Its crowd is kept with its web, since the outcome
// can depend on both.
pub var run = Chapter.workshop.opening()

var log = ChangeLog()
pub var notice: Text = wording.invitation
pub var solved = Set<Challenge>()

pub live web = @run.web
pub live can_undo = @log.can_undo(@web)

// Only the workshop's final ranking is compared with what came before.
pub live compared_with = if essay.chapter == :workshop and @run.status == :settled {
  @log.before(@web)
} else {
  none
}

pub live row_marks = if @compared_with is some(before) { marks.between(before, @run) } else { none }

// Every change to the reader's web is made here.
pub fn make(change: Change) {
  // A control can be in reach before the workshop has scrolled onto the stage.
  essay.enter(:workshop)

  // Undo and the marks hear of it first, then the crowd and the challenges, and then the dots.
  before = copy @run
  changed = @log.apply(change, before)
  set_run(before.rewired(changed))
  wanderers.follow_change(before.web, changed)

  // Last, the reader is shown what it did.
  @notice = wording.notice_of(change, before, @run)
  if change is :toggle_link(link) { essay.open_score_on_map(link.to) }
  if not changed.has_farm() { essay.close_score(:farm) }
}

pub fn end_sweep(slider: Slider) { @log.end_sweep(slider, @web) }

pub fn add_link(link: Link) {
  if @web.links.has(link) {
    @notice = "The {link.from.title} already links to the {link.to.title}."
  } else {
    make(:toggle_link(link))
  }
}

internal fn clear_notice() { @notice = wording.invitation }

// A challenge is ticked as soon as the experiment meets it, whether by a change or by a click.
internal fn set_run(take next: Experiment) {
  @run = next
  for challenge in Challenge.all {
    if challenge.is_met_by(@run) { @solved.add(challenge) }
  }
}
