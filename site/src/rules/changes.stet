// What a change to the reader's web is, and what Undo and the marks remember of it.
import extra/undo
import ./experiment { Experiment }
import ./saltby
import ./web { Farm, FarmSize, Link, Percent, TownSite, Web }

// A slide is one move of a slider. A sweep is all of them until it's let go.
pub type Change =
  | toggle_link(Link)
  | set_farm(Farm)
  | toggle_trust(TownSite)
  | restore
  | undo
  | slide_size(FarmSize)
  | slide_jumps(Percent)

pub type Slider = size | jumps

// Each Experiment here is the reader's as it was then, skipped ahead to its verdict.
pub type ChangeLog {
  undo_steps: undo.History<Web>,
  before_change: Experiment?,
  // A sweep that's under way is kept apart, since it may yet end where it began.
  before_sweep: Experiment?,
  // While the farm's slider is held, the size that Undo would go back to. `before_sweep` can't say,
  // since a second finger can end that sweep by letting go of the other slider.
  size_for_undo: FarmSize?,
}

pub fn ChangeLog.new() -> ChangeLog {
  claim every now: Web { result.before(now) is none }
  claim result.before_sweep is none

  ChangeLog {
    undo_steps: undo.History<Web>.new(),
    before_change: none,
    before_sweep: none,
    size_for_undo: none,
  }
}

// What the marks are measured from, when the reader's web is `now`. It's none until the first
// change.
pub fn ChangeLog.before(self, now: Web) -> Experiment? {
  if @before_sweep is some(start) and start.web != now { start } else { @before_change }
}

pub fn ChangeLog.can_undo(self, now: Web) -> Bool {
  @undo_steps.can_undo() or (@size_for_undo is some(size) and size != now.farm.size)
}

// Notes a change that's about to be made to `run`, and returns the web that comes of it.
pub fn ChangeLog.apply(edit self, change: Change, run: Experiment) -> Web {
  spec is_slide = change is :slide_size(_) | :slide_jumps(_)
  claim (@before_sweep is not none) == is_slide
  claim if not is_slide {
    every now: Web { identical(@before(now), some(run.skipped_ahead())) }
  }

  // A sweep is measured from where it began, however far it goes.
  claim if is_slide and old @before_sweep is not none { @has_marks_of(old self) }
  claim if is_slide and old @before_sweep is none {
    every now: Web {
      identical(
        @before(now),
        if now == run.web { (old self).before(now) } else { some(run.skipped_ahead()) },
      )
    }
  }

  // Once the farm's slider has moved, no slide stops letting go of it from ending the sweep.
  claim if change is :slide_size(_) { @size_for_undo is not none }
  claim if change is :slide_jumps(_) { @size_for_undo == old @size_for_undo }

  if change is :slide_size(_) | :slide_jumps(_) {
    if @before_sweep is none { @before_sweep = run.skipped_ahead() }
  } else {
    @end_sweep(:size, run.web)
    (@before_change, @before_sweep) = (run.skipped_ahead(), none)
  }

  // Undo never touches the chance of a jump, and only has a step for the size when its sweep ends.
  on = run.web
  match change {
    :toggle_link(link) => @undoable(on, on.toggled(link))
    :set_farm(farm) => @undoable(on, Web { ..on, farm })
    :toggle_trust(site) => @undoable(on, on.trust_toggled(site))
    :restore => @undoable(on, Web { ..saltby.plain, jump_percent: on.jump_percent })
    :undo => {
      var earlier = copy on
      @undo_steps.undo(edit earlier)
      Web { ..earlier, jump_percent: on.jump_percent }
    }
    :slide_size(size) => {
      if @size_for_undo is none { @size_for_undo = on.farm.size }
      with_farm_size(on, size)
    }
    :slide_jumps(jump_percent) => Web { ..on, jump_percent }
  }
}

// `slider` has been let go, and has left the reader's web as `now`.
pub fn ChangeLog.end_sweep(edit self, slider: Slider, now: Web) {
  // Letting go changes no mark.
  claim if slider == :size and old @size_for_undo is none {
    identical(self, old self)
  } else {
    @before_sweep is none and every later: Web { identical(@before(later), (old self).before(now)) }
  }

  claim if slider == :jumps { @size_for_undo == old @size_for_undo }

  if slider == :size {
    // Another change may have ended its sweep already.
    size = @size_for_undo else return
    if size != now.farm.size { @undo_steps.record(with_farm_size(now, size)) }
    @size_for_undo = none
  }

  (@before_change, @before_sweep) = (@before(now), none)
}

spec fn ChangeLog.has_marks_of(self, other: ChangeLog) -> Bool {
  identical(@before_change, other.before_change) and identical(@before_sweep, other.before_sweep)
}

fn ChangeLog.undoable(edit self, before: Web, take after: Web) -> Web {
  claim @has_marks_of(old self)

  @undo_steps.record(before)
  after
}

fn with_farm_size(on: Web, size: FarmSize) -> Web { Web { ..on, farm: Farm { ..on.farm, size } } }
