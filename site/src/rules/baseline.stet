// The "before" that the marks are measured from.
import ./experiment { Experiment }
import ./web { Web }

// Each is the reader's experiment as it was then, skipped ahead to its verdict. A sweep under way
// is kept apart, since it may yet end where it began.
pub type Baseline { before_change: Experiment?, before_sweep: Experiment? }

pub fn Baseline.new() -> Baseline {
  claim every now: Web { result.before(now) is none }
  claim result.before_sweep is none

  Baseline { before_change: none, before_sweep: none }
}

// `now` is the reader's web. This is none until the first change.
pub fn Baseline.before(self, now: Web) -> Experiment? {
  if @before_sweep is some(start) and start.web != now { start } else { @before_change }
}

// `run` is about to be changed in one go.
pub fn Baseline.note_change(edit self, run: Experiment) {
  claim every now: Web { identical(@before(now), some(run.skipped_ahead())) }
  claim @before_sweep is none

  @before_change = run.skipped_ahead()
  @before_sweep = none
}

// A slider is about to change `run`, and may go on moving.
pub fn Baseline.note_slide(edit self, run: Experiment) {
  // A sweep is measured from where it began, however far it goes.
  claim if old @before_sweep is not none { identical(self, old self) }
  claim if old @before_sweep is none {
    every now: Web {
      identical(
        @before(now),
        if now == run.web { (old self).before(now) } else { some(run.skipped_ahead()) },
      )
    }
  }

  claim @before_sweep is not none

  if @before_sweep is none { @before_sweep = run.skipped_ahead() }
}

pub fn Baseline.end_sweep(edit self, now: Web) {
  // Letting go changes no mark.
  claim every later: Web { identical(@before(later), (old self).before(now)) }
  claim @before_sweep is none

  @before_change = @before(now)
  @before_sweep = none
}
