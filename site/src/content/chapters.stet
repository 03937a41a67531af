// The essay's chapters, and the experiment that each one opens with.
import ../rules/experiment { Experiment }
import ../rules/saltby
import ../rules/web { Site }

pub table Chapter | title: Str                 | has_crowd: Bool {
  guess           | "Which page matters most?" | false
  walk            | "Follow one reader"        | false
  crowd           | "Release the crowd"        | true
  receipts        | "Open a score"             | true
  dead_end        | "A dead end"               | true
  circle          | "A closed circle"          | true
  jump            | "The random jump"          | true
  farm            | "One against a dozen"      | true
  workshop        | "Rewire it yourself"       | true
}

pub fn Chapter.number(self) -> Int { Int(self) + 1 }

pub fn Chapter.opening(self) -> Experiment {
  match self {
    :guess | :walk | :crowd => Experiment(saltby.plain)
    :receipts => Experiment(saltby.plain).skipped_ahead()
    :dead_end => Experiment(saltby.with_dead_end)
    :circle => Experiment(saltby.with_circle)

    // The crowd begins in the traps, so that the reader sees it escape.
    :jump => Experiment(saltby.with_both_traps).skipped_ahead().rewired(saltby.rescued)
    :farm => Experiment(saltby.with_farm)
    :workshop => Experiment(saltby.with_jumps).skipped_ahead()
  }
}

// The page whose score is open as a chapter begins.
pub table subject(chapter: Chapter) -> Site? {
  :receipts or :farm => :coupons
  :dead_end          => :tides
  else               => none
}
