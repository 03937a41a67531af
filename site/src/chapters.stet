// The essay's chapters, and the experiment that each one opens with.
import ./experiment { Experiment }
import ./saltby

pub table Chapter | title: Str                 | has_crowd: Bool {
  guess           | "Which page matters most?" | false
  walk            | "Follow one reader"        | false
  crowd           | "Release the crowd"        | true
}

pub fn Chapter.number(self) -> Int { Int(self) + 1 }

pub fn Chapter.opening(self) -> Experiment {
  match self {
    :guess | :walk | :crowd => Experiment(saltby.plain)
  }
}
