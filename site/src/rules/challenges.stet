// Four things to try in the workshop.
import ./experiment { Experiment }
import ./saltby
import ./web { Web }

pub table Challenge | goal: Str {
  favor             | "With 15% jumps, no farm, no trust and one new link, get the Cat Blog into the top four."
  coup              | "With 15% jumps, no farm, no trust and one cut, knock the Gazette out of first place."
  seesaw            | "Make the shares oscillate forever."
  spam              | "With 15% jumps, Saltby’s own links and no trust, put the Cat Blog first with a farm of at most seven pages."
}

pub fn Challenge.is_met_by(self, run: Experiment) -> Bool {
  // Neither a farm nor trust can win the first two, and only a small farm can win the last.
  claim if result and self is :favor | :coup { run.web.farm.size == 0 }
  claim if result and self != :seesaw { run.web.trusted.is_empty() and run.web.jump_percent == 15 }
  claim if result and self == :spam { 1 <= run.web.farm.size <= 7 and run.rank(:cat) == 1 }

  match self {
    :favor => is_one_change(run, is_added: true) and run.rank(:cat) is some(rank) and rank <= 4
    :coup => is_one_change(run, is_added: false) and run.rank(:gazette) is some(rank) and rank > 1
    :seesaw => run.status is :oscillating(_)
    :spam => is_small_farm_alone(run.web) and run.rank(:cat) == 1
  }
}

fn is_one_change(run: Experiment, is_added: Bool) -> Bool {
  [link] = saltby.changes(run.web) else return false
  run.web.links.has(link) == is_added and not run.web.has_farm() and has_usual_jumps(run.web)
}

fn is_small_farm_alone(on: Web) -> Bool {
  1 <= on.farm.size <= 7 and saltby.changes(on).is_empty() and has_usual_jumps(on)
}

fn has_usual_jumps(on: Web) -> Bool {
  on.jump_percent == saltby.usual_jump_percent and on.trusted.is_empty()
}
