// Three things to try in the workshop.
import ./experiment { Experiment }
import ./saltby

pub table Challenge | goal: Str {
  favor             | "With 15% jumps and one new link, get the Cat Blog into the top four."
  coup              | "With 15% jumps and one cut, knock the Gazette out of first place."
  seesaw            | "Make the shares oscillate forever."
}

pub fn Challenge.is_met_by(self, run: Experiment) -> Bool {
  match self {
    :favor => is_one_change(run, is_added: true) and run.rank(:cat) is some(rank) and rank <= 4
    :coup => is_one_change(run, is_added: false) and run.rank(:gazette) is some(rank) and rank > 1
    :seesaw => run.status is :oscillating(_)
  }
}

fn is_one_change(run: Experiment, is_added: Bool) -> Bool {
  [link] = saltby.changes(run.web) else return false
  run.web.links.has(link) == is_added and run.web.jump_percent == saltby.usual_jump_percent
}
