// Fingerprints of the figures as they were before the reader could build a farm or trust a page.
import random
import ./experiment { Experiment }
import ./saltby
import ./web { Link, Percent, Site, Web, town }

// All that can be read off a run, and its crowd to the grain.
fn figures(run: Experiment) -> List<Int> {
  var found = Site.all.map(site => run.crowd.at(site))
  if run.status is :oscillating(swing) { found += [Int(swing.site), swing.low, swing.high] }
  if run.final_scores() is some(shares) { found += shares.rows.map(row => row.points) }
  for row in run.scores().rows {
    found += [Int(row.site), row.points, run.rank(row.site) else 0]
    found += row.contributions.map(part => part.points)
  }

  found
}

fn fingerprint(runs: [Experiment]) -> Int {
  var print = 0
  for number in runs.flat_map(run => figures(run)) { print = (print * 31 + number) % 1_000_000_007 }

  print
}

test "with no farm and no trust, every figure is as before" {
  var dice = random.new(11), run = Experiment(saltby.with_jumps), runs = List<Experiment>()
  percents: List<Percent> = [0, 0, 0, 1, 15, 60, 100]
  for _ in 0..200 {
    // Cutting as often as adding keeps the web sparse, so that it has dead ends and circles.
    (from, to) = (town[dice.below(12)], town[dice.below(12)])
    link = if from == to or (run.web.links.size > 12 and dice.below(3) > 0) {
      run.web.links[dice.below(run.web.links.size)]
    } else {
      Link { from, to }
    }

    run = run.rewired(Web { ..run.web.toggled(link), jump_percent: percents[dice.below(7)] })
    if dice.below(4) == 0 { run = run.skipped_ahead() }
    runs.push(run)
  }

  expect runs.any(seen => seen.status is :oscillating(_))
  expect fingerprint(runs) == 535_337_739
}

test "the figures of “One against a dozen” are as before, at every stop of its slider" {
  var run = Experiment(saltby.with_farm), runs = List<Experiment>()
  for jump_percent in 0..=50 {
    runs += [run, run.skipped_ahead()]
    run = run.rewired(Web { ..run.web, jump_percent })
  }

  expect fingerprint(runs + [run]) == 476_056_011
}
