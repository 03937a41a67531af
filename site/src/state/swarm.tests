import ../rules/any_web { AnyWeb }
import ../rules/experiment { Experiment }
import ../rules/saltby
import ../rules/web { Farm }

fn released(on: Web, clicks: Int) -> Swarm {
  var dots = Swarm(7)
  dots.gather(Experiment(on).scores())
  for _ in 0..clicks { dots.click(on) }

  dots
}

test "the dots end up near the scores, though they never see them" {
  on = each(saltby.plain, saltby.with_dead_end, saltby.rescued, saltby.with_farm, Web {
    ..saltby.rescued,
    farm: Farm { size: 30, owner: :cat, has_links_back: true },
    trusted: [:museum],
  })

  dots = released(on, 80)
  for score in Experiment(on).skipped_ahead().scores().rows {
    // That's four standard deviations at least.
    expect (dots.count_at(score.site) - score.points).pow(2) <= 16 * (score.points + 1)
  }
}

test "dots only follow links that exist, jump where they may, and never share a seat" (
  sample: AnyWeb,
) {
  on = sample.web()
  dots = released(on, 2)
  expect Set.of(dots.wanderers.map(wanderer => wanderer.to)).size == 1000
  for wanderer in dots.wanderers {
    if wanderer.way == :link { expect on.has_link(wanderer.from.site, wanderer.to.site) }
    if wanderer.way == :jump {
      expect on.jump_percent > 0 and (on.trusted.is_empty() or on.trusts(wanderer.to.site))
    }
  }
}

test "the dots on a farm stay when it changes, and move to its owner when it's removed" {
  // With no links and no jumps, the Cat Blog keeps all that it's given.
  before = Web { links: [], farm: Farm { size: 12, owner: :cat } }
  var dots = released(before, 0)
  (on_cat, on_farm) = (dots.count_at(:cat), dots.count_at(:farm))
  dots.carry_over(before, Web { ..before, farm: Farm { size: 1, owner: :ferry } })
  expect dots.count_at(:farm) == on_farm and on_farm == 500

  after = Web { links: [] }
  dots.carry_over(before, after)
  dots.click(after)
  expect dots.count_at(:cat) == on_cat + on_farm
  expect Set.of(dots.wanderers.map(wanderer => wanderer.to)).size == 1000
}
