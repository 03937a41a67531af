import ./any_web { AnyWeb }
import ./crowd { negligible, spread_evenly }
import ./saltby
import ./web { Farm, Link, town }

fn ending(web: Web) -> Crowd { long_run(spread_evenly(web), web) }

fn settles(web: Web) -> Bool { ending(web).is_steady(web) }

test "Saltby settles on the shares that balance its links" {
  // Solving the balance equations gives the Gazette 12/49 of the crowd, and the Cat Blog 1/98.
  expect (ending(saltby.plain).at(:gazette) - all_grains * 12 / 49).abs() < 20
  expect (ending(saltby.plain).at(:cat) - all_grains / 98).abs() < 20
  expect settles(saltby.plain)
}

test "a dead end takes everything" { expect ending(saltby.with_dead_end).at(:tides) == all_grains }

test "a closed circle never settles, until there's the least chance of a jump" {
  expect not settles(saltby.with_circle)
  expect settles(Web { ..saltby.with_circle, jump_percent: 1 })
}

test "a ring of any length oscillates, unless the crowd is even all the way round" {
  size = each(2..=12)

  // The pages outside the ring all feed its first page.
  links =
    List.filled_by(12, i => Link { from: town[i], to: town[if i + 1 < size { i + 1 } else { 0 }] })
  expect settles(Web { links }) == (size == 12)
}

test "a web that takes millions of clicks to drain isn't mistaken for a steady or a cycling one" {
  // Each page links to the next and back to all the earlier ones, and the last is a dead end.
  var links = List<Link>()
  for from in 0..11 {
    for to in 0..=from + 1 {
      if to != from { links.push(Link { from: town[from], to: town[to] }) }
    }
  }

  // Links back to the largest farm hold the crowd up for a hundred times as long.
  farm = Farm { size: each(0, 50), owner: town[each(0..11)], has_links_back: true }
  expect ending(Web { links, farm }).at(town[11]) == all_grains
}

test "with jumps, every web settles just where clicking on and on would take it" (sample: AnyWeb) {
  tried = Web { ..sample.web(), jump_percent: max(sample.web().jump_percent, 30) }
  var clicked = spread_evenly(tried)
  for _ in 0..45 { clicked = clicked.after_click(tried) }

  expect ending(tried).is_within(negligible, clicked)
}

test "no web oscillates if it has jumps" (sample: AnyWeb) {
  expect settles(Web { ..sample.web(), jump_percent: max(sample.web().jump_percent, 1) })
}
