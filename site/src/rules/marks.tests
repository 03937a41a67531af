import ./any_web { AnyWeb }
import ./saltby
import ./web { Farm, Link, Web }

fn settled(on: Web) -> Experiment { Experiment(on).skipped_ahead() }

fn marks_for(from: Web, to: Web) -> Marks {
  before = settled(from)
  between(before, before.rewired(to).skipped_ahead()) else panic("Both webs settle.")
}

test "a tied rank counts as its number, both before and after" {
  // With only jumps, all twelve are “=1”. Saltby has the Band and the Ferry at “=7”.
  bare = Web { links: [], jump_percent: 15 }
  expect marks_for(saltby.plain, bare).rows.map(mark => mark.places)
    == [10, 8, 6, 11, 3, 6, 9, 0, 2, 5, 1, 4]
  expect marks_for(bare, saltby.plain).rows.map(mark => -mark.places)
    == [10, 8, 6, 11, 3, 6, 9, 0, 2, 5, 1, 4]
}

test "a new farm gains all its points and no places, and a removed one loses them all" {
  built = marks_for(saltby.with_jumps, saltby.with_farm)
  expect built.of(:farm) == Mark { site: :farm, points: 75, places: 0 } and built.farm_loss is none

  removed = marks_for(saltby.with_farm, saltby.with_jumps)
  expect removed.rows.size == 12 and removed.farm_loss == 75
}

test "a starved farm that's removed has a loss of 0" {
  trusting = Web { ..saltby.with_jumps, trusted: [:museum] }
  marks = marks_for(Web { ..trusting, farm: Farm { size: 50 } }, trusting)
  expect marks.farm_loss == 0 and marks.rows.all(mark => mark.points == 0 and mark.places == 0)
}

test "nothing is compared with shares that are still settling, or that oscillate" {
  unranked = each(Experiment(saltby.plain), settled(saltby.with_circle))
  expect between(settled(saltby.plain), unranked) is none
  expect between(unranked, settled(saltby.plain)) is none
}

test "taking the marks off a ranking gives the one that waiting would have shown" (
  first: AnyWeb,
  second: AnyWeb,
) {
  unfinished = Experiment(first.web())
  now = unfinished.rewired(second.web()).skipped_ahead()
  marks = between(unfinished.skipped_ahead(), now) else {
    expect unfinished.final_scores() is none or now.final_scores() is none
    return
  }

  var waited = copy unfinished
  while waited.status == :settling { waited.click() }

  for row in waited.scores().rows {
    if not now.web.sites().has(row.site) {
      expect marks.farm_loss == row.points
      continue
    }

    mark = marks.of(row.site)
    expect now.scores().of(row.site).points - mark.points == row.points
    expect now.rank(row.site).map(place => place + mark.places) == waited.rank(row.site)
  }

  expect marks.rows.sum(mark => mark.points) == (marks.farm_loss else 0)
}
