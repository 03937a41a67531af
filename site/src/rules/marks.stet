// Who gained by a change to the web, and who paid.
import ./experiment { Experiment }
import ./scores { Scores }
import ./web { Site, Web, town }

part proofs/marks

// The points and the places that a row gained. A loss is negative.
pub data Mark { site: Site, points: Int, places: Int }

// `farm_loss` is none unless the farm was removed, and so has no row to mark.
pub type Marks { pub readonly rows: List<Mark>, pub readonly farm_loss: Int? }
  // The gains and losses total exactly 0, counting a removed farm's.
  claim @rows.sum(mark => mark.points) - (@farm_loss else 0) == 0

// There are only marks between two final rankings.
pub fn between(before: Experiment, now: Experiment) -> Marks? {
  claim (result is not none) == (before.status == :settled and now.status == :settled)
  claim if result is some(marks) {
    marks.rows.map(mark => mark.site) == now.web.sites()
      and every mark in marks.rows { mark.is_difference(before, now) }
  }

  claim if result is some(marks) {
    if before.web.includes(:farm) and not now.web.includes(:farm) {
      marks.farm_loss == before.scores().of(:farm).points
    } else {
      marks.farm_loss is none
    }
  }

  if before.status != :settled or now.status != :settled { return none }

  (earlier, later) = (before.scores(), now.scores())
  var rows = List<Mark>()
  for done, site in now.web.sites() {
    invariant rows.sum(mark => mark.points)
      == credited_to(now.web.sites()[..done], later) - credited_to(now.web.sites()[..done], earlier)

    points = points_at(site, later, now.web) - points_at(site, earlier, before.web)
    rows.push(Mark { site, points, places: places_gained(site, before, now) })
  }

  proof each_point_is_counted_once(earlier)
  proof each_point_is_counted_once(later)
  proof no_row_no_points(earlier, before.web)
  proof no_row_no_points(later, now.web)
  is_farm_removed = before.web.has_farm() and not now.web.has_farm()
  Marks {
    rows,
    farm_loss: if is_farm_removed { points_at(:farm, earlier, before.web) } else { none },
  }
}

// The farm has no places, and a new one gains all its points.
pub spec fn Mark.is_difference(self, before: Experiment, now: Experiment) -> Bool {
  had = if before.web.includes(@site) { before.scores().of(@site).points } else { 0 }
  has_moved_so = if @site == :farm {
    @places == 0
  } else {
    before.rank(@site) is some(was) and now.rank(@site) is some(place) and was - @places == place
  }

  had + @points == now.scores().of(@site).points and has_moved_so
}

// A farm that isn't there has none.
fn points_at(site: Site, shares: Scores, on: Web) -> Int {
  proved require shares.cover(on)
  claim result == if on.includes(site) { shares.of(site).points } else { 0 }
  claim result == credited(site, shares)

  proof each_row_is_its_sites_only_one(shares, on)
  proof no_row_no_points(shares, on)
  if site == :farm and not on.has_farm() { 0 } else { shares.of(site).points }
}

fn places_gained(site: Site, before: Experiment, now: Experiment) -> Int {
  claim if before.rank(site) is some(was) and now.rank(site) is some(place) {
    was - result == place
  } else {
    result == 0
  }

  (some(was), some(place)) = (before.rank(site), now.rank(site)) else return 0
  was - place
}

pub fn Marks.of(self, site: Site) -> Mark {
  claim result.site == site and @rows.has(result)

  @rows.first_where(mark => mark.site == site) else panic("That site isn't in this web.")
}
