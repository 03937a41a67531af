part of marks

// The points in all of a site's rows.
spec fn credited(site: Site, shares: Scores) -> Int {
  opaque

  shares.rows.sum(row => if row.site == site { row.points } else { 0 })
}

spec fn credited_to(sites: [Site], shares: Scores) -> Int {
  sites.sum(site => credited(site, shares))
}

proof fn each_point_is_counted_once(shares: Scores) {
  claim credited_to(Site.all, shares) == 1000
  claim credited_to(town, shares) == 1000 - credited(:farm, shares)

  sum_by_rows_or_columns(
    Site.all,
    shares.rows,
    (site, row) => if row.site == site { row.points } else { 0 },
    site => credited(site, shares),
    row => row.points,
  )
}

proof fn no_row_no_points(shares: Scores, on: Web) {
  require shares.cover(on)
  claim on.includes(:farm) or credited(:farm, shares) == 0

  prove shares.rows.map(row => row.site).has(:farm) == on.includes(:farm)
}

proof fn each_row_is_its_sites_only_one(shares: Scores, on: Web) {
  require shares.cover(on)
  claim every row in shares.rows { credited(row.site, shares) == row.points }

  prove every at, own in shares.rows { credited(own.site, shares) == own.points } by {
    sum_differs_at(
      shares.rows,
      at,
      row => if row.site == own.site { row.points } else { 0 },
      row => 0,
    )
  }
}
