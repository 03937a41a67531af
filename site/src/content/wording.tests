import ../rules/saltby
import ../rules/web { Farm }

fn effect(on: Web, link: Link) -> Text {
  before = Experiment(on).skipped_ahead()
  effect_of(link, before, before.rewired(on.toggled(link)).skipped_ahead())
}

test "a swing too small to see is still reported" {
  expect explanation(:oscillating(Swing { site: :cat, low: 83, high: 83 }))
    == "There is no final ranking. The Cat Blog ends up swinging by less than a point forever."
}

test "a change is never given a final score, or compared with one, where there's none" {
  way_out = Link { from: :band, to: :tides }
  opened = saltby.with_circle.toggled(way_out)
  expect effect(opened, way_out) == "Cut Brass Band → Tide Table. The shares will keep oscillating."
  expect effect(saltby.with_both_traps, way_out)
    == "Added Brass Band → Tide Table. The Tide Table will settle at 1000."
}

test "a contribution gives its true count of links" {
  (size, details) = each(
    (12, ["12 of its 13 links", "1 of its 13 links", "all 12 links"]),
    (1, ["1 of its 2 links", "1 of its 2 links", "its only link"]),
  )
  on = Web { ..saltby.plain, farm: Farm { size, owner: :tides, has_links_back: true } }
  expect source_detail(:link(:tides), :farm, on) == details[0]
  expect source_detail(:link(:tides), :gazette, on) == details[1]
  expect source_detail(:link(:farm), :tides, on) == details[2]

  no_other_link = Web { ..on, links: saltby.with_dead_end.links }
  expect source_detail(:link(:tides), :farm, no_other_link) == details[2]
}

test "a worth that's withheld says which web would oscillate" {
  on = Web { ..saltby.with_circle, farm: Farm { size: 1, owner: :band } }
  expect farm_worth(Experiment(on))
    == "The farm’s worth is withheld, since the shares keep oscillating."

  // The Band and the Cat Blog balance the Tavern and the farm, until the farm joins the Band.
  pairs: List<(Site, Site)> = [(:band, :tavern), (:tavern, :band), (:cat, :tavern)]
  links = pairs.map(((from, to)) => Link { from, to })
  balanced = Web { links, farm: Farm { ..on.farm, has_links_back: true } }
  expect farm_worth(Experiment(balanced))
    == "The farm’s worth is withheld, since without it the shares would keep oscillating."
}

test "the reader's settings name every trusted page, and no farm that has no pages" {
  expect settings_of(Web { ..saltby.with_jumps, farm: Farm { owner: :cat, has_links_back: true } })
    == "“Your web” has 15% jumps, and trusts no page. It has no farm."
  expect settings_of(Web {
    ..saltby.plain,
    farm: Farm { size: 1 },
    trusted: [:tides, :cat, :ferry],
  })
    == "“Your web” has 0% jumps, and trusts the Cat Blog, the Ferry and the Tide Table. "
      + "The Coupon Hut has a farm of 1 page, without links back."
}

test "a mark's points and places are each told by themselves, in signs and in words" {
  (points, places, signs, words) = each(
    (68, 8, "+68▲8", "gained 68 points, up 8 places"),
    (-1, -1, "−1▼1", "lost 1 point, down 1 place"),
    (4, -1, "+4▼1", "gained 4 points, down 1 place"),
    (1, 0, "+1", "gained 1 point"),
    (0, 1, "▲1", "up 1 place"),
    (0, 0, "", ""),
  )
  expect gain_sign(points) + move_sign(places) == signs
  expect spoken(Mark { site: :cat, points, places }) == words
}
