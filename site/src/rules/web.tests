import ./saltby

// The chance of one choice, in parts of 12,000.
fn chance(web: Web, from: Site, to: Site, way: Way) -> Int {
  choices = web.choices(from)
  odds = choices.filter(choice => choice.to == to and choice.way == way).sum(choice => choice.odds)
  odds * 12_000 / choices.sum(choice => choice.odds)
}

test "without jumps, a wanderer picks evenly among the links" {
  expect saltby.plain.choices(:tavern).map(choice => choice.to) == [:band, :ferry, :gazette]
  expect chance(saltby.plain, :tavern, each(:band, :ferry, :gazette), :link) == 4_000
}

test "jumps take their percentage, and the links share the rest" {
  expect chance(saltby.with_jumps, :tavern, :band, :link) == 3_400
  expect chance(saltby.with_jumps, :tavern, each(:cat, :tavern), :jump) == 150
  expect chance(saltby.with_jumps, :tavern, :farm, :jump) == 0
}

test "a dead end holds its wanderers, unless they can jump" {
  expect chance(saltby.with_dead_end, :tides, :tides, :stay) == 12_000
  expect chance(saltby.rescued, :tides, each(:cat, :tides), :jump) == 1_000
}

test "the farm has half of all pages, so it gets half of all jumps" {
  expect chance(saltby.with_farm, :tavern, :farm, :jump) == 900
  expect chance(saltby.with_farm, :tavern, :cat, :jump) == 75
}

test "an owner with one other link and twelve links back splits its readers thirteen ways" {
  farmed = Web { ..saltby.plain, farm: Farm { size: 12, owner: :cat, has_links_back: true } }
  expect chance(farmed, :cat, :coupons, :link) == 12_000 / 13
  expect chance(farmed, :cat, :farm, :link) == 12_000 * 12 / 13
  expect chance(farmed, :farm, :cat, :link) == 12_000
}

test "links back are a way out of a dead end, but only while there's a farm" {
  (size, has_links_back) = (each(0, 1), each(false, true))
  farmed = Web { ..saltby.with_dead_end, farm: Farm { size, owner: :tides, has_links_back } }
  expect farmed.is_dead_end(:tides) == (size == 0 or not has_links_back)
}

test "jumps land evenly on the trusted pages and nowhere else, even from a dead end" {
  on = Web { ..saltby.rescued, farm: Farm { size: 50 }, trusted: [:lighthouse, :museum] }
  expect chance(on, each(:gazette, :farm), each(:lighthouse, :museum), :jump) == 900
  expect chance(on, :tides, :museum, :jump) == 6_000
  expect on.choices(:tides).map(choice => choice.to) == [:lighthouse, :museum]
}
