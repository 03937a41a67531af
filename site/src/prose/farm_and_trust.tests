import test_tabs { BrowserTab, css }
import ../map/field
import ../rules/web { Site }
import ../testing/readings {
  farm_settings, has_no_marks, listed_sites, marked_rows, numbers, points, points_and_marks,
  receipt,
}
import ../testing/steps {
  go_to, hold_wire, jump_slider, links_back, paused_at, press_on_map, settle, size_slider, sweep,
  toggle_link, toggle_score, toggle_trust, winning_farm, with_farm,
}

with test_tabs

// A row's rank, name and points. Its marks are for scoreboard.tests.
fn row(tab: BrowserTab, site: Site) -> Text {
  tab.texts(css(".score-{site.name} :is(.rank, .title, .points)")).join(" ")
}

fn rows(tab: BrowserTab) -> List<Text> { listed_sites(tab).map(site => row(tab, site)) }

fn worth(tab: BrowserTab) -> Text { tab.texts(css(".worth"))[0] }

test "a farm of twelve for the Coupon Hut has the figures of “One against a dozen”" {
  tab = with_farm(:coupons, 12)
  settle(tab)
  own = rows(tab)
  expect [own[0], own[1], own[12]] == ["1 Gazette 230", "2 Coupon Hut 149", "Link Farm 75"]
  expect worth(tab)
    == "The farm is worth 26 points. The Coupon Hut settles at 149 with it, and 123 without."
  go_to(tab, :farm)
  settle(tab)
  expect rows(tab) == own
}

test "links back put the Cat Blog first, and the receipts and arrows count them" {
  tab = with_farm(:cat, 12)
  settle(tab)
  expect row(tab, :cat) == "5 Cat Blog 78"
    and worth(tab).starts_with("The farm is worth 55 points.")
  expect tab.count(css(".site-farm .disc")) == 12 and tab.count(css(".arrow.to-farm")) == 0

  tab.click(links_back)
  settle(tab)
  expect row(tab, :cat) == "1 Cat Blog 227"
    and worth(tab).starts_with("The farm is worth 204 points.")
  toggle_score(tab, :cat)
  expect receipt(tab)
    == ["Link Farm all 12 links 215", "Random jumps 6", "Forum 1 of its 3 links 6"]
  expect numbers(tab, ".arrow.from-farm.to-cat text") == [215]
  tab.click("Link Farm on the map")
  expect rows(tab)[12] == "Link Farm 253"
  expect receipt(tab) == ["Cat Blog 12 of its 13 links 178", "Random jumps 75"]
  expect numbers(tab, ".arrow.from-cat.to-farm text") == [178]
  expect tab.count(css(".course-farm.marked")) == 1
}

test "a farm that's removed leaves its wanderers with its owner, and Undo brings it back" {
  tab = winning_farm()
  toggle_score(tab, :farm)
  tab.press_in(size_slider, "home")
  expect points(tab).size == 12 and points(tab).sum() == 1000
  expect row(tab, :coupons) == "Coupon Hut 467" and worth(tab).starts_with("There’s no farm.")
  expect tab.count(css(".site-farm, .from-farm, .to-farm, .course-farm, .open")) == 0

  // The dots went to the owner too. Had they jumped instead, this tick would be at about 58%.
  tick = (tab.attribute(css(".score-coupons .tick"), "style") else "")
    .replace("left: ", "")
    .replace("%;", "")
  expect tick.to_float() is some(percent) and percent > 85.0
  toggle_score(tab, :cat)
  expect receipt(tab) == ["Random jumps 12", "Forum 1 of its 3 links 6"]

  settle(tab)
  expect (row(tab, :gazette), row(tab, :cat)) == ("1 Gazette 230", "12 Cat Blog 23")
  tab.click("Undo")
  expect farm_settings(tab) == ("cat", "12", true)
  settle(tab)
  expect row(tab, :cat) == "1 Cat Blog 227"
}

test "restoring Saltby sends the farm's wanderers to the owner that it had, and can be undone" {
  tab = winning_farm()
  tab.click("Restore Saltby")
  expect row(tab, :coupons) == "Coupon Hut 467"
  expect farm_settings(tab) == ("coupons", "0", false) and tab.is_disabled("Restore Saltby")
  tab.click("Undo")
  expect farm_settings(tab) == ("cat", "12", true)
}

test "Undo takes back one change at a time, and leaves the chance of a jump alone" {
  tab = winning_farm()
  toggle_link(tab, :gazette, :cat)
  tab.type(css(jump_slider), "40")
  tab.click("Undo")
  expect tab.count(css(".from-gazette.to-cat")) == 0 and farm_settings(tab) == ("cat", "12", true)
  for earlier in [("cat", "12", false), ("cat", "0", false), ("coupons", "0", false)] {
    tab.click("Undo")
    expect farm_settings(tab) == earlier
  }

  expect tab.is_disabled("Undo") and tab.value(css(jump_slider)) == "40"
}

test "the reader's farm is a field with lanes, and the other chapter's is still a fan" {
  set_time_limit(120s)
  tab = with_farm(:tavern, 20, has_links_back: true)
  settle(tab)
  expect worth(tab).starts_with("The farm is worth 202 points.")
  parts = [".field", ".site-farm .disc", ".lane", ".strand"]
  expect parts.map(part => tab.count(css(part))) == [1, 20, 2, 0]
  expect points_and_marks(tab, :tavern) == "351 +138"
  left = marked_rows(tab)

  go_to(tab, :farm)
  settle(tab)
  expect parts.map(part => tab.count(css(part))) == [0, 12, 0, 12]
  expect row(tab, :farm) == "Link Farm 75" and has_no_marks(tab)
  go_to(tab, :workshop)
  expect parts.map(part => tab.count(css(part))) == [1, 20, 2, 0] and marked_rows(tab) == left
}

test "the farm's links can't be drawn or cut on the map" {
  tab = winning_farm()
  for (from, to) in [(Site.farm, Site.gazette), (Site.gazette, Site.farm)] {
    hold_wire(tab, from, to)
    tab.pointer_up()
  }

  for lane in [field.road_to(:cat), field.road_from(:cat)] { press_on_map(tab, lane.at(0.5)) }

  expect tab.count(css(".arrow")) == 24 and tab.count(css(".cutter")) == 22
  expect row(tab, :cat) == "1 Cat Blog 227"
}

test "trust weakens a farm with links back, and starves one without" {
  tab = winning_farm()
  toggle_trust(tab, [:lighthouse, :museum])
  settle(tab)
  expect [Site.gazette, Site.cat, Site.farm].map(site => row(tab, site))
    == ["1 Gazette 171", "9 Cat Blog 50", "Link Farm 39"]
  expect worth(tab).starts_with("The farm is worth 33 points.")
  toggle_score(tab, :lighthouse)
  expect receipt(tab) == ["Random jumps 75", "Gazette 1 of its 2 links 73"]
  expect numbers(tab, ".score-lighthouse .points") == [148]

  tab.click(links_back)
  toggle_score(tab, :farm)
  for size in ["12", "50"] {
    tab.type(size_slider, size)
    settle(tab)
    expect numbers(tab, ":is(.score-gazette, .score-cat, .score-farm) .points") == [191, 17, 0]
    expect worth(tab).starts_with("The farm is worth 0 points.")
    expect tab.texts(css(".receipt > p:first-child"))
      == ["Nothing links here, and jumps land only on trusted pages."]
  }

  tab.type(css(jump_slider), "0")
  expect tab.texts(css(".receipt > p:first-child")) == ["Nothing links here, and nobody jumps."]
}

test "trusting the owner feeds its farm" {
  tab = winning_farm()
  toggle_trust(tab, [:cat])
  settle(tab)
  expect row(tab, :cat) == "1 Cat Blog trusted 454" and row(tab, :farm) == "Link Farm 356"
  expect tab.texts(css(".landing")) == ["Every jump lands on the Cat Blog."]
  toggle_score(tab, :cat)
  expect receipt(tab).has("Random jumps 150")
  toggle_score(tab, :farm)
  expect receipt(tab) == ["Cat Blog 12 of its 13 links 356"]
}

test "a dead end's readers jump to the trusted pages, and it lists no jumps itself" {
  tab = paused_at(:workshop)
  toggle_trust(tab, [:lighthouse, :museum])
  toggle_link(tab, :tides, :gazette)
  settle(tab)
  expect rows(tab)[..4]
    == ["1 Museum trusted 179", "2 Lighthouse trusted 165", "3 Gazette 133", "4 Coupon Hut 133"]
  toggle_score(tab, :tides)
  expect receipt(tab) == ["Lighthouse 1 of its 2 links 70", "Brass Band 1 of its 2 links 9"]
  expect numbers(tab, ".score-tides .points") == [79]
}

test "an owner and its farm can oscillate, and without jumps trust can't help" {
  tab = winning_farm()
  tab.type(css(jump_slider), "0")
  toggle_link(tab, :cat, :coupons)
  tab.click("Spread the crowd out again")
  for is_trusting in [false, true] {
    if is_trusting { toggle_trust(tab, [:gazette]) }
    tab.click("Skip ahead")
    before = numbers(tab, ":is(.score-cat, .score-farm) .points")
    tab.click("One click")
    expect before.sorted() == [267, 733]
    expect numbers(tab, ":is(.score-cat, .score-farm) .points") == before.reversed()
    expect tab.has_text(css(".outcome"), "The Cat Blog ends up swinging between 267 and 733")
    expect tab.count(css(".rank")) == 0 and worth(tab).starts_with("The farm’s worth is withheld")
    expect tab.texts(css("tbody tr > :last-child")).all(figure => figure == "withheld")
    expect tab.texts(css(".landing")) == ["At 0% jumps, trust has no effect, since nobody jumps."]
  }
}

test "trusted pages are marked in the reader's web alone, until Undo or Restore clears them" {
  tab = paused_at(:workshop)
  expect tab.count(css(".trust-mark, .title svg")) == 0
  toggle_trust(tab, [:lighthouse, :museum, :ferry, :ferry])
  expect tab.count(css(".trust-mark")) == 2 and tab.count(css(".title svg")) == 2
  expect tab.name_of(css(".site:has(.trust-mark).site-museum")) == "Museum on the map, trusted"
  go_to(tab, :jump)
  expect tab.count(css(".trust-mark, .title svg")) == 0
  go_to(tab, :workshop)
  tab.click("Undo")
  expect tab.is_checked("Trust the Ferry") and tab.count(css(".trust-mark")) == 3
  tab.click("Restore Saltby")
  expect tab.count(css(".trust-mark, .pages :checked")) == 0
  tab.click("Undo")
  expect tab.count(css(".pages :checked")) == 3
}

test "the farm and the trust can be set by keyboard" {
  tab = paused_at(:workshop)
  tab.focus("Farm’s owner")
  for key in ["up", "tab", "end", "tab", "space", "tab", "tab", "space"] { tab.press(key) }

  expect farm_settings(tab) == ("cat", "50", true) and tab.is_checked("Trust the Bakery")
  expect tab.count(css(".site-farm .disc")) == 50
    and tab.count(css(".site-bakery .trust-mark")) == 1
}

test "the farm and the trust can be set on a phone, and fit it" {
  set_time_limit(120s)
  (width, height) = each((320, 640), (568, 320))
  tab = paused_at(:workshop)
  tab.resize(width, height)
  tab.press_in("Next: Rewire it yourself", "enter")
  sweep(tab, size_slider, [0.0, 1.0], true)
  for control in [links_back, "Trust the Lighthouse"] {
    tab.focus(control)
    tab.tap(control)
  }

  expect farm_settings(tab) == ("coupons", "50", true) and tab.count(css(".trust-mark")) == 1
  expect not tab.overflows_horizontally(css("html, .story, .settings, .pages label"))
  expect tab.bounding_box(css(".site-farm")).overlaps(tab.bounding_box(css(".scene")))
}

test "a farm of six leaves the Cat Blog second, and one of seven solves the challenge" {
  tab = with_farm(:cat, 6, has_links_back: true)
  settle(tab)
  expect row(tab, :cat).starts_with("2 Cat Blog") and tab.count(css(".solved")) == 0
  tab.type(size_slider, "7")
  settle(tab)
  expect row(tab, :cat) == "1 Cat Blog 168" and tab.count(css(".solved")) == 1
  expect tab.has_text(css(".solved"), "a farm of at most seven pages")
}

test "a farm of eight solves nothing, even with the link that would solve the first challenge" {
  tab = with_farm(:cat, 8, has_links_back: true)
  settle(tab)
  expect row(tab, :cat).starts_with("1 Cat Blog")
  toggle_link(tab, :gazette, :cat)
  settle(tab)
  expect row(tab, :cat).starts_with("1 Cat Blog") and tab.count(css(".solved")) == 0
}

test "the closing table has the farm's row last, and says what's behind the reader's column" {
  tab = winning_farm()
  own = "tbody tr > :last-child"
  expect tab.texts(css("tbody tr"))[11..]
    == ["Cat Blog 1 10 0 withheld 25 227", "Link Farm no farm no farm no farm no farm no farm 253"]
  expect numbers(tab, own).sum() == 1000
  for _ in 0..2 {
    tab.click(css("th button", showing: "Your web"))
    expect numbers(tab, own)[12] == 253
  }

  expect numbers(tab, own)[0] == 227
  toggle_trust(tab, [:museum])
  tab.type(css(jump_slider), "20")
  expect tab.texts(css(".own-settings")) == [
    "“Your web” has 20% jumps, and trusts the Museum. The Cat Blog has a farm of 12 pages, with links back.",
  ]
  tab.type(size_slider, "0")
  expect numbers(tab, own).size == 12 and numbers(tab, own).sum() == 1000
}
