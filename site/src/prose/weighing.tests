import test_tabs { css }
import ../testing/readings { numbers, points, receipt }
import ../testing/steps { go_to, paused_at, toggle_score }

with test_tabs

test "one good link outweighs a dozen poor ones, until jumps are common" {
  tab = paused_at(:farm)
  tab.click("Skip ahead")

  // The farm gets half of the 150 jumps, and passes on 85% of those.
  expect numbers(tab, ".pan b") == [64, 98]
  expect tab.attribute(css(".pan:nth-child(1) .weight"), "style") == "width: 51.2%;"
  expect tab.attribute(css(".pan:nth-child(2) .weight"), "style") == "width: 78.4%;"
  expect tab.is_visible("Once settled, the one link wins.")
  expect receipt(tab)[0] == "Link Farm all 12 links 64"

  tab.type(css("#chapter-farm input"), "50")
  expect numbers(tab, ".pan b") == [125, 38]
  expect tab.is_visible("Once settled, the dozen win.")
}

test "the farm is drawn and counted, but isn't ranked, and goes with its chapter" {
  tab = paused_at(:farm)
  tab.click("Skip ahead")
  expect tab.count(css(".site-farm rect")) == 12
  expect tab.count(css(".from-farm .line")) == 12
  expect points(tab).sum() == 1000 and numbers(tab, ".site tspan").sum() == 1000
  expect tab.texts(css(".score-farm")) == ["Link Farm 75"]
  toggle_score(tab, :farm)
  expect receipt(tab) == ["Random jumps 75"]

  go_to(tab, :jump)
  expect tab.count(css(".site-farm, .score-farm")) == 0
  expect points(tab).sum() == 1000
}
