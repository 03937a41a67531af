import test_tabs { css }
import ../testing/readings { numbers }
import ../testing/steps { paused_at }

with test_tabs

test "the table has each experiment's final points, and withholds the circle's" {
  tab = paused_at(:workshop)
  rows = tab.texts(css("tbody tr"))
  expect rows[0] == "Gazette 3 245 0 withheld 102 230"
  expect rows[4] == "Tide Table 2 89 1000 withheld 40 82"
  for place in [3, 4, 6, 7] {
    expect numbers(tab, "tbody tr > :nth-child({place})").sum() == 1000
  }

  tab.click(css("th button", showing: "Links in"))
  expect tab.texts(css("tbody tr"))[11].starts_with("Coupon Hut 5 99")
}
