import ./saltby
import ./web { Farm }

test "a click divides each page's crowd among its links" {
  crowd = placed([:gazette, :tavern], [2, 3]).after_click(saltby.plain)
  expect crowd.at(each(:lighthouse, :tavern, :band, :ferry, :gazette)) == 200 * grains_per_point
}

test "a dead end keeps its crowd" {
  crowd = placed([:tides], [1])
  expect crowd.after_click(saltby.with_dead_end).at(:tides) == all_grains
  expect crowd.is_steady(saltby.with_dead_end)
  expect not crowd.is_steady(saltby.rescued)
}

test "an even spread counts each of the farm's pages" {
  expect spread_evenly(saltby.with_farm).at(:farm) == all_grains / 2
  expect spread_evenly(saltby.plain).at(:farm) == 0
  expect spread_evenly(Web { ..saltby.plain, farm: Farm { size: 38 } }).at(:cat) == all_grains / 50
}
