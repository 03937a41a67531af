import test_tabs { css, open_tab }

with test_tabs

test "the map and the directory show the same twelve pages and their links" {
  tab = open_tab("/")
  expect tab.count(css(".site")) == 12
  expect tab.count(css(".arrow")) == 22
  expect tab.count(css(".arrow.to-coupons")) == 5
  expect tab.texts(css(".links-in")) == ["1", "2", "1", "1", "5", "1", "1", "3", "1", "1", "3", "2"]
}

test "a guess can be made on the map, and changed in the directory or by keyboard" {
  tab = open_tab("/")
  tab.click("Coupon Hut on the map")
  expect tab.has_text(css(".guess"), "Your guess is the Coupon Hut.")
  tab.click(css(".directory button", showing: "Museum"))
  expect tab.has_text(css(".guess"), "Your guess is the Museum.")
  tab.press_in("Ferry on the map", "enter")
  expect tab.has_text(css(".guess"), "Your guess is the Ferry.")
}
