import test_tabs { css, open_tab, wait }
import ./testing/readings { numbers, paint_at, points, receipt }
import ./testing/steps { go_to, paused_at, toggle_score }

with test_tabs

test "the map and the directory show the same twelve pages and their links" {
  tab = open_tab("/")
  expect tab.count(css(".site")) == 12
  expect tab.count(css(".arrow")) == 22
  expect tab.count(css(".arrow.to-coupons")) == 5
  expect tab.texts(css(".links-in")) == ["1", "2", "1", "1", "5", "1", "1", "3", "1", "1", "3", "2"]
}

test "a guess can be made on the map, and changed in the directory or by keyboard" {
  tab = open_tab("/")
  tab.click("Coupon Hut on the map")
  expect tab.has_text(css(".guess"), "Your guess is the Coupon Hut.")
  tab.click(css(".directory button", showing: "Museum"))
  expect tab.has_text(css(".guess"), "Your guess is the Museum.")
  tab.press_in("Ferry on the map", "enter")
  expect tab.has_text(css(".guess"), "Your guess is the Ferry.")
}

test "scrolling releases the crowd, and scrolling back takes the scores away" {
  tab = open_tab("/")
  tab.scroll_by(css("h1"), 0.0, 1600.0)
  expect points(tab) == [84, 84, 84, 84, 83, 83, 83, 83, 83, 83, 83, 83]
  tab.scroll_by(css("#chapter-crowd h2"), 0.0, -1600.0)
  expect points(tab).is_empty()
}

test "one click moves the shares on the list and the map alike, and a pause holds them" {
  tab = paused_at(:crowd)
  tab.click("One click")
  wait(10s)
  expect tab.is_visible("After 1 click")

  // The Coupon Hut gets all of three pages' 83.3, and a third of two more.
  expect numbers(tab, ".score-coupons .points") == [305]
  expect numbers(tab, ".site tspan") == points(tab)
  expect tab.count(css(".rank")) == 0
  tab.click("Spread the crowd out again")
  expect numbers(tab, ".score-coupons .points") == [83]
}

test "the crowd settles by itself into a ranking, and totals a thousand all the way" {
  tab = paused_at(:crowd)
  tab.click("Play")
  always(() => points(tab).sum() == 1000, () => wait(25s))
  expect tab.texts(css(".score")) == [
    "1 Gazette 245", "2 Tavern 170", "3 Lighthouse 122", "4 Coupon Hut 99", "5 Tide Table 89",
    "6 Museum 61", "=7 Brass Band 57", "=7 Ferry 56", "9 Bakery 41", "10 Forum 31",
    "11 Bait Shop 19", "12 Cat Blog 10",
  ]
  expect tab.texts(css(".total")) == ["Total 1000"]
  expect tab.texts(css(".outcome strong")) == ["Settled"]
}

test "the guess is judged once the shares settle, and can't be changed afterward" {
  (guess, verdict) = each(
    ("Coupon Hut", "Your guess, the Coupon Hut, came 4th with 99."),
    ("Ferry", "Your guess, the Ferry, tied for 7th with 56."),
    ("Gazette", "You guessed it."),
  )
  tab = open_tab("/")
  tab.click("{guess} on the map")
  go_to(tab, :crowd)
  expect tab.has_text(css(".answer"), "Who will win?")
  tab.click("Skip ahead")
  go_to(tab, :guess)
  tab.click("Tavern on the map")
  expect tab.texts(css(".answer")) == ["The Gazette wins, with 245 points. {verdict}"]
}

test "the lone wanderer follows links, and is painted where her trail ends" {
  tab = paused_at(:walk)
  tab.click("One click")
  tab.click("One click")
  wait(3s)

  // Those two pages have one link each, so she has no choice.
  expect tab.texts(css(".trail span")) == ["Cat Blog → Coupon Hut → Gazette"]
  expect paint_at(tab, 449.0, 315.0) == 255
  expect paint_at(tab, 129.0, 550.0) == 0
}

test "a score opens into its contributions, in the list and on the arrows" {
  tab = paused_at(:receipts)
  expect receipt(tab) == [
    "Bakery its only link 41", "Bait Shop its only link 19", "Ferry 1 of its 3 links 19",
    "Cat Blog its only link 10", "Forum 1 of its 3 links 10",
  ]
  expect tab.texts(css(".sum")) == ["Arrivals in all 99"]
  expect numbers(tab, ".arrow.from-bakery text") == [41]
  expect tab.texts(css("#chapter-receipts b")) == ["99 points", "122 points"]

  tab.click("Lighthouse on the map")
  expect receipt(tab) == ["Gazette 1 of its 2 links 122"]
  expect numbers(tab, ".arrow text") == [122]
  toggle_score(tab, :lighthouse)
  expect receipt(tab).is_empty()
}

test "the chart, the bars and the circles are drawn from the scores" {
  tab = paused_at(:crowd)
  tab.click("One click")

  // The Coupon Hut has gone from 83 to 305, which is the top, and the Cat Blog from 84 to 28.
  expect tab.attribute(css(".course-coupons"), "d") == "M 0,72.8 33,0.0 h 0"
  expect tab.attribute(css(".course-cat"), "d") == "M 0,72.5 33,90.8 h 0"
  expect tab.attribute(css(".score-coupons .bar"), "style") == "width: 100%;"
  expect (tab.attribute(css(".score-cat .bar"), "style") else "").starts_with("width: 9.18")

  // That's 3 more than the root of 24² + 305 × 7.5.
  expect (tab.attribute(css(".site-coupons .halo"), "r") else "").starts_with("56.5")
}
