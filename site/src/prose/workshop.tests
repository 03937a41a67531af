import test_tabs { BrowserTab, css }
import ../map/geometry { bowed, center, label_offset }
import ../rules/web { Site, town }
import ../testing/readings { numbers, points, points_and_marks, receipt }
import ../testing/steps {
  drawing, go_to, hold_wire, jump_slider, paused_at, pick_link, point_on_map, press_on_map, settle,
  toggle_link, toggle_trust,
}

with test_tabs

fn click_arrow(tab: BrowserTab, from: Site, to: Site) {
  press_on_map(tab, bowed(center(from), center(to)).at(0.5))
}

fn arrows(tab: BrowserTab) -> Int { tab.count(css(".arrow")) }

fn notice(tab: BrowserTab) -> Text { tab.texts(css(".notice"))[0] }

test "dragging adds a link once, and opens the score that it feeds" {
  tab = paused_at(:workshop)
  hold_wire(tab, :gazette, :cat)
  expect tab.count(css(".wire")) == 1
  tab.pointer_up()
  expect tab.count(css(".arrow.from-gazette.to-cat")) == 1

  // The Gazette had 229.6, of which 85% now goes three ways.
  expect receipt(tab)
    == ["Gazette 1 of its 3 links 65", "Random jumps 12", "Forum 1 of its 3 links 11"]
  expect tab.is_visible("Added Gazette → Cat Blog. The Cat Blog will settle at 91, instead of 23.")

  hold_wire(tab, :gazette, :cat)
  tab.pointer_up()
  expect arrows(tab) == 23
  expect tab.is_visible("The Gazette already links to the Cat Blog.")
}

test "a drag that's abandoned changes nothing" {
  tab = paused_at(:workshop)
  hold_wire(tab, :gazette, :cat)
  match each(0..3) {
    0 => tab.point_at(css(drawing), 240.0, 660.0)
    1 => point_on_map(tab, center(:gazette))
    else => tab.press("escape")
  }

  tab.pointer_up()
  expect arrows(tab) == 22 and tab.count(css(".wire")) == 0
  expect receipt(tab).is_empty()
}

test "a click on a page's name opens its score, even if the pointer slips" {
  tab = paused_at(:workshop)
  tab.point_at(css(drawing), 105.0, 597.0)
  tab.pointer_down()
  tab.point_at(css(drawing), 106.0, 597.0)
  tab.pointer_up()
  expect tab.texts(css(".open .name")) == ["Cat Blog"]
}

test "a press that barely moves is a click, on any page's circle or name" {
  set_time_limit(120s)
  is_on_name = each(false, true)
  tab = paused_at(:workshop)
  for site in town {
    name = label_offset(site, numbers(tab, ".site-{site.name} tspan")[0])
    at = if is_on_name { center(site).plus(name) } else { center(site) }
    tab.point_at(css(drawing), at.x, at.y - 3.0)
    tab.pointer_down()
    tab.point_at(css(drawing), at.x + 4.0, at.y - 7.0)
    tab.pointer_up()
    expect tab.texts(css(".open .name")) == [site.title] and arrows(tab) == 22
  }
}

test "a finger draws a link, unless it's interrupted" {
  tab = paused_at(:workshop)
  is_interrupted = each(false, true)
  tab.finger_down(css(drawing), center(:gazette).x, center(:gazette).y)
  tab.finger_move(css(drawing), center(:cat).x, center(:cat).y)
  if is_interrupted { tab.cancel_touch() } else { tab.finger_up() }
  expect arrows(tab) == (if is_interrupted { 22 } else { 23 })
  expect tab.count(css(".wire")) == 0
}

test "the map can't be rewired in the earlier chapters" {
  tab = paused_at(:receipts)
  hold_wire(tab, :gazette, :cat)
  tab.pointer_up()
  click_arrow(tab, :gazette, :lighthouse)
  expect arrows(tab) == 22 and tab.count(css(".severed")) == 0
}

test "clicking an arrow cuts it, and Undo brings it back" {
  tab = paused_at(:workshop)
  click_arrow(tab, :gazette, :lighthouse)
  expect tab.count(css(".arrow.to-lighthouse")) == 0
  expect tab.count(css(".receipt li")) == 1 and tab.count(css(".receipt li.jumps")) == 1
  expect points(tab).sum() == 1000
  expect tab.has_text(css(".notice"), "Cut Gazette → Lighthouse.")
  tab.click("Undo")
  tab.click("Skip ahead")
  expect numbers(tab, ".score-lighthouse .points") == [110]
  expect tab.is_disabled("Undo")
}

test "the picker adds and cuts, and refuses a link from a page to itself" {
  tab = paused_at(:workshop)
  pick_link(tab, :cat, :cat)
  expect tab.is_disabled("Pick two different pages")
  pick_link(tab, :cat, :museum)
  tab.click("Add this link")
  expect tab.count(css(".arrow.from-cat.to-museum")) == 1
  tab.click("Cut this link")
  expect arrows(tab) == 22 and tab.is_disabled("Restore Saltby")
}

test "the reader's web waits for them, and restoring it can be undone" {
  tab = paused_at(:workshop)
  tab.click("Add this link")
  tab.type(css(jump_slider), "40")
  go_to(tab, :crowd)
  expect arrows(tab) == 22
  go_to(tab, :workshop)
  expect arrows(tab) == 23 and tab.value(css(jump_slider)) == "40"
  tab.click("Restore Saltby")
  expect arrows(tab) == 22
  tab.click("Undo")
  expect arrows(tab) == 23
}

test "a challenge is ticked when the shares settle, and stays ticked" {
  tab = paused_at(:workshop)
  click_arrow(tab, :coupons, :gazette)
  expect tab.count(css(".solved")) == 0
  tab.click("Skip ahead")
  tab.click("Undo")
  expect tab.count(css(".solved")) == 1
  expect tab.has_text(css(".solved"), "knock the Gazette")
}

test "a circle of the reader's own is never ranked either" {
  tab = paused_at(:circle)
  go_to(tab, :workshop)
  expect tab.count(css(".solved")) == 0
  for (from, to) in [(Site.coupons, Site.gazette), (Site.coupons, Site.cat)] {
    toggle_link(tab, from, to)
  }

  tab.type(css(jump_slider), "0")
  tab.click("Skip ahead")
  expect tab.is_visible("The shares keep oscillating") and tab.count(css(".rank")) == 0
  expect tab.has_text(css(".solved"), "oscillate forever")
  expect tab.texts(css("tbody tr"))[0] == "Gazette 3 245 0 withheld 102 withheld"
}

test "a web that the reader made oscillate isn't ranked when they come back to it" {
  set_time_limit(120s)
  tab = paused_at(:workshop)
  tab.type(css(jump_slider), "0")

  // This cuts the Tavern and the Band off. An even spread would give them equal crowds.
  cuts: List<(Site, Site)> = [
    (:gazette, :tavern), (:ferry, :tavern), (:band, :tides), (:tavern, :ferry), (:tavern, :gazette),
  ]
  for (from, to) in cuts {
    pick_link(tab, from, to)
    tab.click("Cut this link")
  }

  expect tab.texts(css(".board-title")) == ["Ranking withheld"]
  go_to(tab, :farm)
  go_to(tab, :workshop)
  expect tab.texts(css(".board-title")) == ["Ranking withheld"]
}

test "a control that's used before its chapter has the stage takes the stage" {
  tab = paused_at(:farm)
  tab.scroll_by(css("#chapter-farm h2"), 0.0, 385.0)
  expect tab.texts(css(".current h2")) == ["One against a dozen"]
  tab.click("Add this link")
  expect arrows(tab) == 23 and tab.count(css(".site-farm")) == 0
}

test "README.md's example: a link from the Gazette lifts the Cat Blog to 91" {
  tab = paused_at(:workshop)
  toggle_link(tab, :gazette, :cat)
  expect notice(tab) == "Added Gazette → Cat Blog. The Cat Blog will settle at 91, instead of 23."
  settle(tab)
  expect points_and_marks(tab, :cat) == "91 +68 ▲8"
  expect receipt(tab)
    == ["Gazette 1 of its 3 links 69", "Random jumps 13", "Forum 1 of its 3 links 9"]
}

test "the notice speaks of the last change, or else invites one" {
  tab = paused_at(:workshop)
  toggle_link(tab, :museum, :ferry)
  expect notice(tab) == "Added Museum → Ferry. The Ferry will settle at 73, instead of 55."
  toggle_trust(tab, [:museum])
  expect notice(tab) == "Change a link, and see what it’s worth."
  tab.click("Restore Saltby")
  expect notice(tab) == "Saltby is as it was, with no farm and no trust."
  tab.click("Undo")
  tab.click("One click")
  expect notice(tab) == "Your last change is undone."
  settle(tab)
  expect notice(tab) == "Change a link, and see what it’s worth."
  expect points_and_marks(tab, :museum) == "182 +123 ▲5"
}
