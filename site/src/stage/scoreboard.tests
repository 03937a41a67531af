// The marks that show who gained by the last change, and who paid.
import test_tabs { BrowserTab, css, wait }
import ../rules/web { Site }
import ../testing/readings {
  farm_settings, gains, has_no_marks, marked_rows, marks_caption, numbers, points_and_marks,
}
import ../testing/steps {
  go_to, hold_wire, jump_slider, paused_at, settle, size_slider, toggle_link, toggle_trust,
  winning_farm, with_farm, with_link,
}

with test_tabs

const good_link_rows: List<Text> = [
  "Gazette 244 +14", "Coupon Hut 168 +45 ▲1", "Tavern 113 −36 ▼1", "Cat Blog 91 +68 ▲8",
  "Lighthouse 82 −28 ▼1", "Tide Table 66 −16 ▼1", "Museum 47 −12 ▼1", "Brass Band 45 −10 ▼1",
  "Ferry 45 −10 ▼1", "Bakery 42 −6 ▼1", "Forum 32 −6 ▼1", "Bait Shop 25 −3 ▼1",
]

test "there are no marks until a change has settled, and then every row has its own" {
  set_time_limit(120s)
  tab = paused_at(:workshop)
  expect tab.is_visible("Final ranking") and has_no_marks(tab)
  toggle_link(tab, :gazette, :cat)
  expect has_no_marks(tab)
  tab.click("Play")
  wait(20s)
  expect marked_rows(tab) == good_link_rows
  expect tab.texts(css(".remark")) == [marks_caption]
}

test "a screen reader hears the marks as words" {
  tab = with_link(:gazette, :cat)
  expect tab.name_of(css(".score-cat button")) == "4 Cat Blog 91 gained 68 points, up 8 places"
  expect tab.name_of(css(".score-tavern button")) == "3 Tavern 113 lost 36 points, down 1 place"
  expect tab.name_of(css(".score-gazette button")) == "1 Gazette 244 gained 14 points"
}

test "another chapter and spreading the crowd out aren't changes, and Undo is" {
  set_time_limit(120s)
  tab = with_link(:gazette, :cat)
  go_to(tab, :farm)
  tab.type(css(".current input"), "40")
  settle(tab)
  expect tab.is_visible("Final ranking") and has_no_marks(tab)
  go_to(tab, :workshop)
  expect marked_rows(tab) == good_link_rows
  tab.click("Spread the crowd out again")
  expect has_no_marks(tab)
  settle(tab)
  expect marked_rows(tab) == good_link_rows

  tab.click("Undo")
  settle(tab)
  expect marked_rows(tab) == [
    "Gazette 230 −14", "Tavern 149 +36 ▲1", "Coupon Hut 123 −45 ▼1", "Lighthouse 110 +28 ▲1",
    "Tide Table 82 +16 ▲1", "Museum 59 +12 ▲1", "Brass Band 55 +10 ▲1", "Ferry 55 +10 ▲1",
    "Bakery 48 +6 ▲1", "Forum 38 +6 ▲1", "Bait Shop 28 +3 ▲1", "Cat Blog 23 −68 ▼8",
  ]
}

test "the marks count a change to the jumps, which Undo passes over" {
  set_time_limit(120s)
  tab = with_farm(:tavern, 20)
  tab.type(css(jump_slider), "40")
  settle(tab)
  expect (points_and_marks(tab, :tavern), points_and_marks(tab, :farm)) == ("230 +17", "250 +156")
  tab.click("Undo")
  settle(tab)
  expect farm_settings(tab) == ("tavern", "0", false) and tab.value(css(jump_slider)) == "40"
  expect points_and_marks(tab, :tavern) == "119 −111 ▼2"
  expect tab.texts(css(".farm-loss")) == ["The Link Farm was removed, and lost 250 points."]
}

test "the other chapters' sliders change neither the reader's jumps nor their marks" {
  set_time_limit(120s)
  tab = with_link(:museum, :ferry)
  go_to(tab, :jump)
  tab.type(css(".current input"), "80")
  go_to(tab, :farm)
  tab.type(css(".current input"), "40")
  expect numbers(tab, ".pan b") == [120, 54]
  go_to(tab, :workshop)
  expect tab.value(css(jump_slider)) == "15" and points_and_marks(tab, :ferry) == "73 +18 ▲1"
}

test "a change is measured from a final result that the reader didn't wait for" {
  tab = paused_at(:workshop)
  toggle_link(tab, :gazette, :cat)
  toggle_link(tab, :tides, :gazette)
  tab.click("Skip ahead")
  expect [Site.gazette, Site.cat, Site.bakery, Site.band, Site.ferry].map(
    site => points_and_marks(tab, site)
  ) == ["206 −38", "87 −4", "49 +7 ▲2", "49 +4 ▼1", "49 +4 ▼1"]
}

test "drawing a link that's already there isn't a change" {
  tab = with_link(:gazette, :cat)
  hold_wire(tab, :gazette, :cat)
  tab.pointer_up()
  expect tab.is_visible("The Gazette already links to the Cat Blog.")
  expect marked_rows(tab) == good_link_rows
}

test "a change to or from a web that oscillates has no marks" {
  set_time_limit(120s)
  tab = paused_at(:workshop)
  toggle_link(tab, :coupons, :gazette)
  toggle_link(tab, :coupons, :cat)
  tab.type(css(jump_slider), "0")
  tab.click("Skip ahead")
  expect tab.is_visible("Ranking withheld") and has_no_marks(tab)
  tab.click("Restore Saltby")
  settle(tab)
  expect tab.is_visible("Final ranking") and tab.count(css(".marks")) == 0
  expect tab.texts(css(".remark"))
    == ["No marks: before the last change, the shares kept oscillating."]
}

test "links back and trust are changes, and the farm has points but no places" {
  set_time_limit(120s)
  tab = winning_farm()
  expect [Site.cat, Site.gazette, Site.farm].map(site => points_and_marks(tab, site))
    == ["227 +149 ▲4", "123 −90 ▼1", "253 +178"]
  toggle_trust(tab, [:lighthouse])
  settle(tab)
  expect [Site.lighthouse, Site.cat, Site.farm].map(site => points_and_marks(tab, site))
    == ["227 +168 ▲4", "35 −192 ▼8", "27 −226"]
  expect tab.texts(css(".remark")) == [marks_caption]
}

test "a line under the list gives the loss of a farm that's removed" {
  set_time_limit(120s)
  tab = winning_farm()
  tab.click("Restore Saltby")
  expect has_no_marks(tab)
  settle(tab)
  expect (points_and_marks(tab, :gazette), points_and_marks(tab, :cat))
    == ("230 +107 ▲1", "23 −204 ▼11")
  expect gains(tab).sum() == 253
  expect tab.texts(css(".scores + .farm-loss"))
    == ["The Link Farm was removed, and lost 253 points."]

  tab.click("Undo")
  settle(tab)
  expect points_and_marks(tab, :farm) == "253 +253" and tab.texts(css(".remark")) == [marks_caption]
}

test "names, scores and marks can all be read on a phone, and in the narrowest list" {
  set_time_limit(120s)
  (width, height) = each((320, 640), (568, 320), (1100, 700), (1440, 900))
  tab = winning_farm()
  toggle_trust(tab, [:lighthouse])
  settle(tab)
  tab.resize(width, height)
  tab.press_in("Next: Rewire it yourself", "enter")
  if width < 1100 { tab.tap("List") }

  expect points_and_marks(tab, :lighthouse) == "227 +168 ▲4"
  expect not tab.overflows_horizontally(css("html, .panel, .summary, .title, .points, .signs > *"))
  parts = tab.bounding_boxes(css(".summary :is(.title, .points, .signs, .track)"))
  expect parts.size == 13 * 4
  for i, part in parts { expect parts[..i].all(other => not other.overlaps(part)) }

  // No name is squeezed onto a second line.
  expect tab.bounding_boxes(css(".score .name")).all(name => name.height < 20.0)
}

test "a starved farm comes and goes with the ranking still up, and has no gain or loss" {
  tab = paused_at(:workshop)
  toggle_trust(tab, [:museum])
  settle(tab)
  tab.type(size_slider, "50")
  expect tab.count(css(".marks")) == 13 and tab.texts(css(".signs")).all(signs => signs == "")
  tab.type(size_slider, "0")
  expect tab.count(css(".marks")) == 12 and tab.texts(css(".signs")).all(signs => signs == "")
  expect tab.texts(css(".remark"))
    == [marks_caption, "The Link Farm was removed, and lost 0 points."]
}

test "without jumps, the marks follow a new outcome from the same “before”" {
  set_time_limit(120s)
  tab = paused_at(:workshop)
  tab.type(css(jump_slider), "0")
  toggle_link(tab, :tides, :gazette)
  settle(tab)
  expect points_and_marks(tab, :tides) == "1000 +911 ▲4"

  // The whole crowd is stuck at the Tide Table, so a second dead end gets nobody until it's spread.
  toggle_link(tab, :coupons, :gazette)
  settle(tab)
  expect (points_and_marks(tab, :tides), points_and_marks(tab, :coupons)) == ("1000", "0")
  tab.click("Spread the crowd out again")
  settle(tab)
  expect (points_and_marks(tab, :tides), points_and_marks(tab, :coupons))
    == ("275 −725 ▼1", "725 +725 ▲1")
}
