// The list, the map, the receipt, the status line and the closing table all tell one story.
import test_tabs { BrowserTab, css }
import ./content/chapters
import ./rules/experiment { Experiment }
import ./rules/saltby
import ./rules/web { Farm, FarmSize, Link, Site, TownSite, Web }
import ./testing/readings { gains, numbers, points, receipt }
import ./testing/steps {
  go_to, jump_slider, links_back, paused_at, size_slider, toggle_link, toggle_trust, with_farm,
}

with test_tabs

const table_width = 7

// The closing table's column for the closed circle, and for the reader's own web.
const circle_column = 4
const own_column = 6

// Expects all that has to be true of any screen that's wide enough for the map and the list.
fn expect_agreement(tab: BrowserTab) {
  cells = table_cells(tab)
  has_farm = tab.value(size_slider) != "0"
  expect cells.size == table_width * if has_farm { 13 } else { 12 }
  for place in 2..table_width {
    figures = if place == own_column {
      column_of(cells, place)
    } else {
      column_of(cells, place)[..12]
    }

    is_withheld = figures.all(figure => figure == "withheld")
    expect is_withheld
      or figures.sum(figure => figure.to_int() else panic("It's partly withheld.")) == 1000
    if place != own_column { expect is_withheld == (place == circle_column) }
  }

  [headline, explanation] = tab.texts(css(".outcome > *")) else {
    expect tab.count(css(".points, .rank, .site tspan, .board-title, .marks, .remark")) == 0
    return
  }

  (names, figures) = (tab.texts(css(".score .name")), tab.texts(css(".score .points")))
  rows = paired(names, figures).sorted()
  expect points(tab).sum() == 1000 and numbers(tab, ".total strong") == [1000]
  expect tab.texts(css(".site")).sorted() == rows
  expect_receipt_agrees(tab)

  (is_settled, is_oscillating) = (headline == "Settled", headline == "The shares keep oscillating")
  expect tab.texts(css(".board-title")) == [board_title(headline)]
  expect tab.count(css(".rank")) == if is_settled { 12 } else { 0 }
  expect explanation.contains("This is the final ranking.") == is_settled
  expect names.size == 12 + tab.count(css(".site-farm"))
  if is_oscillating {
    expect names == Site.all[..names.size].map(site => "{site.title}")
  }

  is_in_workshop = tab.count(css("#chapter-workshop.current")) == 1
  if is_in_workshop and is_settled {
    expect gains(tab).sum() == farm_loss(tab)
  } else {
    expect tab.count(css(".marks, .remark")) == 0
  }

  if is_in_workshop {
    expect column_of(cells, own_column).has("withheld") == is_oscillating
    if is_settled { expect own_outcome(cells) == rows }
    expect names.size == cells.size / table_width and (names.last() == "Link Farm") == has_farm
    if has_farm and is_oscillating { expect tab.has_text(css(".worth"), "withheld") }
  }
}

fn farm_loss(tab: BrowserTab) -> Int {
  tab.texts(css(".farm-loss"))
    .sum(line => line.words().list().filter_map(word => word.to_int()).sum())
}

table board_title(headline: Str) -> Text {
  "Settled"                     => "Final ranking"
  "Still settling"              => "Shares so far"
  "The shares keep oscillating" => "Ranking withheld"
  else                          => panic("That isn't a known headline.")
}

fn expect_receipt_agrees(tab: BrowserTab) {
  (opened, parts) = (numbers(tab, ".open .points"), numbers(tab, ".part"))
  expect parts.sum() == opened.sum() and numbers(tab, ".sum strong") == opened

  // Only a link's line in the receipt mentions one, and only a link has an arrow.
  lines = receipt(tab)
  var by_link = List<Int>()
  for i, part in parts {
    if part > 0 and lines[i].contains(" link") { by_link.push(part) }
  }

  expect numbers(tab, ".arrow text").filter(flow => flow > 0).sorted() == by_link.sorted()
}

fn table_cells(tab: BrowserTab) -> List<Text> { tab.texts(css("tbody tr > *")) }

fn column_of(cells: [Text], place: Int) -> List<Text> {
  List.filled_by(cells.size / table_width, row => cells[row * table_width + place])
}

fn own_outcome(cells: [Text]) -> List<Text> {
  paired(column_of(cells, 0), column_of(cells, own_column)).sorted()
}

fn listed(tab: BrowserTab) -> List<Text> {
  paired(tab.texts(css(".score .name")), tab.texts(css(".score .points")))
}

fn paired(names: [Text], figures: [Text]) -> List<Text> {
  List.filled_by(names.size, i => "{names[i]} {figures[i]}")
}

type Step =
  | click
  | skip_ahead
  | start_over
  | toggle(Site, Site)
  | jumps(Int)
  | resize(FarmSize)
  | link_back
  | trust(TownSite)

test "through every change of verdict, the page shows what the rules work out" {
  set_time_limit(240s)
  steps: List<Step> = [
    :jumps(0), :click, :skip_ahead,
    // The Coupon Hut becomes a dead end, and then closes a circle with the Cat Blog.
    :toggle(:coupons, :gazette), :click, :toggle(:coupons, :cat), :click, :skip_ahead, :click,
    :start_over, :click, :jumps(1), :skip_ahead, :jumps(0), :toggle(:cat, :forum), :skip_ahead,
    // A dead end that the crowd has already left gets nothing, though an even spread would feed it.
    :toggle(:tides, :gazette), :start_over,
    // The Coupon Hut's farm closes another circle, and jumps to a trusted page then mend it.
    :resize(5), :toggle(:coupons, :cat), :link_back, :skip_ahead, :trust(:museum), :jumps(30),
    :skip_ahead, :resize(0), :skip_ahead,
    // Without jumps, spreading the crowd out gives another outcome, and so other marks.
    :jumps(0), :skip_ahead, :start_over, :skip_ahead,
  ]
  tab = paused_at(:workshop)
  var run = Experiment(saltby.with_jumps).skipped_ahead(), headlines = Set<Text>()
  var before_change = copy run
  for step in steps {
    if step is not :click | :skip_ahead | :start_over { before_change = run.skipped_ahead() }
    run = after(step, tab, run)
    expect_agreement(tab)
    expect tab.texts(css(".signs"))
        .map(signs => signs.replace(" ", ""))
        .filter(signs => signs != "")
      == differences(before_change, run)
    expect listed(tab) == run.scores().rows.map(row => "{row.site.title} {row.points}")
    expect tab.texts(css(".rank")) == run.scores().rows.filter_map(row => rank_of(run, row.site))
    expect own_outcome(table_cells(tab)) == promised(run)
    headlines.add(tab.texts(css(".outcome strong"))[0])
  }

  expect headlines.size == 3
}

// The marks that the list should have, from the top, worked out from the two lists' own figures.
fn differences(before: Experiment, now: Experiment) -> List<Text> {
  if before.status != :settled or now.status != :settled { return [] }

  marks = now.scores().rows.map(row => {
    had = before.scores().rows.first_where(other => other.site == row.site)?.points else 0
    climb = (before.rank(row.site) else 0) - (now.rank(row.site) else 0)
    signed(row.points - had, "+", "−") + signed(climb, "▲", "▼")
  })

  marks.filter(mark => mark != "")
}

fn signed(number: Int, up: Str, down: Str) -> Text {
  if number == 0 { "" } else { "{if number > 0 { up } else { down }}{number.abs()}" }
}

fn promised(run: Experiment) -> List<Text> {
  shares =
    run.final_scores() else return run.web.sites().map(site => "{site.title} withheld").sorted()
  shares.rows.map(row => "{row.site.title} {row.points}").sorted()
}

fn rank_of(run: Experiment, site: Site) -> Text? {
  rank = try run.rank(site)
  if run.is_tied(site) { "={rank}" } else { "{rank}" }
}

// Takes a step on the page and in the rules.
fn after(step: Step, tab: BrowserTab, take run: Experiment) -> Experiment {
  match step {
    :click => {
      tab.click("One click")
      run.click()
      run
    }
    :skip_ahead => {
      tab.click("Skip ahead")
      run.skipped_ahead()
    }
    :start_over => {
      tab.click("Spread the crowd out again")
      Experiment(run.web)
    }
    :toggle(from, to) => {
      toggle_link(tab, from, to)
      run.rewired(run.web.toggled(Link { from, to }))
    }
    :jumps(jump_percent) => {
      tab.type(css(jump_slider), "{jump_percent}")
      run.rewired(Web { ..run.web, jump_percent })
    }
    :resize(size) => {
      tab.type(size_slider, "{size}")
      run.rewired(Web { ..run.web, farm: Farm { ..run.web.farm, size } })
    }
    :link_back => {
      tab.click(links_back)
      run.rewired(Web { ..run.web, farm: Farm { ..run.web.farm, has_links_back: true } })
    }
    :trust(site) => {
      toggle_trust(tab, [site])
      run.rewired(run.web.trust_toggled(site))
    }
  }
}

test "nothing that's done in another chapter changes the reader's experiment" {
  set_time_limit(240s)

  // With two dead ends or a circle, and no jumps, the outcome depends on where the crowd was.
  (headline, last_step) = each(
    ("Still settling", Step.click),
    ("Settled", Step.skip_ahead),
    ("The shares keep oscillating", Step.toggle(:coupons, :cat)),
  )
  steps: List<Step> = [:jumps(0), :toggle(:coupons, :gazette), :toggle(:tides, :gazette), last_step]
  tab = paused_at(:workshop)
  var run = Experiment(saltby.with_jumps).skipped_ahead()
  for step in steps { run = after(step, tab, run) }

  expect tab.texts(css(".outcome strong")) == [headline]
  left = workshop_figures(tab)
  for chapter in chapters.Chapter.all.filter(chapter => chapter != :workshop) {
    go_to(tab, chapter)
    if chapter != :guess { tab.click("One click") }
    if chapter is :jump | :farm { tab.type(css(".current input"), "40") }
    expect own_outcome(table_cells(tab)) == promised(run)
    go_to(tab, :workshop)
    expect workshop_figures(tab) == left
  }
}

fn workshop_figures(tab: BrowserTab) -> List<Text> {
  tab.texts(css(".outcome, .summary, .clicks, figcaption, .current label"))
}

test "every chapter agrees with itself as it opens, and as its crowd moves" {
  set_time_limit(120s)
  tab = paused_at(:walk)
  expect_agreement(tab)
  for chapter in chapters.Chapter.all.filter(chapter => chapter.has_crowd) {
    go_to(tab, chapter)
    expect_agreement(tab)
    tab.click("One click")
    expect_agreement(tab)
  }
}

test "whatever the reader does, the figures add up and agree, and only a settled web is ranked" {
  set_time_limit(240s)
  tab = paused_at(each(:circle, :workshop))
  always(
    () => {
      expect_agreement(tab)
      true
    },
    () => tab.run_random_steps(40),
  )
}

test "they add up and agree from a web with a farm and trust, too" {
  set_time_limit(240s)
  tab = with_farm(:coupons, 50, has_links_back: true)
  toggle_trust(tab, [:museum])
  always(
    () => {
      expect_agreement(tab)
      true
    },
    () => tab.run_random_steps(40),
  )
}
