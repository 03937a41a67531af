import test_tabs { css, wait }
import ../rules/web { town }
import ../testing/readings { numbers, paint_at, points, receipt }
import ../testing/steps { go_to, paused_at, toggle_score }

with test_tabs

const slider = "#chapter-jump input"

test "a dead end swallows the crowd, and the shares total a thousand throughout" {
  tab = paused_at(:dead_end)
  expect tab.count(css(".arrow.from-tides")) == 0
  expect tab.count(css(".severed")) == 1
  expect tab.texts(css(".site.dead-end")) == ["Tide Table 83"]
  tab.click("Play")
  always(() => points(tab).sum() == 1000, () => wait(8s))
  tab.click("Skip ahead")
  expect points(tab) == [1000, 0, 0, 0, 0, 0, 0, 0, 0, 0, 0, 0]
  expect receipt(tab)[0] == "Stuck here no way out 1000"
  expect tab.texts(css(".score-gazette .rank, .score-cat .rank")) == ["=2", "=2"]
}

test "a closed circle is said to oscillate, and is never ranked" {
  tab = paused_at(:receipts)
  expect tab.count(css(".rank")) == 12
  go_to(tab, :circle)
  expect tab.count(css(".rank")) == 0
  tab.click("Skip ahead")
  expect points(tab) == [0, 0, 545, 0, 0, 0, 0, 0, 0, 0, 455, 0]
  tab.click("One click")
  expect points(tab) == [0, 0, 455, 0, 0, 0, 0, 0, 0, 0, 545, 0]
  expect tab.count(css(".rank")) == 0
  expect tab.texts(css(".board-title")) == ["Ranking withheld"]
  expect tab.texts(css(".outcome > *")) == [
    "The shares keep oscillating",
    "There is no final ranking. The Brass Band ends up swinging between 455 and 545 forever.",
  ]
}

test "jumps mend both traps, and every page's contributions add up to its score" {
  tab = paused_at(:jump)
  tab.click("Skip ahead")
  expect points(tab) == [274, 249, 102, 102, 59, 42, 40, 40, 32, 25, 20, 15]
  for site in town {
    toggle_score(tab, site)
    expect [numbers(tab, ".part").sum()] == numbers(tab, ".score-{site.name} .points")
  }

  expect receipt(tab) == ["Lighthouse 1 of its 2 links 25", "Random jumps 15"]
}

test "the slider's two ends do what the footnote says" {
  tab = paused_at(:jump)
  tab.type(css(slider), "100")
  expect tab.texts(css(".rank")) == List<Text>.filled(12, "=1")
  tab.type(css(slider), "0")
  expect tab.texts(css(".board-title")) == ["Ranking withheld"]
}

test "the dots and their ticks are where the crowd is" {
  tab = paused_at(:dead_end)
  tab.click("Skip ahead")
  wait(3s)
  expect tab.attribute(css(".score-tides .tick"), "style") == "left: 100%;"
  expect tab.attribute(css(".score-gazette .tick"), "style") == "left: 0%;"

  // These are the first seats at the Tide Table and at the Gazette.
  expect paint_at(tab, 489.0, 125.0) == 255
  expect paint_at(tab, 449.0, 315.0) == 0
}
