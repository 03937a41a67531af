// Which link a click on the map cuts, where arrows run close together.
import random
import test_tabs { BrowserTab, css }
import ../rules/saltby
import ../rules/web { Site, town }
import ../testing/readings { points_and_marks }
import ../testing/steps {
  paused_at, point_on_map, press_on_map, settle, toggle_link, with_farm, with_link,
}
import ./geometry { Point }

with test_tabs

// A point on a line as the page has drawn it, from 0 at its tail to 1 at its head.
fn along(path: [F64], t: F64) -> Point {
  (a, b, c) = ((1.0 - t) * (1.0 - t), 2.0 * t * (1.0 - t), t * t)
  Point { x: a * path[0] + b * path[2] + c * path[4], y: a * path[1] + b * path[3] + c * path[5] }
}

fn path_of(tab: BrowserTab, from: Site, to: Site) -> List<F64> {
  path = tab.attribute(css(".from-{from.name}.to-{to.name} .line"), "d") else ""
  path.words().list().filter_map(word => word.to_float())
}

test "of two arrows that run side by side, either can be cut" {
  set_time_limit(120s)
  is_touch = each(false, true)
  tab = with_link(:tides, :coupons)
  tab.resize(1440, 900)
  on_old_line = along(path_of(tab, :tides, :gazette), 0.5)
  press_on_map(tab, on_old_line, is_touch: is_touch)
  expect tab.texts(css(".notice"))
    == ["Cut Tide Table → Gazette. The Gazette will settle at 209, instead of 219."]
  settle(tab)
  expect points_and_marks(tab, :coupons).starts_with("185 +30")

  tab.click("Undo")
  settle(tab)
  beside = along(path_of(tab, :tides, :coupons), 0.15)
  expect beside.minus(on_old_line).length() < 15.0
  press_on_map(tab, beside, is_touch: is_touch)
  expect tab.has_text(css(".notice"), "Cut Tide Table → Coupon Hut.")
  settle(tab)
  expect points_and_marks(tab, :coupons).starts_with("123 ")
}

test "the arrow that a click would cut is the one that lights up, and is named" {
  tab = with_link(:tides, :coupons)
  tab.resize(1440, 900)
  for (to, t) in [(Site.gazette, 0.5), (Site.coupons, 0.15)] {
    at = along(path_of(tab, :tides, to), t)
    point_on_map(tab, at)
    expect is_lit(tab, (:tides, to)) and tab.count(css(".line.aimed-at")) == 1
    expect tab.name_of(css(".cutters")) == "Tide Table links to {to.title}"
  }
}

test "a click that's out of every arrow's reach cuts nothing" {
  tab = paused_at(:workshop)
  press_on_map(tab, along(path_of(tab, :cat, :coupons), 0.5).plus(Point { x: 0.0, y: 12.0 }))
  expect tab.is_disabled("Undo")
}

test "a long new arrow doesn't take the clicks on a short old one" {
  tab = with_link(:bait, :forum)
  tab.resize(1440, 900)
  press_on_map(tab, along(path_of(tab, :bait, :coupons), 0.25))
  expect tab.has_text(css(".notice"), "Cut Bait Shop → Coupon Hut.")
  settle(tab)
  expect points_and_marks(tab, :coupons).starts_with("116 −4")
    and points_and_marks(tab, :forum) == "60 +11 ▲4"
}

fn distance(path: [F64], point: Point) -> F64 {
  List.filled_by(2001, i => along(path, F64(i) / 2000.0).minus(point).length()).min() else 0.0
}

fn is_drawn(tab: BrowserTab, ends: (Site, Site)) -> Bool {
  tab.count(css(".from-{ends.0.name}.to-{ends.1.name}")) == 1
}

fn is_lit(tab: BrowserTab, ends: (Site, Site)) -> Bool {
  tab.count(css(".from-{ends.0.name}.to-{ends.1.name}:has(~ .cutters:hover) .aimed-at")) == 1
}

test "in any web, a click cuts the link whose line is nearest, unless that's the farm's" {
  set_time_limit(240s)
  (seed, is_touch, width, height) = each((1, false, 1440, 900), (2, true, 820, 1180))
  var rng = random.new(seed)
  owner = town[rng.below(town.size)]
  tab = with_farm(owner, 9, has_links_back: true)
  tab.resize(width, height)
  lanes: List<(Site, Site)> = [(:farm, owner), (owner, :farm)]
  var lines = lanes + saltby.plain.links.map(link => (link.from, link.to))
  while lines.size < 48 {
    ends = rng.sample(town, 2)
    if not lines.has((ends[0], ends[1])) {
      toggle_link(tab, ends[0], ends[1])
      lines.push((ends[0], ends[1]))
    }
  }

  for _ in 0..40 {
    paths = lines.map(((from, to)) => path_of(tab, from, to))
    aim = rng.below(if rng.chance(0.3) { lanes.size } else { lines.size })
    miss = Point { x: rng.float() - 0.5, y: rng.float() - 0.5 }.times(10.0)
    at = along(paths[aim], 0.15 + 0.7 * rng.float()).plus(miss)

    // A page or its name may lie over the arrow, and takes the click.
    point_on_map(tab, at)
    if tab.count(css(".site:hover")) > 0 { continue }

    // Lines are drawn to a tenth of a unit, so those that are about as near coincide.
    distances = paths.map(path => distance(path, at))
    least = distances.min() else 0.0
    nearest =
      List.filled_by(lines.size, i => i).filter(i => distances[i] < least + 0.2).map(i => lines[i])

    lit = nearest.filter(ends => is_lit(tab, ends))
    press_on_map(tab, at, is_touch: is_touch)
    if tab.count(css(".arrow")) == lines.size {
      expect nearest.any(ends => lanes.has(ends)) and tab.count(css(".line.aimed-at")) == 0
    } else {
      cut = nearest.filter(ends => not is_drawn(tab, ends))
      expect cut.size == 1 and not lanes.has(cut[0])
      if not is_touch { expect lit == cut }
      lines.retain(ends => ends != cut[0])
    }
  }

  expect lines.size < 35
}
