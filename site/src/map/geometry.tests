import random
import ../rules/web { town }

test "a field of any size holds its pages, and they don't touch" {
  size = each(1..=50)
  pages = List.filled_by(size, number => field_page(number, size))
  for i, page in pages {
    expect page.x.abs() + 4.5 < field_size.x / 2.0 and page.y.abs() + 6.0 < field_size.y / 2.0
    expect pages[..i].all(
      other => (other.x - page.x).abs() > 9.0 or (other.y - page.y).abs() > 12.0
    )
  }
}

test "the distance to any arrow or lane is that to its nearest point" {
  var rng = random.new(1)
  for from in town {
    links = town.filter(to => to != from).map(to => bowed(center(from), center(to)))
    for whole in links + [lane_to(from), lane_from(from)] {
      curve = whole.trimmed(crowd_radius(rng.below(500)), crowd_radius(rng.below(500)))
      spots = List.filled_by(20_001, i => curve.at(F64(i) / 20_000.0))
      for _ in 0..5 {
        point = curve.at(rng.float()).plus(polar(40.0 * rng.float(), tau * rng.float()))
        least = spots.map(spot => spot.minus(point).length()).min() else 0.0
        expect (curve.distance_to(point) - least).abs() < 0.05
      }
    }
  }
}

test "no crowd is large enough to reach the field" {
  for site in town {
    gap = center(site).minus(center(:farm))
    expect max(gap.x.abs() - field_size.x / 2.0, gap.y.abs() - field_size.y / 2.0)
      > crowd_radius(1000) + 3.0
  }
}

test "the lanes to any owner stay on the map, miss the other pages, and outlast its crowd" {
  for owner in town {
    for road in [lane_to(owner), lane_from(owner)] {
      expect road.end.minus(road.start).length() > crowd_radius(1000) + 60.0
      for at in List.filled_by(101, i => road.at(F64(i) / 100.0)) {
        expect 0.0 < at.x < width and 0.0 < at.y < height
        expect town.all(
          site => site == owner or at.minus(center(site)).length() > crowd_radius(200)
        )
      }
    }
  }
}
