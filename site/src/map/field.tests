import ../rules/web { town }
import ./geometry { crowd_radius, height, width }

test "a field of any size holds its pages, and they don't touch" {
  size = each(1..=50)
  pages = List.filled_by(size, number => page_offset(number, size))
  for i, page in pages {
    expect page.x.abs() + 4.5 < extent.x / 2.0 and page.y.abs() + 6.0 < extent.y / 2.0
    expect pages[..i].all(
      other => (other.x - page.x).abs() > 9.0 or (other.y - page.y).abs() > 12.0
    )
  }
}

test "no crowd is large enough to reach the field" {
  for site in town {
    gap = center(site).minus(center(:farm))
    expect max(gap.x.abs() - extent.x / 2.0, gap.y.abs() - extent.y / 2.0)
      > crowd_radius(1000) + 3.0
  }
}

test "the lanes to any owner stay on the map, miss the other pages, and outlast its crowd" {
  for owner in town {
    for road in [road_to(owner), road_from(owner)] {
      expect road.end.minus(road.start).length() > crowd_radius(1000) + 60.0
      for at in List.filled_by(101, i => road.at(F64(i) / 100.0)) {
        expect 0.0 < at.x < width and 0.0 < at.y < height
        expect town.all(
          site => site == owner or at.minus(center(site)).length() > crowd_radius(200)
        )
      }
    }
  }
}
