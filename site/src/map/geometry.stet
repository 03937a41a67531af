// Where things are on the map, in the units of its viewBox.
import math { tau }
import ../rules/saltby
import ../rules/web { FarmSize, Site, TownSite }

pub const width = 760.0
pub const height = 700.0
pub const badge_radius = 20.0

// How near a page's center a pointer has to be, however small its crowd.
pub const reach = 42.0

// The square of a crowd's radius grows by this for each wanderer, so its area shows its size.
const room_per_wanderer = 7.5

pub data Point { x: F64, y: F64 }

pub fn Point.plus(self, other: Point) -> Point { Point { x: @x + other.x, y: @y + other.y } }

pub fn Point.minus(self, other: Point) -> Point { Point { x: @x - other.x, y: @y - other.y } }

pub fn Point.times(self, factor: F64) -> Point { Point { x: @x * factor, y: @y * factor } }

pub fn Point.length(self) -> F64 { (@x * @x + @y * @y).sqrt() }

fn Point.sideways(self) -> Point { Point { x: @y, y: -@x } }

pub fn Point.written(self) -> Text { "{@x.to_fixed(1)} {@y.to_fixed(1)}" }

pub fn polar(radius: F64, angle: F64) -> Point {
  Point { x: radius * angle.cos(), y: radius * angle.sin() }
}

pub table center(site: Site) -> Point {
  :bait       => Point { x: 645.0, y: 590.0 }
  :bakery     => Point { x: 250.0, y: 305.0 }
  :band       => Point { x: 660.0, y: 112.0 }
  :cat        => Point { x: 105.0, y: 550.0 }
  :coupons    => Point { x: 350.0, y: 500.0 }
  :ferry      => Point { x: 555.0, y: 455.0 }
  :forum      => Point { x: 85.0, y: 380.0 }
  :gazette    => Point { x: 425.0, y: 315.0 }
  :lighthouse => Point { x: 265.0, y: 105.0 }
  :museum     => Point { x: 95.0, y: 185.0 }
  :tavern     => Point { x: 662.0, y: 295.0 }
  :tides      => Point { x: 465.0, y: 125.0 }
  :farm       => Point { x: 350.0, y: 645.0 }
}

// The Coupon Hut's dozen pages fan out below it. The reader's farm can be too large for that, and
// its owner may have no room around it, so it has a field at the foot of the map.
pub type FarmLayout = fan | field(owner: TownSite)

pub const fan_pages = saltby.with_farm.farm.size

pub fn fan_page(number: Int) -> Point {
  from_middle = F64(number) - F64(fan_pages - 1) / 2.0
  center(:coupons).plus(polar(center(:farm).y - center(:coupons).y, tau / 4.0 + 0.19 * from_middle))
}

pub const field_size = Point { x: 300.0, y: 50.0 }

const field_columns = 17

// Where a page is from the middle of the field. They're planted in up to three rows of one length.
pub fn field_page(number: Int, size: FarmSize) -> Point {
  require 0 <= number < size

  rows = size.ceil_div(field_columns)
  columns = size.ceil_div(rows)
  Point {
    x: 17.0 * (F64(number / rows) - F64(columns - 1) / 2.0),
    y: 15.0 * (F64(number % rows) - F64(rows - 1) / 2.0),
  }
}

// Where the road to an owner leaves the top of the field, and how it bends to miss the other pages.
table road_plan(owner: TownSite) -> (F64, F64) {
  :bait       => (440.0, 0.16)
  :bakery     => (480.0, -0.22)
  :band       => (450.0, 0.08)
  :cat        => (280.0, -0.18)
  :coupons    => (220.0, 0.26)
  :ferry      => (440.0, 0.24)
  :forum      => (290.0, -0.02)
  :gazette    => (220.0, 0.2)
  :lighthouse => (215.0, 0.28)
  :museum     => (230.0, 0.0)
  :tavern     => (425.0, 0.28)
  :tides      => (220.0, 0.14)
  :farm       => panic("The farm has a town page for its owner.")
}

// One arrow stands for all of the field's links, and one beside it for all the links back.
pub fn lane_to(owner: TownSite) -> Curve { lane(owner, 8.0) }

pub fn lane_from(owner: TownSite) -> Curve {
  there = lane(owner, -8.0)
  Curve { ..there, start: there.end, end: there.start }
}

fn lane(owner: TownSite, from_middle: F64) -> Curve {
  (gate, bend) = road_plan(owner)
  road =
    bowed(Point { x: gate, y: center(:farm).y - field_size.y / 2.0 }, center(owner), bend: bend)
  gap = road.end.minus(road.start)
  shift = gap.sideways().times(from_middle / gap.length())
  Curve {
    start: road.start.plus(shift),
    control: road.control.plus(shift),
    end: road.end.plus(shift),
  }
}

// A label is just outside its crowd, on a side that's clear of Saltby's arrows.
pub fn label_offset(site: Site, wanderers: Int) -> Point {
  below = crowd_radius(wanderers) + 24.0
  match site {
    :museum | :lighthouse | :tides | :band => Point { x: 0.0, y: 12.0 - below }
    :gazette => Point { x: 48.0, y: below }
    :tavern => Point { x: 32.0, y: below }
    :bakery | :ferry => Point { x: -26.0, y: below }
    :farm => Point { x: 0.0, y: 44.0 }
    else => Point { x: 0.0, y: below }
  }
}

pub fn crowd_radius(wanderers: Int) -> F64 {
  inner = badge_radius + 4.0
  (inner * inner + F64(wanderers) * room_per_wanderer).sqrt()
}

pub data Curve { start: Point, control: Point, end: Point }

// A link bows to one side, so that the link coming back doesn't lie on top of it.
pub fn bowed(start: Point, end: Point, bend: F64 = 0.1) -> Curve {
  gap = end.minus(start)
  Curve { start, control: start.plus(gap.times(0.5)).plus(gap.sideways().times(bend)), end }
}

pub fn Curve.trimmed(self, at_start: F64, at_end: F64) -> Curve {
  span = @end.minus(@start).length()
  (from, to) = (at_start / span, 1.0 - at_end / span)
  Curve { start: @at(from), control: @blend(from, to), end: @at(to) }
}

pub fn Curve.at(self, t: F64) -> Point { @blend(t, t) }

// The map's curves bend gently, so going along one brings you nearer to a point beside it, and then
// only further away. That lets each round drop a third of the curve.
pub fn Curve.distance_to(self, point: Point) -> F64 {
  var low = 0.0, high = 1.0
  for _ in 0..24 {
    third = (high - low) / 3.0
    if @at(low + third).minus(point).length() < @at(high - third).minus(point).length() {
      high -= third
    } else {
      low += third
    }
  }

  @at(low).minus(point).length()
}

// The control point of the part of the curve that runs from s to t.
fn Curve.blend(self, s: F64, t: F64) -> Point {
  (first, last) = ((1.0 - s) * (1.0 - t), s * t)
  @start.times(first).plus(@control.times(1.0 - first - last)).plus(@end.times(last))
}

pub fn Curve.path(self) -> Text {
  "M {@start.written()} Q {@control.written()} {@end.written()}"
}
