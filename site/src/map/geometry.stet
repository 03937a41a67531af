// Where things are on the map, in the units of its viewBox.
import ../rules/web { Site }

pub const width = 760.0
pub const height = 700.0
pub const badge_radius = 20.0

// How near a page's center a pointer has to be, however small its crowd.
pub const reach = 42.0

// The square of a crowd's radius grows by this for each wanderer, so its area shows its size.
const room_per_wanderer = 7.5

// Seats that are this far apart pack evenly, as a sunflower's seeds do.
const golden_angle = 2.39996323

pub data Point { x: F64, y: F64 }

pub fn Point.plus(self, other: Point) -> Point { Point { x: @x + other.x, y: @y + other.y } }

pub fn Point.minus(self, other: Point) -> Point { Point { x: @x - other.x, y: @y - other.y } }

pub fn Point.times(self, factor: F64) -> Point { Point { x: @x * factor, y: @y * factor } }

pub fn Point.length(self) -> F64 { (@x * @x + @y * @y).sqrt() }

pub fn Point.sideways(self) -> Point { Point { x: @y, y: -@x } }

pub fn Point.written(self) -> Text { "{@x.to_fixed(1)} {@y.to_fixed(1)}" }

pub fn polar(radius: F64, angle: F64) -> Point {
  Point { x: radius * angle.cos(), y: radius * angle.sin() }
}

pub table center(site: Site) -> Point {
  :bait       => Point { x: 645.0, y: 590.0 }
  :bakery     => Point { x: 250.0, y: 305.0 }
  :band       => Point { x: 660.0, y: 112.0 }
  :cat        => Point { x: 105.0, y: 550.0 }
  :coupons    => Point { x: 350.0, y: 500.0 }
  :ferry      => Point { x: 555.0, y: 455.0 }
  :forum      => Point { x: 85.0, y: 380.0 }
  :gazette    => Point { x: 425.0, y: 315.0 }
  :lighthouse => Point { x: 265.0, y: 105.0 }
  :museum     => Point { x: 95.0, y: 185.0 }
  :tavern     => Point { x: 662.0, y: 295.0 }
  :tides      => Point { x: 465.0, y: 125.0 }
  :farm       => Point { x: 350.0, y: 645.0 }
}

// A label is just outside its crowd, on a side that's clear of Saltby's arrows.
pub fn label_offset(site: Site, wanderers: Int) -> Point {
  below = crowd_radius(wanderers) + 24.0
  match site {
    :museum | :lighthouse | :tides | :band => Point { x: 0.0, y: 12.0 - below }
    :gazette => Point { x: 48.0, y: below }
    :tavern => Point { x: 32.0, y: below }
    :bakery | :ferry => Point { x: -26.0, y: below }
    :farm => Point { x: 0.0, y: 44.0 }
    else => Point { x: 0.0, y: below }
  }
}

pub fn crowd_radius(wanderers: Int) -> F64 {
  inner = badge_radius + 4.0
  (inner * inner + F64(wanderers) * room_per_wanderer).sqrt()
}

// Where a wanderer sits, from the middle of its page.
pub fn seat_offset(seat: Int) -> Point { polar(crowd_radius(seat), F64(seat) * golden_angle) }

pub data Curve { start: Point, control: Point, end: Point }

// A link bows to one side, so that the link coming back doesn't lie on top of it.
pub fn bowed(start: Point, end: Point, bend: F64 = 0.1) -> Curve {
  gap = end.minus(start)
  Curve { start, control: start.plus(gap.times(0.5)).plus(gap.sideways().times(bend)), end }
}

pub fn Curve.trimmed(self, at_start: F64, at_end: F64) -> Curve {
  span = @end.minus(@start).length()
  (from, to) = (at_start / span, 1.0 - at_end / span)
  Curve { start: @at(from), control: @blend(from, to), end: @at(to) }
}

pub fn Curve.at(self, t: F64) -> Point { @blend(t, t) }

// The map's curves bend gently, so going along one brings you nearer to a point beside it, and then
// only further away. That lets each round drop a third of the curve.
pub fn Curve.distance_to(self, point: Point) -> F64 {
  var low = 0.0, high = 1.0
  for _ in 0..24 {
    third = (high - low) / 3.0
    if @at(low + third).minus(point).length() < @at(high - third).minus(point).length() {
      high -= third
    } else {
      low += third
    }
  }

  @at(low).minus(point).length()
}

// The control point of the part of the curve that runs from s to t.
fn Curve.blend(self, s: F64, t: F64) -> Point {
  (first, last) = ((1.0 - s) * (1.0 - t), s * t)
  @start.times(first).plus(@control.times(1.0 - first - last)).plus(@end.times(last))
}

pub fn Curve.path(self) -> Text {
  "M {@start.written()} Q {@control.written()} {@end.written()}"
}
