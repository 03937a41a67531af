// Where a wanderer is drawn on its way from one seat to the next.
import ../state/swarm { Seat, Wanderer }
import ./geometry { Curve, FarmLayout, Point, bowed, center, crowd_radius, polar }

// Seats that are this far apart pack evenly, as a sunflower's seeds do.
const golden_angle = 2.39996323

// Steps of these fractions of its sides fill a square as evenly, and the field is six squares.
const even_steps = Point { x: 0.754877666, y: 0.569840291 }
const squares = 6

// Each wanderer is in the air for this much of the time between clicks.
const airborne = 0.5

// How much of its trip a wanderer has made, when `elapsed` of the time between clicks has passed.
pub fn progress(wanderer: Wanderer, elapsed: F64) -> F64 {
  if wanderer.from == wanderer.to { return 1.0 }

  ((elapsed - wanderer.dawdle * (1.0 - airborne)) / airborne).clamp(0.0, 1.0)
}

pub fn position(wanderer: Wanderer, elapsed: F64, layout: FarmLayout) -> Point {
  t = progress(wanderer, elapsed)
  road = road_of(wanderer, layout)

  // The seats' pull fades toward the middle of the trip, which funnels the dots onto the link.
  leaving = spot(wanderer.from, layout).minus(road.start).times((1.0 - t) * (1.0 - t) * (1.0 - t))
  arriving = spot(wanderer.to, layout).minus(road.end).times(t * t * t)
  road.at(t).plus(leaving).plus(arriving)
}

fn road_of(wanderer: Wanderer, layout: FarmLayout) -> Curve {
  if layout is :field(owner) and wanderer.way == :link {
    if wanderer.from.site == :farm { return geometry.lane_to(owner) }
    if wanderer.to.site == :farm { return geometry.lane_from(owner) }
  }

  bowed(page_of(wanderer.from, layout), page_of(wanderer.to, layout))
}

fn spot(seat: Seat, layout: FarmLayout) -> Point {
  page_of(seat, layout).plus(offset(seat, layout))
}

fn page_of(seat: Seat, layout: FarmLayout) -> Point {
  if seat.site == :farm and layout == :fan {
    geometry.fan_page(seat.number % geometry.fan_pages)
  } else {
    center(seat.site)
  }
}

fn offset(seat: Seat, layout: FarmLayout) -> Point {
  if seat.site != :farm { return around_page(seat.number) }

  // The fan's pages are drawn at half the size.
  if layout == :fan {
    return around_page(seat.number / geometry.fan_pages).times(0.5)
  }

  steps = even_steps.times(F64(seat.number / squares + 1))
  across = (F64(seat.number % squares) + steps.x - steps.x.floor()) / F64(squares)
  Point {
    x: (across - 0.5) * (geometry.field_size.x - 6.0),
    y: (steps.y - steps.y.round()) * (geometry.field_size.y - 6.0),
  }
}

fn around_page(place: Int) -> Point { polar(crowd_radius(place), F64(place) * golden_angle) }
