// Where a wanderer is drawn on its way from one seat to the next.
import ./geometry { Point, bowed, center, crowd_radius, polar }
import ./swarm { Seat, Wanderer }

// Seats that are this far apart pack evenly, as a sunflower's seeds do.
const golden_angle = 2.39996323

// Each wanderer is in the air for this much of the time between clicks.
const airborne = 0.5

// How much of its trip a wanderer has made, when `elapsed` of the time between clicks has passed.
pub fn progress(wanderer: Wanderer, elapsed: F64) -> F64 {
  if wanderer.from == wanderer.to { return 1.0 }

  ((elapsed - wanderer.dawdle * (1.0 - airborne)) / airborne).clamp(0.0, 1.0)
}

pub fn position(wanderer: Wanderer, elapsed: F64) -> Point {
  t = progress(wanderer, elapsed)
  road = bowed(page_of(wanderer.from), page_of(wanderer.to))

  // The seats' pull fades toward the middle of the trip, which funnels the dots onto the link.
  leaving = offset(wanderer.from).times((1.0 - t) * (1.0 - t) * (1.0 - t))
  arriving = offset(wanderer.to).times(t * t * t)
  road.at(t).plus(leaving).plus(arriving)
}

fn page_of(seat: Seat) -> Point {
  if seat.site == :farm {
    geometry.farm_page(seat.number % geometry.fan_pages)
  } else {
    center(seat.site)
  }
}

fn offset(seat: Seat) -> Point {
  place = if seat.site == :farm { seat.number / geometry.fan_pages } else { seat.number }

  // The farm's pages are drawn at half the size.
  scale = if seat.site == :farm { 0.5 } else { 1.0 }
  polar(crowd_radius(place) * scale, F64(place) * golden_angle)
}
