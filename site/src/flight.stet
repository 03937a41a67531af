// Where a wanderer is drawn on its way from one seat to the next.
import ./geometry { Point, bowed, center, crowd_radius, polar }
import ./swarm { Seat, Wanderer }

// Seats that are this far apart pack evenly, as a sunflower's seeds do.
const golden_angle = 2.39996323

// Each wanderer is in the air for this much of the time between clicks.
const airborne = 0.5

// How much of its trip a wanderer has made, when `elapsed` of the time between clicks has passed.
pub fn progress(wanderer: Wanderer, elapsed: F64) -> F64 {
  ((elapsed - wanderer.dawdle * (1.0 - airborne)) / airborne).clamp(0.0, 1.0)
}

pub fn position(wanderer: Wanderer, elapsed: F64) -> Point {
  t = progress(wanderer, elapsed)
  road = bowed(center(wanderer.from.site), center(wanderer.to.site))

  // The seats' pull fades toward the middle of the trip, which funnels the dots onto the link.
  leaving = offset(wanderer.from).times((1.0 - t) * (1.0 - t) * (1.0 - t))
  arriving = offset(wanderer.to).times(t * t * t)
  road.at(t).plus(leaving).plus(arriving)
}

fn offset(seat: Seat) -> Point {
  polar(crowd_radius(seat.number), F64(seat.number) * golden_angle)
}
