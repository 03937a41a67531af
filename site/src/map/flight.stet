// Where a wanderer is drawn on its way from one seat to the next.
import ../state/swarm { Seat, Wanderer }
import ./farm_drawing { FarmDrawing }
import ./geometry { Curve, Point, bowed, center }

// Each wanderer is in the air for this much of the time between clicks.
const airborne = 0.5

// How much of its trip a wanderer has made, when `elapsed` of the time between clicks has passed.
pub fn progress(wanderer: Wanderer, elapsed: F64) -> F64 {
  if wanderer.from == wanderer.to { return 1.0 }

  ((elapsed - wanderer.dawdle * (1.0 - airborne)) / airborne).clamp(0.0, 1.0)
}

pub fn position(wanderer: Wanderer, elapsed: F64, farm: FarmDrawing) -> Point {
  t = progress(wanderer, elapsed)
  road = road_of(wanderer, farm)

  // The seats' pull fades toward the middle of the trip, which funnels the dots onto the link.
  leaving = spot(wanderer.from, farm).minus(road.start).times((1.0 - t) * (1.0 - t) * (1.0 - t))
  arriving = spot(wanderer.to, farm).minus(road.end).times(t * t * t)
  road.at(t).plus(leaving).plus(arriving)
}

fn road_of(wanderer: Wanderer, farm: FarmDrawing) -> Curve {
  if wanderer.way == :link and farm.road(wanderer.from.site, wanderer.to.site) is some(road) {
    return road
  }

  bowed(page_of(wanderer.from, farm), page_of(wanderer.to, farm))
}

fn spot(seat: Seat, farm: FarmDrawing) -> Point { page_of(seat, farm).plus(offset(seat, farm)) }

fn page_of(seat: Seat, farm: FarmDrawing) -> Point {
  if seat.site == :farm { farm.page_of(seat.number) } else { center(seat.site) }
}

fn offset(seat: Seat, farm: FarmDrawing) -> Point {
  if seat.site == :farm { farm.seat_offset(seat.number) } else { geometry.seat_offset(seat.number) }
}
