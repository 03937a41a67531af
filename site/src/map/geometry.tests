import math { tau }
import random
import ../rules/web { town }
import ./field

test "the distance to any arrow or lane is that to its nearest point" {
  var rng = random.new(1)
  for from in town {
    links = town.filter(to => to != from).map(to => bowed(center(from), center(to)))
    for whole in links + [field.road_to(from), field.road_from(from)] {
      curve = whole.trimmed(crowd_radius(rng.below(500)), crowd_radius(rng.below(500)))
      spots = List.filled_by(20_001, i => curve.at(F64(i) / 20_000.0))
      for _ in 0..5 {
        point = curve.at(rng.float()).plus(polar(40.0 * rng.float(), tau * rng.float()))
        least = spots.map(spot => spot.minus(point).length()).min() else 0.0
        expect (curve.distance_to(point) - least).abs() < 0.05
      }
    }
  }
}
