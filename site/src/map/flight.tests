import ../rules/web { TownSite }
import ./field

test "a wanderer leaves from one seat, keeps close to the link, and lands on the next" {
  (from, to) = (Seat { site: :gazette, number: 200 }, Seat { site: :tavern, number: 90 })
  wanderer = Wanderer { from, to, way: :link, dawdle: 0.5 }
  middle = bowed(center(:gazette), center(:tavern)).at(0.5)
  expect position(wanderer, 0.0, :fan) == center(:gazette).plus(offset(from, :fan))
  expect position(wanderer, 0.5, :fan).minus(middle).length() < 12.0
  expect position(wanderer, 1.0, :fan) == center(:tavern).plus(offset(to, :fan))
}

test "a wanderer that's stuck sits still" {
  seat = Seat { site: :tides, number: 700 }
  wanderer = Wanderer { from: seat, to: seat, way: :stay, dawdle: 0.5 }
  expect position(wanderer, 0.5, :fan) == position(wanderer, 0.0, :fan)
}

test "wanderers sit inside the field, and keep to its lanes" (owner: TownSite, number: u8) {
  (on_farm, at_owner) =
    (Seat { site: :farm, number: 4 * Int(number) }, Seat { site: owner, number })
  leaving = Wanderer { from: on_farm, to: at_owner, way: :link, dawdle: 0.5 }
  returning = Wanderer { ..leaving, from: at_owner, to: on_farm }
  seat = position(returning, 1.0, :field(owner)).minus(center(:farm))
  expect seat.x.abs() < 150.0 and seat.y.abs() < 25.0

  // An eighth of a seat's pull is left at the middle of the trip.
  expect position(leaving, 0.5, :field(owner)).minus(field.road_to(owner).at(0.5)).length() < 45.0
  expect position(returning, 0.5, :field(owner)).minus(field.road_from(owner).at(0.5)).length()
    < 45.0
}
