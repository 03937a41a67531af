// The reader's farm, which is a field at the foot of the map, with lanes to and from its owner.
import ../rules/web { FarmSize, Site, TownSite }
import ../state/essay
import ../state/onstage
import ./arrows { Arrowhead, Flow, Line, edge_of, thickness }
import ./geometry { Curve, Point, bowed, center }

const extent = Point { x: 300.0, y: 50.0 }
const most_columns = 17

// Steps of these fractions of its sides fill a square evenly, and the field is six squares.
const even_steps = Point { x: 0.754877666, y: 0.569840291 }
const squares = 6

// Where a page is from the middle of the field. They're planted in up to three rows of one length.
fn page_offset(number: Int, size: FarmSize) -> Point {
  require 0 <= number < size

  rows = size.ceil_div(most_columns)
  columns = size.ceil_div(rows)
  Point {
    x: 17.0 * (F64(number / rows) - F64(columns - 1) / 2.0),
    y: 15.0 * (F64(number % rows) - F64(rows - 1) / 2.0),
  }
}

// The wanderers spread over the whole field, however many pages it has.
pub fn seat_offset(seat: Int) -> Point {
  steps = even_steps.times(F64(seat / squares + 1))
  across = (F64(seat % squares) + steps.x - steps.x.floor()) / F64(squares)
  Point { x: (across - 0.5) * (extent.x - 6.0), y: (steps.y - steps.y.round()) * (extent.y - 6.0) }
}

pub view Pages(size: FarmSize) {
  corner = extent.times(-0.5)

  <rect class="halo field" x={corner.x} y={corner.y} width={extent.x} height={extent.y} rx="8"/>
  for number in 0..size {
    at = page_offset(number, size)
    <rect class="disc" x={at.x - 4.5} y={at.y - 6.0} width="9" height="12" rx="2"/>
  }
}

// Where the road to an owner leaves the top of the field, and how it bends to miss the other pages.
table road_plan(owner: TownSite) -> (F64, F64) {
  :bait       => (440.0, 0.16)
  :bakery     => (480.0, -0.22)
  :band       => (450.0, 0.08)
  :cat        => (280.0, -0.18)
  :coupons    => (220.0, 0.26)
  :ferry      => (440.0, 0.24)
  :forum      => (290.0, -0.02)
  :gazette    => (220.0, 0.2)
  :lighthouse => (215.0, 0.28)
  :museum     => (230.0, 0.0)
  :tavern     => (425.0, 0.28)
  :tides      => (220.0, 0.14)
  :farm       => panic("The farm has a town page for its owner.")
}

pub fn road_to(owner: TownSite) -> Curve { side_of_road(owner, 8.0) }

pub fn road_from(owner: TownSite) -> Curve {
  there = side_of_road(owner, -8.0)
  Curve { ..there, start: there.end, end: there.start }
}

fn side_of_road(owner: TownSite, from_middle: F64) -> Curve {
  (gate, bend) = road_plan(owner)
  road = bowed(Point { x: gate, y: center(:farm).y - extent.y / 2.0 }, center(owner), bend: bend)
  gap = road.end.minus(road.start)
  shift = gap.sideways().times(from_middle / gap.length())
  Curve {
    start: road.start.plus(shift),
    control: road.control.plus(shift),
    end: road.end.plus(shift),
  }
}

// An arrow along one side of the road.
pub data Lane { from: Site, to: Site, curve: Curve, tag_at: Point }

// One lane stands for all of the field's links, and one beside it for any links back.
pub fn lanes(owner: TownSite) -> List<Lane> {
  there = road_to(owner).trimmed(4.0, edge_of(owner) + 9.0)

  // Both tags go by the field, where no page's name can be in their way.
  by_field = min(45.0 / there.end.minus(there.start).length(), 0.5)
  outward = Lane { from: :farm, to: owner, curve: there, tag_at: there.at(by_field) }
  if not onstage.run.web.has_link(owner, :farm) { return [outward] }

  back = road_from(owner).trimmed(edge_of(owner), 12.0)
  [Lane { from: owner, to: :farm, curve: back, tag_at: back.at(1.0 - by_field) }, outward]
}

pub view Lanes(lanes: [Lane]) {
  <Arrowhead id="lane-arrowhead" class="lane-arrowhead" size={20}/>

  // The lit lane is drawn last, so that the other doesn't cross its tag.
  for lane in lanes.sorted_by(lane => essay.picked_out == lane.to) key lane.from.name {
    <Flow from={lane.from} to={lane.to} tag_at={lane.tag_at}>
      <Line class="lane" curve={lane.curve} stroke-width={thickness(lane.from, lane.to)}/>
    </Flow>
  }
}
