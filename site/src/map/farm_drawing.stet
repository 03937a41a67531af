// Which of its two drawings the farm has. Only this file chooses between fan.stet and field.stet.
import ../rules/web { Site, TownSite }
import ../state/essay
import ../state/onstage
import ./fan
import ./field { Lane }
import ./geometry { Curve, Point, center }

pub type FarmDrawing = fan | field(owner: TownSite)

// The reader's farm can be too large for a fan, and its owner may have no room around it.
pub live current: FarmDrawing? = if not onstage.run.web.has_farm() {
  none
} else if essay.chapter == :workshop {
  FarmDrawing.field(onstage.run.web.farm.owner)
} else {
  FarmDrawing.fan
}

// Dots can still be leaving the last chapter's farm when this one has none. They go from the fan.
pub live for_dots = @current else FarmDrawing.fan

pub live lanes: List<Lane> = if @current is some(:field(owner)) { field.lanes(owner) } else { [] }

// The point that a seat on the farm is measured from, and how far it is from there.
pub fn FarmDrawing.page_of(self, seat: Int) -> Point {
  if self == :fan { fan.page_of(seat) } else { center(:farm) }
}

pub fn FarmDrawing.seat_offset(self, seat: Int) -> Point {
  if self == :fan { fan.seat_offset(seat) } else { field.seat_offset(seat) }
}

// The road along a link, if this drawing has one of its own for it.
pub fn FarmDrawing.road(self, from: Site, to: Site) -> Curve? {
  match self {
    :field(owner) if from == :farm => field.road_to(owner)
    :field(owner) if to == :farm => field.road_from(owner)
    else => none
  }
}

pub view FarmPages() {
  drawing = @current else return

  match drawing {
    :fan => <fan.Pages/>
    :field(_) => <field.Pages size={onstage.run.web.farm.size}/>
  }
}

// The children are the town's arrows. Those can be cut, so they lie over the field's lanes.
pub view FarmLinks(children: view()) {
  <field.Lanes lanes={@lanes}/>
  children()
  if @current == :fan { <fan.Strands/> }
}
