// Which link a click on the map cuts.
import ../rules/web { Link }
import ../state/onstage
import ../state/workbench
import ./arrows { course }
import ./farm_drawing
import ./field { Lane }
import ./geometry { Point }
import ./wiring

// Where the pointer last was. A click's own position won't do: it's rounded to a whole pixel, and a
// phone moves it toward whatever it guesses was meant.
var pointer_at: Point? = none

pub live aimed_at = if wiring.is_allowed and @pointer_at is some(point) {
  nearest_link(point, onstage.run.web.links, farm_drawing.lanes)
} else {
  none
}

pub fn aim_at(point: Point) { @pointer_at = point }

// The farm's lanes can't be cut, so there's none if one of those is nearer.
fn nearest_link(point: Point, links: [Link], lanes: [Lane]) -> Link? {
  link = try links.min_by(other => course(other).distance_to(point))
  distance = course(link).distance_to(point)
  if lanes.any(lane => lane.curve.distance_to(point) < distance) { none } else { link }
}

fn cut(event: PointerEvent) {
  link = @aimed_at else return
  workbench.make(:toggle_link(link))

  // A finger that has lifted doesn't point at the next arrow.
  if event.touch { @pointer_at = none }
}

// These only say whether any arrow is within reach. They overlap, so the one that hears a click
// needn't be the nearest. The workshop's link picker does their job for a keyboard.
pub view Cutters() {
  <g class="cutters" class.ready={@aimed_at is not none}>
    if @aimed_at is some(link) { <title>{arrows.describe(link.from, link.to)}</title> }
    for link in onstage.run.web.links key arrows.name(link) {
      <path class="cutter" role="presentation" d={course(link).path()} on.click={cut(event)}/>
    }
  </g>
}
