// Drawing a new link by dragging across the map.
import ../rules/web { Link, Site, town }
import ../state/essay
import ../state/onstage
import ../state/workbench
import ./geometry { Point, center }

// A pointer may slip by this many of the screen's pixels, and still be clicking.
const slip = 8.0

// `tip` is none until the pointer has really moved, and has left the page that it went down on.
data Drag { pointer: Int, from: Site, pressed_at: Point, tip: Point? = none }

var drag: Drag? = none

// The browser follows a drag with a click on the page where it began, which mustn't count.
var is_click_spent = false

pub live is_allowed = essay.chapter == :workshop
pub live target = if @drag is some(held) and held.tip is some(tip) { site_at(tip) } else { none }

task drop_on_leaving {
  restart on @is_allowed

  cancel()
}

pub fn begin(from: Site, event: PointerEvent) {
  if @drag is some(held) and held.pointer != event.id { return }

  @is_click_spent = false
  if @is_allowed and from != :farm and event.button == 0 {
    @drag = Drag { pointer: event.id, from, pressed_at: on_screen(event) }
  }
}

fn on_screen(event: PointerEvent) -> Point { Point { x: event.client_x, y: event.client_y } }

pub fn pull(tip: Point, event: PointerEvent) {
  held = @drag else return
  is_near_start =
    on_screen(event).minus(held.pressed_at).length() <= slip or site_at(tip) == held.from
  if event.id != held.pointer or (held.tip is none and is_near_start) { return }

  @drag = Drag { ..held, tip }
  @is_click_spent = true
}

pub fn finish(event: PointerEvent) {
  held = @drag else return
  if event.id != held.pointer { return }

  if @target is some(to) and to != held.from { workbench.add_link(Link { from: held.from, to }) }
  cancel()
}

pub fn cancel() { @drag = none }

pub fn click(site: Site) {
  if not @is_click_spent { essay.choose(site) }
  @is_click_spent = false
}

fn site_at(point: Point) -> Site? {
  town.first_where(site => {
    reach = max(geometry.crowd_radius(onstage.shown_at(site)), geometry.reach)
    point.minus(center(site)).length() <= reach
  })
}

pub view LooseWire() {
  held = @drag else return
  tip = held.tip else return
  end = @target.map(site => center(site)) else tip

  <path class="wire" d={geometry.bowed(center(held.from), end).path()}/>
}
