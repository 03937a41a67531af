// The farm of “One against a dozen”, whose pages fan out below the Coupon Hut.
import math { tau }
import ../rules/saltby
import ./arrows { Flow, Line, edge_of }
import ./geometry { Curve, Point, bowed, center, polar }

const pages = saltby.with_farm.farm.size

fn page_at(number: Int) -> Point {
  from_middle = F64(number) - F64(pages - 1) / 2.0
  center(:coupons).plus(polar(center(:farm).y - center(:coupons).y, tau / 4.0 + 0.19 * from_middle))
}

// The farm's seats are dealt out among its pages.
pub fn page_of(seat: Int) -> Point { page_at(seat % pages) }

// Its pages are drawn at half the size.
pub fn seat_offset(seat: Int) -> Point { geometry.seat_offset(seat / pages).times(0.5) }

pub view Pages() {
  for number in 0..pages {
    at = page_at(number).minus(center(:farm))
    <circle class="halo" cx={at.x} cy={at.y} r="13"/>
    <rect class="disc" x={at.x - 6.0} y={at.y - 8.0} width="12" height="16" rx="3"/>
  }
}

fn strand(number: Int) -> Curve {
  bowed(page_at(number), center(:coupons)).trimmed(8.0, edge_of(:coupons))
}

// Each page has its own line, and they share one figure.
pub view Strands() {
  <Flow from={:farm} to={:coupons} tag_at={strand(5).at(0.2)}>
    for number in 0..pages { <Line class="strand" curve={strand(number)}/> }
  </Flow>
}
