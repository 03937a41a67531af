// The links on the map. Each is as thick as the flow along it.
import ../rules/saltby
import ../rules/web { Link, Site, TownSite }
import ../state/essay
import ../state/onstage
import ./geometry { Curve, Point, bowed, center }
import ./wiring

live aimed_at = if wiring.is_allowed and wiring.pointer_at is some(point) {
  nearest_link(point, onstage.run.web.links, @lanes)
} else {
  none
}

live lanes: List<Curve> = match onstage.farm_layout {
  :field(owner) if onstage.run.web.has_link(owner, :farm) => [lane_there(owner), lane_back(owner)]
  :field(owner) => [lane_there(owner)]
  :fan => []
}

pub view Arrows() {
  <Arrowhead id="arrowhead"/>
  <Arrowhead id="lit-arrowhead"/>
  <Arrowhead id="lane-arrowhead" size={20}/>
  for link in saltby.plain.links key name(link) {
    if not onstage.run.web.links.has(link) { <Severed link={link}/> }
  }
  if onstage.farm_layout is :field(owner) { <Lanes owner={owner}/> }
  for link in onstage.run.web.links key name(link) { <Arrow link={link}/> }
  if onstage.farm_layout == :fan and onstage.run.web.has_farm() { <Fan/> }
  if wiring.is_allowed { <Cutters/> }
}

fn name(link: Link) -> Text { "{link.from.name} {link.to.name}" }

fn edge_of(site: Site) -> F64 { geometry.crowd_radius(onstage.shown_at(site)) + 3.0 }

// An arrow runs between the edges of two crowds, and leaves room for its head.
fn course(link: Link) -> Curve {
  bowed(center(link.from), center(link.to)).trimmed(edge_of(link.from), edge_of(link.to) + 6.0)
}

fn fan_course(number: Int) -> Curve {
  bowed(geometry.fan_page(number), center(:coupons)).trimmed(8.0, edge_of(:coupons))
}

fn lane_there(owner: TownSite) -> Curve {
  geometry.lane_to(owner).trimmed(4.0, edge_of(owner) + 9.0)
}

fn lane_back(owner: TownSite) -> Curve { geometry.lane_from(owner).trimmed(edge_of(owner), 12.0) }

// The farm's lanes can't be cut, so there's none if one of those is nearer.
fn nearest_link(point: Point, links: [Link], lanes: [Curve]) -> Link? {
  link = try links.min_by(other => course(other).distance_to(point))
  distance = course(link).distance_to(point)
  if lanes.any(lane => lane.distance_to(point) < distance) { none } else { link }
}

fn describe(from: Site, to: Site) -> Text { "{from.title} links to {to.title}" }

// Where one of Saltby's own links used to be.
view Severed(link: Link) {
  <g class="severed">
    <path d={course(link).path()} stroke-dasharray="3 6"/>
    <path
      d="M {course(link).at(0.5).written()} m -6 -6 l 12 12 m 0 -12 l -12 12"
      stroke-width="2.5"
    />
  </g>
}

view Arrowhead(size: Int = 15, ...marker) {
  <marker
    viewBox="0 0 10 10"
    refX="6"
    refY="5"
    markerWidth={size}
    markerHeight={size}
    markerUnits="userSpaceOnUse"
    orient="auto"
    ...
  >
    <path d="M 0 0.5 L 10 5 L 0 9.5 L 2 5 Z"/>
  </marker>
}

view Arrow(link: Link) {
  live curve = course(link)

  <Flow
    from={link.from}
    to={link.to}
    tag_at={@curve.at(0.45)}
    is_added={wiring.is_allowed and not saltby.plain.links.has(link)}
  >
    <path
      class="line"
      class.aimed-at={@aimed_at == link}
      d={@curve.path()}
      stroke-width={thickness(link.from, link.to)}
    />
  </Flow>
}

// These only say whether any arrow is within reach. They overlap, so the one that hears a click
// needn't be the nearest. The workshop's link picker does their job for a keyboard.
view Cutters() {
  <g class="cutters" class.ready={@aimed_at is not none}>
    if @aimed_at is some(link) { <title>{describe(link.from, link.to)}</title> }
    for link in onstage.run.web.links key name(link) {
      <path
        class="cutter"
        role="presentation"
        d={course(link).path()}
        on.click={if @aimed_at is some(nearest) { wiring.cut(nearest, event) }}
      />
    }
  </g>
}

view Fan() {
  <Flow from={:farm} to={:coupons} tag_at={fan_course(5).at(0.2)}>
    for number in 0..geometry.fan_pages {
      <path class="line strand" d={fan_course(number).path()}/>
    }
  </Flow>
}

// The reader's farm's links. They can't be cut, and lie under those that can.
view Lanes(owner: TownSite) {
  live there = lane_there(owner)
  live back = lane_back(owner)

  // Both tags go by the field, where no page's name can be in their way.
  live by_field = min(45.0 / @there.end.minus(@there.start).length(), 0.5)

  // The lit lane is drawn last, so that the other doesn't cross its tag.
  live senders: List<Site> = if essay.picked_out == :farm { [:farm, owner] } else { [owner, :farm] }

  for from in @senders key from.name {
    if from == :farm {
      <Lane from={from} to={owner} curve={@there} tag_at={@by_field}/>
    } else if onstage.run.web.has_link(from, :farm) {
      <Lane from={from} to={:farm} curve={@back} tag_at={1.0 - @by_field}/>
    }
  }
}

view Lane(from: Site, to: Site, curve: Curve, tag_at: F64) {
  <Flow from={from} to={to} tag_at={curve.at(tag_at)}>
    <path class="line lane" d={curve.path()} stroke-width={thickness(from, to)}/>
  </Flow>
}

// The lines from one site to another, which show what they carry while its score is open.
view Flow(from: Site, to: Site, tag_at: Point, is_added: Bool = false, children: view()) {
  live is_lit = essay.picked_out == to

  <g class="arrow from-{from.name} to-{to.name}" class.lit={@is_lit} class.added={is_added}>
    <title>{describe(from, to)}</title>
    children()
    if @is_lit and essay.chapter.has_crowd {
      <g transform="translate({tag_at.written()})">
        <rect x="-21" y="-12" width="42" height="24" rx="12"/>
        <text y="6">"{carried(from, to)}"</text>
      </g>
    }
  </g>
}

fn carried(from: Site, to: Site) -> Int {
  if essay.chapter.has_crowd { onstage.scores.of(to).from(:link(from)) } else { 0 }
}

fn thickness(from: Site, to: Site) -> F64 { 1.6 + F64(min(carried(from, to), 150)) / 50.0 }
