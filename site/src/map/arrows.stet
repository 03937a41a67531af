// The links on the map. Each is as thick as the flow along it.
import ../rules/saltby
import ../rules/web { Link, Site, TownSite }
import ../state/essay
import ../state/onstage
import ./geometry { Curve, Point, bowed, center }
import ./wiring

pub live lanes: List<Curve> = match onstage.farm_layout {
  :field(owner) if onstage.run.web.has_link(owner, :farm) => [lane_there(owner), lane_back(owner)]
  :field(owner) => [lane_there(owner)]
  :fan => []
}

// `aimed_at` is the link that a click would cut.
pub view Arrows(aimed_at: Link?) {
  <Arrowhead id="arrowhead"/>
  <Arrowhead id="lit-arrowhead"/>
  <Arrowhead id="lane-arrowhead" size={20}/>
  for link in saltby.plain.links key name(link) {
    if not onstage.run.web.links.has(link) { <Severed link={link}/> }
  }
  if onstage.farm_layout is :field(owner) { <Lanes owner={owner}/> }
  for link in onstage.run.web.links key name(link) { <Arrow link={link} is_aimed_at={aimed_at == link}/> }
  if onstage.farm_layout == :fan and onstage.run.web.has_farm() { <Fan/> }
}

pub fn name(link: Link) -> Text { "{link.from.name} {link.to.name}" }

fn edge_of(site: Site) -> F64 { geometry.crowd_radius(onstage.shown_at(site)) + 3.0 }

// An arrow runs between the edges of two crowds, and leaves room for its head.
pub fn course(link: Link) -> Curve {
  bowed(center(link.from), center(link.to)).trimmed(edge_of(link.from), edge_of(link.to) + 6.0)
}

fn fan_course(number: Int) -> Curve {
  bowed(geometry.fan_page(number), center(:coupons)).trimmed(8.0, edge_of(:coupons))
}

fn lane_there(owner: TownSite) -> Curve {
  geometry.lane_to(owner).trimmed(4.0, edge_of(owner) + 9.0)
}

fn lane_back(owner: TownSite) -> Curve { geometry.lane_from(owner).trimmed(edge_of(owner), 12.0) }

pub fn describe(from: Site, to: Site) -> Text { "{from.title} links to {to.title}" }

// Where one of Saltby's own links used to be.
view Severed(link: Link) {
  <g class="severed">
    <path d={course(link).path()} stroke-dasharray="3 6"/>
    <path
      d="M {course(link).at(0.5).written()} m -6 -6 l 12 12 m 0 -12 l -12 12"
      stroke-width="2.5"
    />
  </g>
}

view Arrowhead(size: Int = 15, ...marker) {
  <marker
    viewBox="0 0 10 10"
    refX="6"
    refY="5"
    markerWidth={size}
    markerHeight={size}
    markerUnits="userSpaceOnUse"
    orient="auto"
    ...
  >
    <path d="M 0 0.5 L 10 5 L 0 9.5 L 2 5 Z"/>
  </marker>
}

view Arrow(link: Link, is_aimed_at: Bool) {
  live curve = course(link)

  <Flow
    from={link.from}
    to={link.to}
    tag_at={@curve.at(0.45)}
    is_added={wiring.is_allowed and not saltby.plain.links.has(link)}
  >
    <path
      class="line"
      class.aimed-at={is_aimed_at}
      d={@curve.path()}
      stroke-width={thickness(link.from, link.to)}
    />
  </Flow>
}

view Fan() {
  <Flow from={:farm} to={:coupons} tag_at={fan_course(5).at(0.2)}>
    for number in 0..geometry.fan_pages {
      <path class="line strand" d={fan_course(number).path()}/>
    }
  </Flow>
}

// The reader's farm's links. They can't be cut, and lie under those that can.
view Lanes(owner: TownSite) {
  live there = lane_there(owner)
  live back = lane_back(owner)

  // Both tags go by the field, where no page's name can be in their way.
  live by_field = min(45.0 / @there.end.minus(@there.start).length(), 0.5)

  // The lit lane is drawn last, so that the other doesn't cross its tag.
  live senders: List<Site> = if essay.picked_out == :farm { [:farm, owner] } else { [owner, :farm] }

  for from in @senders key from.name {
    if from == :farm {
      <Lane from={from} to={owner} curve={@there} tag_at={@by_field}/>
    } else if onstage.run.web.has_link(from, :farm) {
      <Lane from={from} to={:farm} curve={@back} tag_at={1.0 - @by_field}/>
    }
  }
}

view Lane(from: Site, to: Site, curve: Curve, tag_at: F64) {
  <Flow from={from} to={to} tag_at={curve.at(tag_at)}>
    <path class="line lane" d={curve.path()} stroke-width={thickness(from, to)}/>
  </Flow>
}

// The lines from one site to another, which show what they carry while its score is open.
view Flow(from: Site, to: Site, tag_at: Point, is_added: Bool = false, children: view()) {
  live is_lit = essay.picked_out == to

  <g class="arrow from-{from.name} to-{to.name}" class.lit={@is_lit} class.added={is_added}>
    <title>{describe(from, to)}</title>
    children()
    if @is_lit and essay.chapter.has_crowd {
      <g transform="translate({tag_at.written()})">
        <rect x="-21" y="-12" width="42" height="24" rx="12"/>
        <text y="6">"{carried(from, to)}"</text>
      </g>
    }
  </g>
}

fn carried(from: Site, to: Site) -> Int {
  if essay.chapter.has_crowd { onstage.scores.of(to).from(:link(from)) } else { 0 }
}

fn thickness(from: Site, to: Site) -> F64 { 1.6 + F64(min(carried(from, to), 150)) / 50.0 }
