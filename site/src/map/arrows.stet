// The links on the map. Each is as thick as the flow along it.
import ../rules/saltby
import ../rules/web { Link, Site }
import ../state/essay
import ../state/onstage
import ./geometry { Curve, Point, bowed, center }
import ./wiring

pub view Arrowheads() {
  <Arrowhead id="arrowhead"/>
  <Arrowhead id="lit-arrowhead"/>
}

// Where Saltby's own links used to be.
pub view SeveredLinks() {
  for link in saltby.plain.links key name(link) {
    if not onstage.run.web.links.has(link) { <Severed link={link}/> }
  }
}

// `aimed_at` is the link that a click would cut.
pub view Arrows(aimed_at: Link?) {
  for link in onstage.run.web.links key name(link) {
    <Arrow link={link} is_aimed_at={aimed_at == link}/>
  }
}

pub fn name(link: Link) -> Text { "{link.from.name} {link.to.name}" }

pub fn edge_of(site: Site) -> F64 { geometry.crowd_radius(onstage.shown_at(site)) + 3.0 }

// An arrow runs between the edges of two crowds, and leaves room for its head.
pub fn course(link: Link) -> Curve {
  bowed(center(link.from), center(link.to)).trimmed(edge_of(link.from), edge_of(link.to) + 6.0)
}

pub fn describe(from: Site, to: Site) -> Text { "{from.title} links to {to.title}" }

view Severed(link: Link) {
  <g class="severed">
    <path d={course(link).path()} stroke-dasharray="3 6"/>
    <path
      d="M {course(link).at(0.5).written()} m -6 -6 l 12 12 m 0 -12 l -12 12"
      stroke-width="2.5"
    />
  </g>
}

pub view Arrowhead(size: Int = 15, ...marker) {
  <marker
    viewBox="0 0 10 10"
    refX="6"
    refY="5"
    markerWidth={size}
    markerHeight={size}
    markerUnits="userSpaceOnUse"
    orient="auto"
    ...
  >
    <path d="M 0 0.5 L 10 5 L 0 9.5 L 2 5 Z"/>
  </marker>
}

view Arrow(link: Link, is_aimed_at: Bool) {
  live curve = course(link)

  <Flow
    from={link.from}
    to={link.to}
    tag_at={@curve.at(0.45)}
    is_added={wiring.is_allowed and not saltby.plain.links.has(link)}
  >
    <Line curve={@curve} class.aimed-at={is_aimed_at} stroke-width={thickness(link.from, link.to)}/>
  </Flow>
}

pub view Line(curve: Curve, ...path) {<path class="line" d={curve.path()} .../>}

// The lines from one site to another, which show what they carry while its score is open.
pub view Flow(from: Site, to: Site, tag_at: Point, is_added: Bool = false, children: view()) {
  live is_lit = essay.picked_out == to

  <g class="arrow from-{from.name} to-{to.name}" class.lit={@is_lit} class.added={is_added}>
    <title>{describe(from, to)}</title>
    children()
    if @is_lit and essay.chapter.has_crowd {
      <g transform="translate({tag_at.written()})">
        <rect x="-21" y="-12" width="42" height="24" rx="12"/>
        <text y="6">"{carried(from, to)}"</text>
      </g>
    }
  </g>
}

fn carried(from: Site, to: Site) -> Int {
  if essay.chapter.has_crowd { onstage.scores.of(to).from(:link(from)) } else { 0 }
}

pub fn thickness(from: Site, to: Site) -> F64 { 1.6 + F64(min(carried(from, to), 150)) / 50.0 }
