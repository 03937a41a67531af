// The drawing of the web.
import icons { Icon }
import ../content/portraits
import ../rules/web { FarmSize, Site }
import ../state/essay
import ../state/onstage
import ./arrows { Arrows }
import ./cutting { Cutters }
import ./dots { Dots }
import ./geometry { Point, badge_radius, center, crowd_radius, field_size }
import ./wiring

pub view WebMap() {
  <div class="map">
    <Dots/>
    <svg
      viewBox="0 0 {geometry.width} {geometry.height}"
      role="group"
      aria-label="Map of the web"
      class.editable={wiring.is_allowed}
      on.pointermove={
        cutting.aim_at(on_map(event))
        wiring.pull(on_map(event), event)
      }
      on.pointerup={
        cutting.aim_at(on_map(event))
        wiring.finish(event)
      }
      on.pointercancel={wiring.cancel()}
    >
      <Arrows aimed_at={cutting.aimed_at}/>
      if wiring.is_allowed { <Cutters/> }
      <wiring.LooseWire/>
      for site in onstage.run.web.sites() { <Place site={site}/> }
    </svg>
  </div>
}

// The event has to be the map's own, since its position is scaled by its element's width.
fn on_map(event: PointerEvent) -> Point {
  Point { x: event.x, y: event.y }.times(geometry.width / event.width)
}

view Place(site: Site) {
  live points = onstage.shown_at(site)
  live is_trusted = onstage.run.web.trusts(site)
  live label = geometry.label_offset(site, @points)

  <g
    class="site site-{site.name}"
    class.aimed-at={wiring.target == site}
    class.dead-end={onstage.run.web.is_dead_end(site)}
    transform="translate({center(site).written()})"
    role="button"
    tabindex="0"
    aria-label="{site.title} on the map{if @is_trusted { ", trusted" } else { "" }}"
    aria-pressed={essay.picked_out == site}
    on.pointerdown={wiring.begin(site, event)}
    on.pointermove={}
    on.click={wiring.click(site)}
    on.keydown.enter={essay.choose(site)}
    on.keydown.space.prevent={essay.choose(site)}
  >
    match (site, onstage.farm_layout) {
      (:farm, :fan) => <FanPages/>
      (:farm, :field(_)) => <Field size={onstage.run.web.farm.size}/>
      else => <Badge site={site} points={@points}/>
    }
    if @is_trusted { <TrustMark/> }
    <text style.translate="{@label.x}px {@label.y}px">
      {site.title}
      if essay.chapter.has_crowd { " " <tspan>"{@points}"</tspan> }
    </text>
  </g>
}

view Badge(site: Site, points: Int) {
  <circle class="reach" r={geometry.reach}/>
  <circle class="halo" r={crowd_radius(points) + 3.0}/>
  <circle class="disc" r={badge_radius}/>
  <g class="emblem" transform="translate(-11 -11)">
    <Icon name={portraits.icon(site)} width="22" height="22"/>
  </g>
}

view TrustMark() {
  <g class="trust-mark" transform="translate(6 -36)">
    <Icon name={portraits.trust_mark} width="30" height="30"/>
  </g>
}

view FanPages() {
  for number in 0..geometry.fan_pages {
    at = geometry.fan_page(number).minus(center(:farm))
    <circle class="halo" cx={at.x} cy={at.y} r="13"/>
    <rect class="disc" x={at.x - 6.0} y={at.y - 8.0} width="12" height="16" rx="3"/>
  }
}

view Field(size: FarmSize) {
  corner = field_size.times(-0.5)

  <rect
    class="halo field"
    x={corner.x}
    y={corner.y}
    width={field_size.x}
    height={field_size.y}
    rx="8"
  />
  for number in 0..size {
    at = geometry.field_page(number, size)
    <rect class="disc" x={at.x - 4.5} y={at.y - 6.0} width="9" height="12" rx="2"/>
  }
}
