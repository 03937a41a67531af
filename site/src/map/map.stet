// The drawing of the web.
import icons { Icon }
import ../content/portraits
import ../rules/web { Site }
import ../state/essay
import ../state/onstage
import ./arrows { Arrowheads, Arrows, SeveredLinks }
import ./cutting { Cutters }
import ./dots { Dots }
import ./farm_drawing { FarmLinks, FarmPages }
import ./geometry { Point, badge_radius, center, crowd_radius }
import ./wiring

pub view WebMap() {
  <div class="map">
    <Dots/>
    <svg
      viewBox="0 0 {geometry.width} {geometry.height}"
      role="group"
      aria-label="Map of the web"
      class.editable={wiring.is_allowed}
      on.pointermove={
        point = on_map(event)
        cutting.aim_at(point)
        wiring.pull(point, event)
      }
      on.pointerup={
        cutting.aim_at(on_map(event))
        wiring.finish(event)
      }
      on.pointercancel={wiring.cancel()}
    >
      <Arrowheads/>
      <SeveredLinks/>
      <FarmLinks><Arrows aimed_at={cutting.aimed_at}/></FarmLinks>
      if wiring.is_allowed { <Cutters/> }
      <wiring.LooseWire/>
      for site in onstage.run.web.sites() { <Place site={site}/> }
    </svg>
  </div>
}

// The event has to be the map's own, since its position is scaled by its element's width.
fn on_map(event: PointerEvent) -> Point {
  Point { x: event.x, y: event.y }.times(geometry.width / event.width)
}

view Place(site: Site) {
  live points = onstage.shown_at(site)
  live is_trusted = onstage.run.web.trusts(site)
  live label = geometry.label_offset(site, @points)

  <g
    class="site site-{site.name}"
    class.aimed-at={wiring.target == site}
    class.dead-end={onstage.run.web.is_dead_end(site)}
    transform="translate({center(site).written()})"
    role="button"
    tabindex="0"
    aria-label="{site.title} on the map{if @is_trusted { ", trusted" } else { "" }}"
    aria-pressed={essay.picked_out == site}
    on.pointerdown={wiring.begin(site, event)}
    on.pointermove={}
    on.click={wiring.click(site)}
    on.keydown.enter={essay.choose(site)}
    on.keydown.space.prevent={essay.choose(site)}
  >
    if site == :farm { <FarmPages/> } else { <Badge site={site} points={@points}/> }
    if @is_trusted { <TrustMark/> }
    <text style.translate="{@label.x}px {@label.y}px">
      {site.title}
      if essay.chapter.has_crowd { " " <tspan>"{@points}"</tspan> }
    </text>
  </g>
}

view Badge(site: Site, points: Int) {
  <circle class="reach" r={geometry.reach}/>
  <circle class="halo" r={crowd_radius(points) + 3.0}/>
  <circle class="disc" r={badge_radius}/>
  <g class="emblem" transform="translate(-11 -11)">
    <Icon name={portraits.icon(site)} width="22" height="22"/>
  </g>
}

view TrustMark() {
  <g class="trust-mark" transform="translate(6 -36)">
    <Icon name={portraits.trust_mark} width="30" height="30"/>
  </g>
}
