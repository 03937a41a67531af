// The drawing of the web.
import icons { Icon }
import ./arrows { Arrows }
import ./dots { Dots }
import ./essay
import ./geometry { badge_radius, center, crowd_radius }
import ./portraits
import ./web { Site, town }

pub view WebMap() {
  <div class="map">
    <Dots/>
    <svg viewBox="0 0 {geometry.width} {geometry.height}" role="group" aria-label="Map of the web">
      <Arrows/>
      for site in town { <Badge site={site}/> }
    </svg>
  </div>
}

view Badge(site: Site) {
  live radius = crowd_radius(essay.shown_at(site))
  live label_y = if center(site).y < 200.0 { -@radius - 12.0 } else { @radius + 22.0 }

  <g
    class="site site-{site.name}"
    class.dead-end={essay.run.web.is_dead_end(site)}
    transform="translate({center(site).x} {center(site).y})"
    role="button"
    tabindex="0"
    aria-label="{site.title} on the map"
    aria-pressed={essay.marked == site}
    on.click={essay.choose(site)}
    on.keydown.enter={essay.choose(site)}
    on.keydown.space.prevent={essay.choose(site)}
  >
    <circle class="reach" r="42"/>
    <circle class="halo" r={@radius + 3.0}/>
    <circle class="disc" r={badge_radius}/>
    <g class="emblem" transform="translate(-11 -11)">
      <Icon name={portraits.icon(site)} width="22" height="22"/>
    </g>
    <text x={geometry.label_shift(site)} style.translate="0 {@label_y}px">
      {site.title}
      if essay.chapter.has_crowd { " " <tspan>"{essay.shown_at(site)}"</tspan> }
    </text>
  </g>
}
