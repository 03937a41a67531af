// The drawing of the web.
import icons { Icon }
import ./essay
import ./geometry { badge_radius, center, crowd_radius }
import ./portraits
import ./web { Link, Site, town }

pub view WebMap() {
  <div class="map">
    <svg viewBox="0 0 {geometry.width} {geometry.height}" role="group" aria-label="Map of the web">
      <marker
        id="arrowhead"
        viewBox="0 0 10 10"
        refX="7"
        refY="5"
        markerWidth="13"
        markerHeight="13"
        markerUnits="userSpaceOnUse"
        orient="auto"
      >
        <path d="M 0 0.5 L 10 5 L 0 9.5 L 2 5 Z"/>
      </marker>
      for link in essay.run.web.links key "{link.from.name} {link.to.name}" { <Arrow link={link}/> }
      for site in town { <Badge site={site}/> }
    </svg>
  </div>
}

view Arrow(link: Link) {
  <g class="arrow from-{link.from.name} to-{link.to.name}">
    <title>"{link.from.title} links to {link.to.title}"</title>
    <path class="line" d={geometry.arrow(link, 0, 0).path()} marker-end="url(#arrowhead)"/>
  </g>
}

view Badge(site: Site) {
  live radius = crowd_radius(0)
  live label_y = if center(site).y < 200.0 { -@radius - 12.0 } else { @radius + 22.0 }

  <g
    class="site site-{site.name}"
    transform="translate({center(site).x} {center(site).y})"
    role="button"
    tabindex="0"
    aria-label="{site.title} on the map"
    aria-pressed={essay.guess == site}
    on.click={essay.choose(site)}
    on.keydown.enter={essay.choose(site)}
    on.keydown.space.prevent={essay.choose(site)}
  >
    <circle class="reach" r="42"/>
    <circle class="halo" r={@radius + 3.0}/>
    <circle class="disc" r={badge_radius}/>
    <g class="emblem" transform="translate(-11 -11)">
      <Icon name={portraits.icon(site)} width="22" height="22"/>
    </g>
    <text style.translate="0 {@label_y}px">{site.title}</text>
  </g>
}
