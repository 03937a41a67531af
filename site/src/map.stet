// The drawing of the web.
import icons { Icon }
import ./dots { Dots }
import ./essay
import ./geometry { badge_radius, center, crowd_radius }
import ./portraits
import ./web { Link, Site, town }

pub view WebMap() {
  <div class="map">
    <Dots/>
    <svg viewBox="0 0 {geometry.width} {geometry.height}" role="group" aria-label="Map of the web">
      <marker
        id="arrowhead"
        viewBox="0 0 10 10"
        refX="7"
        refY="5"
        markerWidth="13"
        markerHeight="13"
        markerUnits="userSpaceOnUse"
        orient="auto"
      >
        <path d="M 0 0.5 L 10 5 L 0 9.5 L 2 5 Z"/>
      </marker>
      for link in essay.run.web.links key "{link.from.name} {link.to.name}" { <Arrow link={link}/> }
      for site in town { <Badge site={site}/> }
    </svg>
  </div>
}

fn shown_at(site: Site) -> Int {
  if essay.chapter.has_crowd { essay.scores.of(site).points } else { 0 }
}

view Arrow(link: Link) {
  <g class="arrow from-{link.from.name} to-{link.to.name}">
    <title>"{link.from.title} links to {link.to.title}"</title>
    <path
      class="line"
      d={geometry.arrow(link, shown_at(link.from), shown_at(link.to)).path()}
      marker-end="url(#arrowhead)"
    />
  </g>
}

view Badge(site: Site) {
  live radius = crowd_radius(shown_at(site))
  live label_y = if center(site).y < 200.0 { -@radius - 12.0 } else { @radius + 22.0 }

  <g
    class="site site-{site.name}"
    transform="translate({center(site).x} {center(site).y})"
    role="button"
    tabindex="0"
    aria-label="{site.title} on the map"
    aria-pressed={essay.guess == site}
    on.click={essay.choose(site)}
    on.keydown.enter={essay.choose(site)}
    on.keydown.space.prevent={essay.choose(site)}
  >
    <circle class="reach" r="42"/>
    <circle class="halo" r={@radius + 3.0}/>
    <circle class="disc" r={badge_radius}/>
    <g class="emblem" transform="translate(-11 -11)">
      <Icon name={portraits.icon(site)} width="22" height="22"/>
    </g>
    <text x={geometry.label_shift(site)} style.translate="0 {@label_y}px">
      {site.title}
      if essay.chapter.has_crowd { " " <tspan>"{shown_at(site)}"</tspan> }
    </text>
  </g>
}
