// The tiny web, and the rule by which a wanderer moves through it.

// The essay calls these pages, but in Stet that's the name of the outermost view. The link farm's
// twelve pages are all alike, so one site stands for them, and `pages` says so.
pub table Site | title: Str   | pages: Int {
  bait         | "Bait Shop"  | 1
  bakery       | "Bakery"     | 1
  band         | "Brass Band" | 1
  cat          | "Cat Blog"   | 1
  coupons      | "Coupon Hut" | 1
  ferry        | "Ferry"      | 1
  forum        | "Forum"      | 1
  gazette      | "Gazette"    | 1
  lighthouse   | "Lighthouse" | 1
  museum       | "Museum"     | 1
  tavern       | "Tavern"     | 1
  tides        | "Tide Table" | 1
  farm         | "Link Farm"  | 12
}

// The twelve invented pages.
pub const town: List<Site> = Site.all.filter(site => site != :farm)

pub data Link { from: Site, to: Site } where from != to and to != :farm

pub const farm_link = Link { from: :farm, to: :coupons }

pub type Percent = Int where 0 <= it <= 100

// `jump_percent` is how often a wanderer ignores the links, and goes to any page at random.
pub data Web { links: List<Link>, jump_percent: Percent = 0 }

// How a wanderer came to be where it is.
pub type Way = start | link | jump | stay

// One thing that a wanderer may do next. Its chance is its part of all the choices' odds.
pub data Choice { to: Site, way: Way, odds: Int }

pub fn Web.sites(self) -> List<Site> {
  Site.all.filter(site => site != :farm or @links.has(farm_link))
}

pub fn Web.has_link(self, from: Site, to: Site) -> Bool {
  @links.any(link => link.from == from and link.to == to)
}

pub fn Web.targets(self, from: Site) -> List<Site> { town.filter(to => @has_link(from, to)) }

pub fn Web.sources(self, to: Site) -> List<Site> { @sites().filter(from => @has_link(from, to)) }

pub fn Web.is_dead_end(self, site: Site) -> Bool { @targets(site).is_empty() }

// Cuts the link if it's there, and adds it if it isn't.
pub fn Web.toggled(self, link: Link) -> Web {
  claim result.links.has(link) != @links.has(link)
  claim every other: Link {
    other == link or result.links.has(other) == @links.has(other)
  }

  links = if @links.has(link) { @links.filter(other => other != link) } else { @links + [link] }
  Web { ..self, links }
}

// The dots, the scores and the forecast all take the wanderers' rule from here.
pub fn Web.choices(self, from: Site) -> List<Choice> {
  claim any choice in result { choice.odds > 0 }
  claim every choice in result { choice.odds >= 0 }
  claim every choice in result {
    if choice.way == :link { @has_link(from, choice.to) }
  }

  targets = @targets(from)
  if targets.is_empty() and @jump_percent == 0 { return [Choice { to: from, way: :stay, odds: 1 }] }

  // Links divide their chance among the targets, and jumps among all pages. Multiplying each by
  // the other's divisor keeps the odds whole. At a dead end only the jumps are left.
  link_odds = (100 - @jump_percent) * @sites().sum(site => site.pages)
  jump_odds = @jump_percent * max(targets.size, 1)
  links = targets.map(to => Choice { to, way: :link, odds: link_odds })
  jumps = @sites().map(to => Choice { to, way: :jump, odds: jump_odds * to.pages })
  if @jump_percent == 0 { links } else { links + jumps }
}
