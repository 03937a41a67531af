// The tiny web, and the rule by which a wanderer moves through it.

// The essay calls these pages, but in Stet that's the name of the outermost view. The link farm's
// twelve pages are all alike, so one site stands for them, and `pages` says so.
pub table Site | title: Str   | pages: Int {
  bait         | "Bait Shop"  | 1
  bakery       | "Bakery"     | 1
  band         | "Brass Band" | 1
  cat          | "Cat Blog"   | 1
  coupons      | "Coupon Hut" | 1
  ferry        | "Ferry"      | 1
  forum        | "Forum"      | 1
  gazette      | "Gazette"    | 1
  lighthouse   | "Lighthouse" | 1
  museum       | "Museum"     | 1
  tavern       | "Tavern"     | 1
  tides        | "Tide Table" | 1
  farm         | "Link Farm"  | 12
}

// The twelve invented pages.
pub const town: List<Site> = Site.all.filter(site => site != :farm)

pub data Link { from: Site, to: Site } where from != to and to != :farm

pub const farm_link = Link { from: :farm, to: :coupons }

pub type Percent = Int where 0 <= it <= 100

// `jump_percent` is how often a wanderer ignores the links, and goes to any page at random.
pub data Web { links: List<Link>, jump_percent: Percent = 0 }

// How a wanderer came to be where it is.
pub type Way = start | link | jump | stay

// One thing that a wanderer may do next. Its chance is its part of all the choices' odds.
pub data Choice { to: Site, way: Way, odds: Int }

// A chance of `parts` in `whole`.
pub spec data Chance { parts: Int, whole: Int }

// The wanderers' rule as the essay tells it, which the claims hold the code to.
pub spec fn Web.chance(self, from: Site, to: Site, way: Way) -> Chance {
  claim result.parts >= 0 and result.whole > 0

  links = @links_out(from)
  all_pages = if @includes(:farm) { 24 } else { 12 }

  // At a dead end, a wanderer that ever jumps does so at once.
  jumping = if links == 0 and @jump_percent > 0 { 100 } else { Int(@jump_percent) }
  match way {
    :link if links > 0 and @has_link(from, to) => Chance {
      parts: 100 - jumping,
      whole: 100 * links,
    }
    :jump if @includes(to) => Chance { parts: jumping * to.pages, whole: 100 * all_pages }
    :stay if links == 0 and jumping == 0 and to == from => Chance { parts: 1, whole: 1 }
    else => Chance { parts: 0, whole: 1 }
  }
}

pub spec fn Web.links_out(self, from: Site) -> Int { town.count(to => @has_link(from, to)) }

// The farm is only part of a web that has its link.
pub spec fn Web.includes(self, site: Site) -> Bool { site != :farm or @links.has(farm_link) }

pub spec fn has_no_repeats(sites: [Site]) -> Bool {
  every later in 0..sites.size {
    every earlier in 0..later { sites[earlier] != sites[later] }
  }
}

pub fn Web.sites(self) -> List<Site> {
  claim result == if @links.has(farm_link) { Site.all } else { town }
  claim every site: Site { result.has(site) == @includes(site) }
  claim has_no_repeats(result)
  claim result.sum(site => site.pages) == if @includes(:farm) { 24 } else { 12 }

  Site.all.filter(site => site != :farm or @links.has(farm_link))
}

pub fn Web.has_link(self, from: Site, to: Site) -> Bool {
  claim result == (from != to and to != :farm and @links.has(Link { from, to }))

  @links.any(link => link.from == from and link.to == to)
}

pub fn Web.targets(self, from: Site) -> List<Site> {
  claim every to: Site { result.has(to) == @has_link(from, to) }
  claim result.size == @links_out(from) and has_no_repeats(result)

  town.filter(to => @has_link(from, to))
}

pub fn Web.sources(self, to: Site) -> List<Site> {
  claim every from: Site {
    result.has(from) == (@includes(from) and @has_link(from, to))
  }

  @sites().filter(from => @has_link(from, to))
}

pub fn Web.is_dead_end(self, site: Site) -> Bool {
  claim result == every link in @links { link.from != site }

  @targets(site).is_empty()
}

// Cuts the link if it's there, and adds it if it isn't.
pub fn Web.toggled(self, link: Link) -> Web {
  claim result.links.has(link) != @links.has(link)
  claim every other: Link {
    other == link or result.links.has(other) == @links.has(other)
  }

  claim result.jump_percent == @jump_percent

  links = if @links.has(link) { @links.filter(other => other != link) } else { @links + [link] }
  Web { ..self, links }
}

// The dots, the scores and the forecast all take the wanderers' rule from here.
pub fn Web.choices(self, from: Site) -> List<Choice> {
  claim never panics
  claim result.size <= 25 and result.sum(choice => choice.odds) <= 24 * 100 * 12
  claim any choice in result { choice.odds > 0 }
  claim every choice in result { choice.odds >= 0 }
  claim every choice in result {
    if choice.way == :link { @has_link(from, choice.to) }
  }

  // Nobody is sent out of the web.
  claim every choice in result { @includes(choice.to) or choice.to == from }

  // A page's links share its readers evenly, and jumps take their percentage.
  claim every choice in result { @gives_odds(from, choice, result.sum(other => other.odds)) }

  // None is listed twice, and none is left out.
  claim are_different(result)
  claim every to: Site {
    every way: Way {
      if @chance(from, to, way).parts > 0 { offers(result, to, way) }
    }
  }

  targets = @targets(from)
  if targets.is_empty() and @jump_percent == 0 { return [Choice { to: from, way: :stay, odds: 1 }] }

  // Links divide their chance among the targets, and jumps among all pages. Multiplying each by
  // the other's divisor keeps the odds whole. At a dead end only the jumps are left.
  link_odds = (100 - @jump_percent) * @sites().sum(site => site.pages)
  jump_odds = @jump_percent * max(targets.size, 1)
  links = link_choices(targets, link_odds)
  jumps = jump_choices(@sites(), jump_odds)

  // Both kinds of choice are measured against the same total.
  spec all_pages = if @includes(:farm) { 24 } else { 12 }
  spec total = link_odds * targets.size + jump_odds * all_pages
  prove link_odds == (100 - @jump_percent) * all_pages
  prove total
    == all_pages * if targets.is_empty() { Int(@jump_percent) } else { 100 * targets.size }
  prove every choice in links { @gives_odds(from, choice, total) }
  prove every choice in jumps { @gives_odds(from, choice, total) }

  // Whatever the rule allows is among them.
  prove every to: Site {
    if @chance(from, to, :link).parts > 0 {
      offers(links + jumps, to, :link) and offers(links, to, :link)
    }
  }

  prove every to: Site {
    if @chance(from, to, :jump).parts > 0 { @jump_percent > 0 and offers(links + jumps, to, :jump) }
  }

  prove every to: Site {
    @chance(from, to, :stay).parts == 0 and @chance(from, to, :start).parts == 0
  }

  if @jump_percent == 0 { links } else { links + jumps }
}

pub spec fn are_different(choices: [Choice]) -> Bool {
  every later in 0..choices.size {
    every earlier in 0..later {
      choices[earlier].to != choices[later].to or choices[earlier].way != choices[later].way
    }
  }
}

pub spec fn offers(choices: [Choice], to: Site, way: Way) -> Bool {
  any choice in choices { choice.to == to and choice.way == way }
}

// Whether a choice's part of `all_odds` is the chance that the rule gives it.
pub spec fn Web.gives_odds(self, from: Site, choice: Choice, all_odds: Int) -> Bool {
  chance = @chance(from, choice.to, choice.way)
  choice.odds * chance.whole == chance.parts * all_odds
}

fn link_choices(targets: [Site], odds: Int) -> List<Choice> {
  claim result.sum(choice => choice.odds) == odds * targets.size
  claim every choice in result {
    choice.way == :link and choice.odds == odds and targets.has(choice.to)
  }

  claim every to in targets { offers(result, to, :link) }
  claim if has_no_repeats(targets) { are_different(result) }

  targets.map(to => Choice { to, way: :link, odds })
}

fn jump_choices(sites: [Site], odds_per_page: Int) -> List<Choice> {
  claim result.sum(choice => choice.odds) == odds_per_page * sites.sum(site => site.pages)
  claim every choice in result {
    choice.way == :jump and choice.odds == odds_per_page * choice.to.pages and sites.has(choice.to)
  }

  claim every to in sites { offers(result, to, :jump) }
  claim if has_no_repeats(sites) { are_different(result) }

  sites.map(to => Choice { to, way: :jump, odds: odds_per_page * to.pages })
}
