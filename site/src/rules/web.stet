// The tiny web, and the rule by which a wanderer moves through it.
part proofs/web

// The essay calls these pages, but in Stet that's the name of the outermost view. The link farm's
// pages are all alike, so one site stands for them.
pub table Site | title: Str {
  bait         | "Bait Shop"
  bakery       | "Bakery"
  band         | "Brass Band"
  cat          | "Cat Blog"
  coupons      | "Coupon Hut"
  ferry        | "Ferry"
  forum        | "Forum"
  gazette      | "Gazette"
  lighthouse   | "Lighthouse"
  museum       | "Museum"
  tavern       | "Tavern"
  tides        | "Tide Table"
  farm         | "Link Farm"
}

// The twelve invented pages.
pub const town: List<Site> = Site.all.filter(site => site != :farm)

pub type TownSite = Site where it != :farm

// The farm's links aren't among these, so they can't be added or cut one at a time.
pub data Link { from: Site, to: Site } where from != to and from != :farm and to != :farm

pub const largest_farm = 50

pub type FarmSize = Int where 0 <= it <= largest_farm

// Each of its pages has one link, to the owner. At a size of 0 there's no farm.
pub data Farm { size: FarmSize = 0, owner: TownSite = :coupons, has_links_back: Bool = false }

pub type Percent = Int where 0 <= it <= 100

// `jump_percent` is how often a wanderer ignores the links, and goes to a page at random. That's
// one of the trusted pages, or any page if there are none.
pub data Web {
  links: List<Link>,
  jump_percent: Percent = 0,
  farm: Farm = Farm {},
  trusted: List<TownSite> = [],
}

// How a wanderer came to be where it is.
pub type Way = start | link | jump | stay

// One thing that a wanderer may do next. Its chance is its part of all the choices' odds.
pub data Choice { to: Site, way: Way, odds: Int }

// A chance of `parts` in `whole`.
pub spec data Chance { parts: Int, whole: Int }

// The wanderers' rule as the essay tells it, which the claims hold the code to.
pub spec fn Web.chance(self, from: Site, to: Site, way: Way) -> Chance {
  claim result.parts >= 0 and result.whole > 0

  links = @links_out(from)

  // At a dead end, a wanderer that ever jumps does so at once.
  jumping = if links == 0 and @jump_percent > 0 { 100 } else { Int(@jump_percent) }
  match way {
    :link if links > 0 => Chance {
      parts: (100 - jumping) * @links_between(from, to),
      whole: 100 * links,
    }
    :jump => Chance { parts: jumping * @landings_on(to), whole: 100 * @all_landings() }
    :stay if links == 0 and jumping == 0 and to == from => Chance { parts: 1, whole: 1 }
    else => Chance { parts: 0, whole: 1 }
  }
}

pub spec fn Web.links_between(self, from: Site, to: Site) -> Int {
  if from == :farm {
    if to == @farm.owner { Int(@farm.size) } else { 0 }
  } else if to == :farm {
    if from == @farm.owner and @farm.has_links_back { Int(@farm.size) } else { 0 }
  } else {
    if from != to and @links.has(Link { from, to }) { 1 } else { 0 }
  }
}

pub spec fn Web.links_out(self, from: Site) -> Int {
  opaque

  claim 0 <= result <= 61
  claim (result == 0) == every to: Site { @links_between(from, to) == 0 }

  Site.all.sum(to => @links_between(from, to))
}

// How many of the pages that a jump can land on are at this site, and in the whole web.
pub spec fn Web.landings_on(self, site: Site) -> Int {
  if @trusted.is_empty() {
    if site == :farm { Int(@farm.size) } else { 1 }
  } else {
    if site != :farm and @trusted.has(site) { 1 } else { 0 }
  }
}

pub spec fn Web.all_landings(self) -> Int {
  opaque

  claim 1 <= result <= 62

  Site.all.sum(site => @landings_on(site))
}

pub spec fn Web.includes(self, site: Site) -> Bool { site != :farm or @farm.size > 0 }

// Jumps go only to trusted pages, and nothing links to the farm.
pub spec fn Web.starves_farm(self) -> Bool {
  @jump_percent > 0 and not @trusted.is_empty() and not @farm.has_links_back
}

pub spec fn has_no_repeats(sites: [Site]) -> Bool {
  every later in 0..sites.size {
    every earlier in 0..later { sites[earlier] != sites[later] }
  }
}

pub fn Web.has_farm(self) -> Bool { @farm.size > 0 }

pub fn Web.without_farm(self) -> Web {
  claim not result.includes(:farm) and identical(result, Web { ..self, farm: result.farm })

  Web { ..self, farm: Farm { ..@farm, size: 0 } }
}

pub fn Web.sites(self) -> List<Site> {
  claim result == if @farm.size > 0 { Site.all } else { town }
  claim every site: Site { result.has(site) == @includes(site) }
  claim has_no_repeats(result)

  Site.all.filter(site => site != :farm or @has_farm())
}

pub fn Web.pages(self, site: Site) -> Int {
  if site == :farm { @farm.size } else { 1 }
}

pub fn Web.trusts(self, site: Site) -> Bool {
  claim result == (site != :farm and @trusted.has(site))

  @trusted.any(other => other == site)
}

// Trusts the page if it isn't trusted, and stops if it is.
pub fn Web.trust_toggled(self, site: TownSite) -> Web {
  claim every other: Site { result.trusts(other) == (@trusts(other) != (other == site)) }
  claim identical(result, Web { ..self, trusted: result.trusted })

  trusted = if @trusts(site) { @trusted.filter(other => other != site) } else { @trusted + [site] }
  Web { ..self, trusted }
}

// Where jumps land.
fn Web.landings(self) -> List<Site> {
  claim every site: Site { result.has(site) == (@landings_on(site) > 0) }
  claim every site in result { @pages(site) == @landings_on(site) }
  claim result.sum(site => @pages(site)) == @all_landings() and has_no_repeats(result)

  found =
    Site.all.filter(site => if @trusted.is_empty() { @pages(site) > 0 } else { @trusts(site) })
  prove found.sum(site => @pages(site)) == Site.all.sum(site => @landings_on(site))
  found
}

pub fn Web.link_count(self, from: Site, to: Site) -> Int {
  claim result == @links_between(from, to)

  is_from_farm = from == :farm and to == @farm.owner
  is_link_back = to == :farm and from == @farm.owner and @farm.has_links_back
  if is_from_farm or is_link_back { return @farm.size }

  if @links.any(link => link.from == from and link.to == to) { 1 } else { 0 }
}

pub fn Web.has_link(self, from: Site, to: Site) -> Bool {
  claim result == (@links_between(from, to) > 0)

  @link_count(from, to) > 0
}

pub fn Web.link_total(self, from: Site) -> Int {
  claim result == @links_out(from)

  Site.all.sum(to => @link_count(from, to))
}

pub fn Web.targets(self, from: Site) -> List<Site> {
  claim every to: Site { result.has(to) == @has_link(from, to) }
  claim result.sum(to => @links_between(from, to)) == @links_out(from) and has_no_repeats(result)
  claim result.size <= 12

  Site.all.filter(to => @has_link(from, to))
}

pub fn Web.sources(self, to: Site) -> List<Site> {
  claim every from: Site {
    result.has(from) == (@includes(from) and @has_link(from, to))
  }

  @sites().filter(from => @has_link(from, to))
}

pub fn Web.is_dead_end(self, site: Site) -> Bool {
  claim result == every to: Site { @links_between(site, to) == 0 }

  @targets(site).is_empty()
}

// Cuts the link if it's there, and adds it if it isn't.
pub fn Web.toggled(self, link: Link) -> Web {
  claim result.links.has(link) != @links.has(link)
  claim every other: Link {
    other == link or result.links.has(other) == @links.has(other)
  }

  claim identical(result, Web { ..self, links: result.links })

  links = if @links.has(link) { @links.filter(other => other != link) } else { @links + [link] }
  Web { ..self, links }
}

// The dots, the scores and the forecast all take the wanderers' rule from here.
pub fn Web.choices(self, from: Site) -> List<Choice> {
  claim never panics
  claim result.size <= 25 and result.sum(choice => choice.odds) <= 62 * 100 * 61
  claim any choice in result { choice.odds > 0 }
  claim every choice in result { choice.odds >= 0 }
  claim every choice in result {
    if choice.way == :link { @has_link(from, choice.to) }
  }

  claim every choice in result {
    if choice.way == :jump { @jump_percent > 0 and @landings_on(choice.to) > 0 }
  }

  claim if @starves_farm() { result.all(choice => choice.to != :farm) }

  // Nobody is sent out of the web.
  claim every choice in result { @includes(choice.to) or choice.to == from }

  // A page's links share its readers evenly, and jumps take their percentage.
  claim every choice in result { @gives_odds(from, choice, result.sum(other => other.odds)) }

  // None is listed twice, and none is left out.
  claim are_different(result)
  claim every to: Site {
    every way: Way {
      if @chance(from, to, way).parts > 0 { offers(result, to, way) }
    }
  }

  if @is_dead_end(from) and @jump_percent == 0 { return [Choice { to: from, way: :stay, odds: 1 }] }

  // Links divide their chance among themselves, and jumps among their pages. Multiplying each by
  // the other's divisor keeps the odds whole. At a dead end only the jumps are left.
  link_odds = (100 - @jump_percent) * @landings().sum(site => @pages(site))
  jump_odds = @jump_percent * max(@link_total(from), 1)
  links = @link_choices(from, link_odds)
  jumps = @jump_choices(jump_odds)

  // Both kinds of choice are measured against the same total.
  spec all_pages = @all_landings()
  spec total = link_odds * @links_out(from) + jump_odds * all_pages
  prove total
    == all_pages * if @links_out(from) == 0 { Int(@jump_percent) } else { 100 * @links_out(from) }
  prove total <= 62 * 100 * 61
  prove every choice in links { @gives_odds(from, choice, total) } by {
    link_odds_are_right(self, from, choice, total)
  }

  prove every choice in jumps { @gives_odds(from, choice, total) } by {
    jump_odds_are_right(self, from, choice, total)
  }

  // Whatever the rule allows is among them.
  prove every to: Site {
    if @chance(from, to, :link).parts > 0 {
      offers(links + jumps, to, :link) and offers(links, to, :link)
    }
  }

  prove every to: Site {
    if @chance(from, to, :jump).parts > 0 { @jump_percent > 0 and offers(links + jumps, to, :jump) }
  }

  if @jump_percent == 0 { links } else { links + jumps }
}

pub spec fn are_different(choices: [Choice]) -> Bool {
  every later in 0..choices.size {
    every earlier in 0..later {
      choices[earlier].to != choices[later].to or choices[earlier].way != choices[later].way
    }
  }
}

pub spec fn offers(choices: [Choice], to: Site, way: Way) -> Bool {
  any choice in choices { choice.to == to and choice.way == way }
}

// Whether a choice's part of `all_odds` is the chance that the rule gives it.
pub spec fn Web.gives_odds(self, from: Site, choice: Choice, all_odds: Int) -> Bool {
  chance = @chance(from, choice.to, choice.way)
  choice.odds * chance.whole == chance.parts * all_odds
}

fn Web.link_choices(self, from: Site, odds_per_link: Int) -> List<Choice> {
  proved require 0 <= odds_per_link <= 100 * 62
  claim never panics
  claim result.size <= 12
  claim result.sum(choice => choice.odds) == odds_per_link * @links_out(from)
  claim every choice in result {
    choice.way == :link
      and choice.odds == odds_per_link * @links_between(from, choice.to)
      and @has_link(from, choice.to)
  }

  claim every to: Site {
    if @has_link(from, to) { offers(result, to, :link) }
  }

  claim are_different(result)

  proof sum_scaled(
    @targets(from),
    odds_per_link,
    to => @link_count(from, to),
    to => odds_per_link * @link_count(from, to),
  )
  @targets(from).map(to => Choice { to, way: :link, odds: odds_per_link * @link_count(from, to) })
}

fn Web.jump_choices(self, odds_per_page: Int) -> List<Choice> {
  proved require 0 <= odds_per_page <= 100 * 61
  claim never panics
  claim result.size <= 13
  claim result.sum(choice => choice.odds) == odds_per_page * @all_landings()
  claim every choice in result {
    choice.way == :jump
      and choice.odds == odds_per_page * @landings_on(choice.to)
      and @landings_on(choice.to) > 0
  }

  claim every to: Site {
    if @landings_on(to) > 0 { offers(result, to, :jump) }
  }

  claim are_different(result)

  proof sum_scaled(@landings(), odds_per_page, to => @pages(to), to => odds_per_page * @pages(to))
  @landings().map(to => Choice { to, way: :jump, odds: odds_per_page * @pages(to) })
}
