// The links of Saltby, an invented harbor town, and the versions of them that the essay visits.
import ./web { Farm, Link, Site, Web, town }

pub const usual_jump_percent = 15

table links_out(site: Site) -> List<Site> {
  :bait or :bakery or :cat or :farm => [:coupons]
  :band                             => [:tavern, :tides]
  :coupons                          => [:gazette]
  :ferry                            => [:bait, :coupons, :tavern]
  :forum                            => [:bakery, :cat, :coupons]
  :gazette                          => [:lighthouse, :tavern]
  :lighthouse                       => [:museum, :tides]
  :museum                           => [:bakery, :forum]
  :tavern                           => [:band, :ferry, :gazette]
  :tides                            => [:gazette]
}

pub const plain = Web { links: town.flat_map(from => links_out(from).map(to => Link { from, to })) }
pub const with_dead_end = Web { links: plain.links.filter(link => link.from != :tides) }
pub const with_circle = Web { links: plain.links.filter(link => not leaves_circle(link)) }
pub const with_both_traps = Web { links: with_circle.links.filter(link => link.from != :tides) }
pub const rescued = Web { ..with_both_traps, jump_percent: usual_jump_percent }
pub const with_jumps = Web { ..plain, jump_percent: usual_jump_percent }
pub const with_farm = Web { ..with_jumps, farm: Farm { size: 12, owner: :coupons } }

fn leaves_circle(link: Link) -> Bool {
  link.from is :band | :tavern and link.to is not :band | :tavern
}

// Whether there's nothing for restoring Saltby to do.
pub fn is_untouched(on: Web) -> Bool {
  changes(on).is_empty() and on.farm == plain.farm and on.trusted.is_empty()
}

// The links that a web has gained or lost since it was Saltby's.
pub fn changes(rewired: Web) -> List<Link> {
  gained = rewired.links.filter(link => not plain.links.has(link))
  lost = plain.links.filter(link => not rewired.links.has(link))
  gained + lost
}
