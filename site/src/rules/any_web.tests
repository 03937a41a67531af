import ./saltby
import ./web { Farm, Link, Percent, TownSite, Web }

// Webs of every kind, from nearly empty ones to Saltby's with some changes.
pub data AnyWeb {
  is_from_saltby: Bool,
  changes: List<Link>,
  jump_percent: Percent?,
  farm: Farm?,
  trusted: List<TownSite>?,
}

pub fn AnyWeb.web(self) -> Web {
  var links: List<Link> = if @is_from_saltby { saltby.plain.links } else { [] }
  var built = Web { links, jump_percent: @jump_percent else 0, farm: @farm else Farm {} }
  for link in @changes { built = built.toggled(link) }

  Web { ..built, trusted: @trusted else [] }
}
