// What each page looks like, and what it's about.
import icons
import ../rules/web { Site }

// What a trusted page wears, on the map and in the list.
pub const trust_mark = icons.shield_check

pub table icon(site: Site) -> icons.Drawing {
  :bait       => icons.fish
  :bakery     => icons.croissant
  :band       => icons.drum
  :cat        => icons.cat
  :coupons    => icons.ticket_percent
  :ferry      => icons.ship
  :forum      => icons.messages_square
  :gazette    => icons.newspaper
  :lighthouse => icons.tower_control
  :museum     => icons.landmark
  :tavern     => icons.beer
  :tides      => icons.anchor
  :farm       => icons.files
}

pub table blurb(site: Site) -> Str {
  :bait       => "Worms, by the pint"
  :bakery     => "Sold out by nine"
  :band       => "Rehearses at the Tavern"
  :cat        => "One cat, many opinions"
  :coupons    => "Begs everyone for links"
  :ferry      => "Timetables and apologies"
  :forum      => "Mostly about parking"
  :gazette    => "All the news, weekly"
  :lighthouse => "The keeper’s quiet diary"
  :museum     => "Two rooms of rope"
  :tavern     => "Quiz night on Thursdays"
  :tides      => "High, low, high, low"
  :farm       => "Twelve pages of nothing"
}
