// The sentences that depend on how an experiment is going.
import ../rules/changes { Change }
import ../rules/experiment { Experiment, Status, Swing }
import ../rules/marks { Mark }
import ../rules/scores { Source }
import ../rules/web { Link, Site, Web, town }

pub table headline(status: Status) -> Str {
  :settling       => "Still settling"
  :settled        => "Settled"
  :oscillating(_) => "The shares keep oscillating"
}

pub fn explanation(status: Status) -> Text {
  match status {
    :settling => "The shares are still moving, so there is no ranking yet."
    :settled => "Everyone keeps clicking, but the shares hold still. This is the final ranking."
    :oscillating(swing) => "There is no final ranking. {describe(swing)}"
  }
}

fn describe(swing: Swing) -> Text {
  range = if swing.low == swing.high {
    "by less than a point"
  } else {
    "between {swing.low} and {swing.high}"
  }

  "The {swing.site.title} ends up swinging {range} forever."
}

pub table ordinal(rank: Int) -> Text {
  1    => "1st"
  2    => "2nd"
  3    => "3rd"
  else => "{rank}th"
}

pub fn verdict_on_guess(guess: Site?, settled: Experiment) -> Text {
  site = guess else return "Would you have guessed it?"
  rank = settled.rank(site) else panic("The guess is judged on a web that settles.")
  if rank == 1 { return "You guessed it." }

  came = if settled.is_tied(site) { "tied for" } else { "came" }
  "Your guess, the {site.title}, {came} {ordinal(rank)} with {settled.scores().of(site).points}."
}

pub table source_name(source: Source) -> Text {
  :start      => "Started here"
  :link(site) => site.title
  :jumps      => "Random jumps"
  :stuck      => "Stuck here"
}

pub fn source_detail(source: Source, to: Site, on: Web) -> Text {
  match source {
    :start | :jumps => ""
    :stuck => "no way out"
    :link(from) if on.link_total(from) == 1 => "its only link"
    :link(from) if on.targets(from) == [to] => "all {on.link_total(from)} links"
    :link(from) => "{on.link_count(from, to)} of its {on.link_total(from)} links"
  }
}

// Why a score has no contributions. A link is listed even if it sent nobody, and so are jumps
// wherever they can land.
pub fn why_nothing_arrives(on: Web) -> Str {
  if on.jump_percent == 0 {
    "Nothing links here, and nobody jumps."
  } else {
    "Nothing links here, and jumps land only on trusted pages."
  }
}

pub const invitation = "Change a link, and see what it’s worth."

// The line beside Undo. The farm and trust have lines of their own.
pub fn notice_of(change: Change, before: Experiment, after: Experiment) -> Text {
  match change {
    :toggle_link(link) => effect_of(link, before.skipped_ahead(), after.skipped_ahead())
    :restore => "Saltby is as it was, with no farm and no trust."
    :undo => "Your last change is undone."
    :set_farm(_) | :toggle_trust(_) | :slide_size(_) | :slide_jumps(_) => invitation
  }
}

// What adding or cutting a link does to the page that it points to, in the long run.
fn effect_of(link: Link, before: Experiment, after: Experiment) -> Text {
  verb = if after.web.links.has(link) { "Added" } else { "Cut" }
  done = "{verb} {link.from.title} → {link.to.title}."
  if after.status != :settled { return "{done} The shares will keep oscillating." }

  (was, now) = (before.scores().of(link.to).points, after.scores().of(link.to).points)
  outlook = "{done} The {link.to.title} will settle at {now}"
  if before.status != :settled { return "{outlook}." }
  if now == was { "{outlook}, as before." } else { "{outlook}, instead of {was}." }
}

pub fn gain_sign(points: Int) -> Text {
  if points > 0 { "+{points}" } else if points < 0 { "−{-points}" } else { "" }
}

pub fn move_sign(places: Int) -> Text {
  if places > 0 { "▲{places}" } else if places < 0 { "▼{-places}" } else { "" }
}

pub fn spoken(mark: Mark) -> Text {
  var phrases = List<Text>()
  if mark.points != 0 {
    verb = if mark.points > 0 { "gained" } else { "lost" }
    phrases.push("{verb} {mark.points.abs().with_noun("point", "points")}")
  }

  if mark.places != 0 {
    way = if mark.places > 0 { "up" } else { "down" }
    phrases.push("{way} {mark.places.abs().with_noun("place", "places")}")
  }

  phrases.join(", ")
}

pub fn farm_worth(run: Experiment) -> Text {
  worth = run.farm_worth() else {
    why = if run.status is :oscillating(_) { "the shares" } else { "without it the shares would" }
    return "The farm’s worth is withheld, since {why} keep oscillating."
  }

  unit = if worth.points().abs() == 1 { "point" } else { "points" }
  outlook = "The {run.web.farm.owner.title} settles at {worth.with_farm} with it"
  "The farm is worth {worth.points()} {unit}. {outlook}, and {worth.without_farm} without."
}

pub fn effect_of_trust(on: Web) -> Text {
  if on.jump_percent == 0 {
    return "At 0% jumps, trust has no effect, since nobody jumps."
  }

  match town.filter(site => on.trusts(site)) {
    [] => "No page is trusted, so a jump can land on any page."
    [site] => "Every jump lands on the {site.title}."
    trusted => "Jumps land evenly on the {trusted.size} trusted pages, and nowhere else."
  }
}

// The jumps, the farm and the trust behind the closing table's last column.
pub fn settings_of(own: Web) -> Text {
  back = if own.farm.has_links_back { "with links back" } else { "without links back" }
  farm = if own.has_farm() {
    "The {own.farm.owner.title} has a farm of {own.farm.size.with_noun("page", "pages")}, {back}."
  } else {
    "It has no farm."
  }

  names = town.filter(site => own.trusts(site)).map(site => "the {site.title}")
  trusted = match names {
    [] => "no page"
    [name] => name
    [.., last] => "{names[..names.size - 1].join(", ")} and {last}"
  }

  "“Your web” has {own.jump_percent}% jumps, and trusts {trusted}. {farm}"
}
