part of web

// With the rest of `Web.choices` out of the way, these two are only algebra.
proof fn link_odds_are_right(on: Web, from: Site, choice: Choice, total: Int) {
  require choice.way == :link and on.links_out(from) > 0
  require choice.odds
    == (100 - on.jump_percent) * on.all_landings() * on.links_between(from, choice.to)
  require total == on.all_landings() * (100 * on.links_out(from))
  claim on.gives_odds(from, choice, total)
}

proof fn jump_odds_are_right(on: Web, from: Site, choice: Choice, total: Int) {
  require choice.way == :jump
  require choice.odds == on.jump_percent * max(on.links_out(from), 1) * on.landings_on(choice.to)
  require total
    == on.all_landings()
      * if on.links_out(from) == 0 { Int(on.jump_percent) } else { 100 * on.links_out(from) }
  claim on.gives_odds(from, choice, total)
}
