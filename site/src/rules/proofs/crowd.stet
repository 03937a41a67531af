part of crowd

proof fn each_move_arrives_once(moves: [Move]) {
  claim Site.all.sum(site => arriving(moves, site)) == moves.sum(move => move.grains)

  sum_by_rows_or_columns(
    Site.all,
    moves,
    (site, move) => if move.to == site { move.grains } else { 0 },
    site => arriving(moves, site),
    move => move.grains,
  )
}

// How one page's readers divided depends only on the moves that left that page.
proof fn others_make_no_difference(a: [Move], b: [Move], web: Web, from: Site, present: Int) {
  claim if divides_fairly(a, web, from, present) and b.all(move => move.from != from) {
    divides_fairly(a + b, web, from, present)
  }

  claim if divides_fairly(b, web, from, present) and a.all(move => move.from != from) {
    divides_fairly(a + b, web, from, present)
  }

  prove every to: Site {
    every way: Way {
      flow(a + b, from, to, way) == flow(a, from, to, way) + flow(b, from, to, way)
    }
  }

  prove if a.all(move => move.from != from) {
    every to: Site {
      every way: Way { flow(a, from, to, way) == 0 }
    }
  }

  prove if b.all(move => move.from != from) {
    every to: Site {
      every way: Way { flow(b, from, to, way) == 0 }
    }
  }
}
