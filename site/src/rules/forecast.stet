// What becomes of a crowd in the end. Watching it for a while can't tell, since even on twelve
// pages a crowd can take millions of clicks to settle.
import ./crowd { Crowd, all_grains }
import ./web { Site, Web }

// The forecast looks 2^40 clicks ahead, which is about a trillion.
const doublings = 40

// chances[a][b] is the chance that a wanderer at site a ends up at site b.
type Chances = List<List<F64>>

// The crowd after so many clicks that it's either steady, or going round a cycle for good. Floating
// point only proposes where it is. The last click is a real one, so every share has its moves.
pub fn long_run(start: Crowd, web: Web) -> Crowd {
  claim result.fits(web)
  claim if web.starves_farm() { crowd.arriving(result.moves, :farm) == 0 }

  var chances = after_one_click(web)
  for _ in 0..doublings {
    chances = chances.map(row => normalized(carried(row, chances)))
  }

  // With jumps, the start only decides how the last grain is rounded, but that can decide a spare
  // point. A fixed start gives a farm that trust has starved the very same forecast as no farm.
  origin = if web.jump_percent > 0 and not web.trusted.is_empty() {
    crowd.spread_evenly(web.without_farm())
  } else {
    start
  }

  shares = carried(Site.all.map(site => F64(origin.at(site))), chances)
  weights = web.sites().map(site => shares[Int(site)].round().to_int_clamped(0, all_grains))
  proposed = crowd.placed(web.sites(), weights)
  prove proposed.is_inside(web)
  proposed.after_click(web)
}

fn after_one_click(web: Web) -> Chances {
  Site.all.map(from => {
    var odds = List.filled(Site.all.size, 0.0)
    for choice in web.choices(from) { odds[Int(choice.to)] += F64(choice.odds) }
    normalized(odds)
  })
}

fn carried(shares: [F64], chances: Chances) -> List<F64> {
  var arrived = List.filled(shares.size, 0.0)
  for from, share in shares {
    for to, chance in chances[from] { arrived[to] += share * chance }
  }

  arrived
}

// Without this, each doubling would double the rounding error too.
fn normalized(odds: [F64]) -> List<F64> {
  total = odds.sum()
  odds.map(part => part / total)
}
