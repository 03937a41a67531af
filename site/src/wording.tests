import ./saltby

fn effect(on: Web, link: Link) -> Text {
  before = Experiment(on).skipped_ahead()
  effect_of(link, before, before.rewired(on.toggled(link)).skipped_ahead())
}

test "a swing too small to see is still reported" {
  expect explanation(:oscillating(Swing { site: :cat, low: 83, high: 83 }))
    == "There is no final ranking. The Cat Blog ends up swinging by less than a point forever."
}

test "a change is never given a final score, or compared with one, where there's none" {
  way_out = Link { from: :band, to: :tides }
  opened = saltby.with_circle.toggled(way_out)
  expect effect(opened, way_out) == "Cut Brass Band → Tide Table. The shares will keep oscillating."
  expect effect(saltby.with_both_traps, way_out)
    == "Added Brass Band → Tide Table. The Tide Table will settle at 1000."
}
