part of scores

// A score is under a point from its grains, and a part is under a point from its share of the
// score.
proof fn two_roundings(score: Int, whole: Int, part: Int, grains: Int) {
  require 0 <= grains <= whole and -whole < score * grains - part * whole < whole
  require (score * grains_per_point - whole).abs() < grains_per_point
  claim (part * grains_per_point - grains).abs() < 2 * grains_per_point
}
