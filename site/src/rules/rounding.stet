// Divides a whole number in proportion to some weights, with nothing lost or gained by rounding.

// Two numbers of this size can be multiplied without overflow.
const largest = 3_000_000_000

// Every part is rounded down, and what's left over goes to those that lost most by it.
pub fn apportion(total: Int, weights: [Int]) -> List<Int> {
  require total >= 0 and weights.sum() > 0 and weights.all(weight => weight >= 0)
  require total <= largest and weights.sum() <= largest
  claim never panics
  claim terminates
  claim result.size == weights.size and result.sum() == total
  claim every part in result { part >= 0 }

  // Each part is less than 1 away from its exact share.
  claim every i in 0..weights.size {
    -weights.sum() < total * weights[i] - result[i] * weights.sum() < weights.sum()
  }

  // Rounding never puts a lighter weight ahead of a heavier one.
  claim every i in 0..weights.size {
    every j in 0..weights.size {
      if weights[i] > weights[j] { result[i] >= result[j] }
    }
  }

  // What a part is still owed is a fraction, which is kept here multiplied by `whole`.
  whole = weights.sum()
  var parts = List<Int>(), owed = List<Int>()
  for done, weight in weights {
    invariant parts.size == done and owed.size == done
    invariant parts.sum() * whole + owed.sum() == total * weights[..done].sum()
    invariant every i in 0..done { parts[i] * whole + owed[i] == total * weights[i] }
    invariant every i in 0..done { parts[i] >= 0 and 0 <= owed[i] < whole }

    parts.push(total * weight / whole)
    owed.push(total * weight % whole)
  }

  while parts.sum() < total {
    invariant parts.size == weights.size and owed.size == weights.size
    invariant parts.sum() <= total and owed.sum() == (total - parts.sum()) * whole
    invariant every i in 0..parts.size { parts[i] * whole + owed[i] == total * weights[i] }
    invariant every i in 0..parts.size { parts[i] >= 0 and -whole < owed[i] < whole }
    invariant every i in 0..owed.size {
      every j in 0..owed.size { owed[i] - owed[j] <= whole }
    }

    next = position_of_largest(owed)
    prove owed[next] > 0
    parts[next] += 1
    owed[next] -= whole
  }

  parts
}

fn position_of_largest(numbers: [Int]) -> Int {
  require not numbers.is_empty()
  claim 0 <= result < numbers.size
  claim every number in numbers { number <= numbers[result] }

  var best = 0
  for i, number in numbers {
    if number > numbers[best] { best = i }
  }

  best
}
