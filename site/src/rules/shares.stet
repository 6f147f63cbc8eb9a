// Divides one reading among several days.
import ./amounts { Tenths }

// Splits `total` in proportion to `weights`. What's lost to rounding on one day is carried to the
// next, so the shares add up exactly.
pub fn split(total: Tenths, weights: [Tenths]) -> List<Tenths> {
  proved require weights.sum() > 0
  claim result.size == weights.size
  claim result.sum() == total

  // Each share is less than a tenth of a millimeter from its exact proportion.
  claim every i in 0..weights.size {
    -weights.sum() < result[i] * weights.sum() - total * weights[i] < weights.sum()
  }

  // No rain is put on a day that had none.
  claim every i in 0..weights.size {
    if weights[i] == 0 { result[i] == 0 }
  }

  whole = weights.sum(weight => Int(weight))

  // Starting from a half rounds each running total to the nearest tenth.
  var shares = List<Tenths>(), carry = whole / 2
  for at, weight in weights {
    invariant 0 <= carry < whole
    invariant shares.sum() * whole + carry == total * weights[..at].sum() + whole / 2

    due = Int(total) * weight + carry
    shares.push(due / whole)
    carry = due % whole
  }

  shares
}

// Gives each day its figure, and splits what's left of `total` in proportion to `weights`.
pub fn top_up(total: Tenths, figures: [Tenths], weights: [Tenths]) -> List<Tenths> {
  proved require figures.size == weights.size and figures.sum() <= total and weights.sum() > 0
  claim result.size == figures.size
  claim result.sum() == total

  // What each day gains is less than a tenth of a millimeter from its exact part of the rest.
  claim every i in 0..figures.size {
    (gain, rest) = (result[i] - figures[i], total - figures.sum())
    gain >= 0 and -weights.sum() < gain * weights.sum() - rest * weights[i] < weights.sum()
  }

  claim every i in 0..figures.size {
    if weights[i] == 0 { result[i] == figures[i] }
  }

  gains = split(total - figures.sum(figure => Int(figure)), weights)
  List.filled_by(figures.size, i => figures[i] + gains[i])
}

// Whether there's a tenth for each day that has a share or is short.
pub spec fn go_around(given: [Tenths], is_short: [Bool]) -> Bool {
  range_list(0, given.size).count(i => given[i] > 0 or is_short[i]) <= given.sum()
}

// Nothing shows that a short day was dry. So each that has no share gets a tenth from the largest,
// or the earliest of those. This is none if that would empty the largest.
pub fn with_no_dry_short_day(given: [Tenths], is_short: [Bool]) -> List<Tenths>? {
  proved require is_short.size == given.size
  claim (result is not none) == go_around(given, is_short)
  claim if result is some(shares) { shares.size == given.size and shares.sum() == given.sum() }
  claim if result is some(shares) {
    every i, share in shares {
      if given[i] > 0 {
        0 < share <= given[i]
      } else {
        share == if is_short[i] { 1 } else { 0 }
      }
    }
  }

  var shares = given.list()
  for at in 0..shares.size {
    invariant shares.size == given.size and shares.sum() == given.sum()
    invariant every i, share in shares {
      if given[i] > 0 {
        0 < share <= given[i]
      } else {
        share == if i < at and is_short[i] { 1 } else { 0 }
      }
    }

    if not is_short[at] or shares[at] > 0 { continue }
    largest = try shares.find_max_by(share => share)
    if shares[largest] < 2 {
      proof too_few(shares, given, is_short, given.size, at)
      return none
    }

    shares[largest] -= 1
    shares[at] = 1
  }

  // Each day that needs a tenth now has one, so there were enough to go around.
  proof enough(shares, given, is_short, given.size)
  shares
}

// With a tenth at most for each of the first days that need one, and none for the day at `dry`,
// there are fewer tenths than such days.
proof fn too_few(shares: [Tenths], given: [Tenths], is_short: [Bool], size: Int, dry: Int) {
  require 0 <= size <= shares.size and shares.size == given.size and is_short.size == given.size
  require every i, share in shares {
    share <= if given[i] > 0 or is_short[i] { 1 } else { 0 }
  }

  require 0 <= dry < shares.size and is_short[dry] and shares[dry] == 0
  claim shares[..size].sum() + (if dry < size { 1 } else { 0 })
    <= range_list(0, size).count(i => given[i] > 0 or is_short[i])

  if size > 0 { too_few(shares, given, is_short, size - 1, dry) }
}

// With a share for each of the first days that need one, there are as many tenths as such days.
proof fn enough(shares: [Tenths], given: [Tenths], is_short: [Bool], size: Int) {
  require 0 <= size <= shares.size and shares.size == given.size and is_short.size == given.size
  require every i, share in shares { share > 0 or not (given[i] > 0 or is_short[i]) }
  claim shares[..size].sum() >= range_list(0, size).count(i => given[i] > 0 or is_short[i])

  if size > 0 { enough(shares, given, is_short, size - 1) }
}

expect with_no_dry_short_day([0, 5, 0, 5], [true, false, false, false]) == [1, 4, 0, 5]
expect with_no_dry_short_day([0, 2, 0, 2], [true, true, true, false]) == [1, 1, 1, 1]
expect with_no_dry_short_day([0, 1, 1], [true, false, false]) is none
expect top_up(1000, [300, 0, 100], [0, 1, 2]) == [300, 200, 500]
expect split(100, [1, 1, 1]) == [33, 34, 33]
expect split(873, [120, 0, 450, 300]) == [120, 0, 452, 301]
expect split(1, [5, 5, 5]) == [0, 1, 0]
expect split(0, [3, 4]) == [0, 0]
