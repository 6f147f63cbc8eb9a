// Divides one reading among several days.
import ./amounts { Tenths }

// Splits `total` in proportion to `weights`. What's lost to rounding on one day is carried to the
// next, so the shares add up exactly.
pub fn split(total: Tenths, weights: [Tenths]) -> List<Tenths> {
  proved require weights.sum() > 0
  claim result.size == weights.size
  claim result.sum() == total

  // Each share is less than a tenth of a millimeter from its exact proportion.
  claim every i in 0..weights.size {
    -weights.sum() < result[i] * weights.sum() - total * weights[i] < weights.sum()
  }

  // No rain is put on a day that had none.
  claim every i in 0..weights.size {
    if weights[i] == 0 { result[i] == 0 }
  }

  whole = weights.sum(weight => Int(weight))

  // Starting from a half rounds each running total to the nearest tenth.
  var shares = List<Tenths>(), carry = whole / 2
  for at, weight in weights {
    invariant 0 <= carry < whole
    invariant shares.sum() * whole + carry == total * weights[..at].sum() + whole / 2

    due = Int(total) * weight + carry
    shares.push(due / whole)
    carry = due % whole
  }

  shares
}

expect split(100, [1, 1, 1]) == [33, 34, 33]
expect split(873, [120, 0, 450, 300]) == [120, 0, 452, 301]
expect split(1, [5, 5, 5]) == [0, 1, 0]
expect split(0, [3, 4]) == [0, 0]
