// Finds what no slip explains: missing readings, and days on which the gauges are far apart.
import ./episodes { Episode, Finding }
import ./expectations { Pair, agree, least_false_dry }

// This is in tenths of a millimeter.
const least_mismatch = 100

const longest_doubtful_lump = 10

// Days in `taken` are left out.
pub fn find(pairs: [Pair], taken: [Episode]) -> List<Finding> {
  claim every finding in result { finding.episode.kind is not :clog }
  claim if are_consecutive(pairs) {
    every pair in pairs {
      if is_doubtful(pair) and is_free(pair, taken) { result.any(it => it.scope().has(pair.date)) }
    }
  }

  var found = List<Finding>(), at = 0
  while at < pairs.size {
    invariant if are_consecutive(pairs) {
      every i, pair in pairs {
        if i < at and is_doubtful(pair) and is_free(pair, taken) {
          found.any(it => it.scope().has(pair.date))
        }
      }
    }

    finding = starting_at(pairs[at..], taken)
    at += finding?.episode.size() else 1
    if finding is some(next) { found.push(next) }
  }

  found
}

pub spec fn are_consecutive(pairs: [Pair]) -> Bool {
  every i in 0..pairs.size { pairs[i].date == pairs[0].date + i }
}

pub fn is_doubtful(pair: Pair) -> Bool {
  pair.written is none or are_far_apart(pair) or may_hold_moved_rain(pair)
}

fn is_free(pair: Pair, taken: [Episode]) -> Bool { not taken.any(other => other.covers(pair.date)) }

fn starting_at(rest: [Pair], taken: [Episode]) -> Finding? {
  date = rest[0].date
  if not is_doubtful(rest[0]) or not is_free(rest[0], taken) { return none }
  if rest[0].written is none { return gap_at(rest, taken) }
  Finding { episode: Episode { kind: :mismatch, first: date, last: date } }
}

fn gap_at(rest: [Pair], taken: [Episode]) -> Finding {
  size =
    rest.find_where(pair => pair.written is not none or not is_free(pair, taken)) else rest.size
  first = rest[0].date
  if size <= longest_doubtful_lump and rest.get(size) is some(next) {
    if is_free(next, taken) and may_hold_earlier_rain(next) {
      return Finding { episode: Episode { kind: :lumped, first, last: next.date } }
    }
  }

  can_fill = rest[..size].any(pair => pair.expected is not none and pair.floor != 0)
  Finding {
    episode: Episode { kind: :skipped, first, last: rest[size - 1].date },
    suggestion: if can_fill { :fill } else { :keep },
  }
}

// The reading after a gap is in doubt unless the gauge accounts for it on its own day.
fn may_hold_earlier_rain(pair: Pair) -> Bool {
  written = pair.written else return false
  expected = pair.expected else return written > 0
  written > expected and not agree(written, expected)
}

// An observer who was a day late may have caught up by reading two days as one. It takes a total
// from the gauge to show that.
fn may_hold_moved_rain(pair: Pair) -> Bool {
  has_total = pair.expected is not none and pair.floor is none
  pair.follows_move and has_total and may_hold_earlier_rain(pair)
}

fn are_far_apart(pair: Pair) -> Bool {
  // A clog excuses a low figure from the gauge, but can't explain rain on a dry day.
  if pair.written == 0 and pair.clogged is some(caught) and differ(0, caught) { return true }
  (some(written), some(expected)) = (pair.written, pair.expected) else return false
  if pair.clogged is not none and written > expected { return false }

  // The lost hours could hold any amount, so a floor can only show that a reading is too low.
  if pair.floor is some(floor) {
    return floor > written and differ(written, floor) and differ(written, expected)
  }

  differ(written, expected)
}

fn differ(written: Int, caught: Int) -> Bool {
  if written == 0 { return caught >= least_false_dry }
  difference = (written - caught).abs()
  difference >= least_mismatch and difference * 10 >= max(written, caught) * 4
}
