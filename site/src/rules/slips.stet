// Looks for the observer's slips: readings under the wrong date, and several days written as one.
// Every way to explain the figures is scored, and the best ones that don't overlap are kept.
import ./episodes { Episode, Finding, Kind }
import ./expectations { Pair, agree, least_false_dry }
import ./remedies { Remedy }

// These depths are in tenths of a millimeter.
const wet = 20
const least_gain_from_move = 100
const cost_of_moving_a_day = 10

const longest_swap = 4
const longest_run = 31

// `gain` is how much disagreement the explanation removes.
data Candidate { finding: Finding, gain: Int }

// Days in `taken` are left out.
pub fn find(pairs: [Pair], taken: [Episode]) -> List<Finding> {
  claim every finding in result { finding.episode.kind is not :clog }

  var claimed = taken.list(), found = List<Finding>()
  for candidate in candidates(pairs).sorted_by(it => (-it.gain, it.finding.episode.size())) {
    stretches = candidate.finding.scope().stretches()
    if episodes.any_clash(stretches, claimed) { continue }
    claimed += stretches
    found.push(candidate.finding)
  }

  found.sorted_by(finding => finding.episode.first)
}

fn candidates(pairs: [Pair]) -> List<Candidate> {
  claim every made in result { made.finding.episode.kind is not :clog }

  var all = List<Candidate>()
  for first in 0..pairs.size {
    if not could_begin_slip(pairs[first]) { continue }
    follows_gap = first > 0 and pairs[first - 1].written is none
    for last in first + 1..min(first + longest_run, pairs.size) {
      span = pairs[first..last + 1]
      if not follows_gap and as_lump(span) is some(lump) { all.push(lump) }
      if as_swap(span) is some(swap) { all.push(swap) }
      if as_shift(span, :move_earlier) is some(late) { all.push(late) }
      if as_shift(span, :move_later) is some(early) { all.push(early) }
    }
  }

  all
}

fn could_begin_slip(pair: Pair) -> Bool {
  written = pair.written else return true
  pair.expected is some(expected) and not agree(written, expected)
}

// Blanks or zeros, and then a reading that matches the gauge's total for all of those days.
fn as_lump(span: [Pair]) -> Candidate? {
  (before, last) = (span[..span.size - 1], span[span.size - 1])
  total = try last.written
  if total == 0 or before.any(has_rain) or span.any(pair => pair.expected is none) { return none }

  own_day = try last.expected
  all_days = span.sum(pair => pair.expected else 0)
  if not agree(total, all_days) or (total - all_days).abs() + wet > (total - own_day).abs() {
    return none
  }

  // It takes more to overrule a written zero. One wet day alone is more likely a wrong date.
  if before.any(pair => pair.written == 0) {
    wet_days = span.count(pair => (pair.expected else 0) >= wet)
    if wet_days < 2 or all_days - own_day < least_false_dry or agree(total, own_day) { return none }
  }

  gain = all_days - own_day + (total - own_day).abs() - (total - all_days).abs()
  candidate(span, :lumped, :spread, gain)
}

// Two entries that each fit the other's day. A blank fits one that had no rain to enter, so it's
// scored as a zero would be. It's still missing once it's been moved.
fn as_swap(span: [Pair]) -> Candidate? {
  if span.size > longest_swap { return none }
  first = Pair { ..span[0], written: span[0].written else 0 }
  last = Pair { ..span[span.size - 1], written: span[span.size - 1].written else 0 }
  after = (try misfit_if_moved(first, last)) + (try misfit_if_moved(last, first))
  as_move(span, :swap, misfit(first) + misfit(last), after)
}

// A run of readings that each match the day before, or each match the day after.
fn as_shift(span: [Pair], remedy: Remedy) -> Candidate? {
  (head, tail) = (span[..span.size - 1], span[1..])
  (moved, targets) = if remedy is :move_earlier { (tail, head) } else { (head, tail) }
  displaced = if remedy is :move_earlier { span[0] } else { span[span.size - 1] }
  if has_rain(displaced) or not has_rain(moved[0]) or not has_rain(moved[moved.size - 1]) {
    return none
  }

  var after = 0
  for i, pair in moved {
    if pair.written is none { return none }
    after += try misfit_if_moved(pair, targets[i])
  }

  if moved.count(pair => (pair.written else 0) >= wet) < 2 { return none }
  as_move(span, remedy, span.sum(misfit), after)
}

// A move has to remove two thirds of the disagreement, and enough of it not to be chance.
fn as_move(span: [Pair], remedy: Remedy, before: Int, after: Int) -> Candidate? {
  if before - after < least_gain_from_move or after * 3 > before { return none }
  candidate(span, :wrong_date, remedy, before - after - span.size * cost_of_moving_a_day)
}

fn misfit(pair: Pair) -> Int {
  (some(written), some(expected)) = (pair.written, pair.expected) else return 0
  (written - expected).abs()
}

// This is none if the reading wouldn't agree with the gauge on its new date.
fn misfit_if_moved(from: Pair, to: Pair) -> Int? {
  (written, expected) = (try from.written, try to.expected)
  if agree(written, expected) { (written - expected).abs() } else { none }
}

fn has_rain(pair: Pair) -> Bool { pair.written is some(amount) and amount > 0 }

fn candidate(span: [Pair], kind: Kind, suggestion: Remedy, gain: Int) -> Candidate {
  episode = Episode { kind, first: span[0].date, last: span[span.size - 1].date }
  Candidate { finding: Finding { episode, suggestion }, gain }
}
