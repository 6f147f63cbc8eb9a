// What the observer should have read on each day, going by the automatic gauge. The searches for
// slips and for leftovers both work from these pairs.
import time { DayNumber }
import ./catches
import ./days { Day }
import ./episodes { Episode }
import ./ledger { Decision }
import ./leftovers
import ./values

// It takes this many tenths of a millimeter in the gauge to put a written zero in doubt.
pub const least_false_dry = 50

// On a short day, `expected` takes the floor as though that were the total. Only the search for
// leftovers reads the last three fields. `clogged` is what the gauge caught on a day of a clog that
// has no scaled figure. `follows_move` is set on the next reading after a date that a move has
// filled from the gauge.
pub data Pair {
  date: DayNumber,
  written: Int?,
  expected: Int?,
  floor: Int? = none,
  clogged: Int? = none,
  follows_move: Bool = false,
}

// Neighboring gauges differ by up to 2 mm plus 15% with nothing wrong.
pub fn agree(a: Int, b: Int) -> Bool { (a - b).abs() <= 20 + max(a, b) * 15 / 100 }

// A missing reading, a zero against rain, or a reading far from the figure that the gauge can
// supply. The margins allow for any usual catch.
pub spec fn is_plainly_wrong(day: Day) -> Bool {
  written = day.written else return true
  (written == 0 and (day.logged() else 0) >= if day.trust is :sound { 60 } else { 50 })
    or (day.stand_in() is some(figure) and max(written, figure) >= 2 * min(written, figure) + 120)
}

// Whether each pair is for its day, and shows what's plainly wrong with it.
pub spec fn stand_for(pairs: [Pair], all: [Day]) -> Bool {
  pairs.size == all.size and every i, day in all {
    pairs[i].date == day.date and (not is_plainly_wrong(day) or leftovers.is_doubtful(pairs[i]))
  }
}

// One pair for each day, allowing for what the gauge was then catching.
pub fn of(all: [Day], clogged: [Episode]) -> List<Pair> {
  claim stand_for(result, all)

  usual = catches.usual(all)
  var percents = List<Int>.filled(all.size, usual)
  for clog in clogged {
    span = clog.days_in(all) else continue
    first = clog.first - all[0].date
    percents[first..first + span.size].fill(catches.typical(span) else continue)
  }

  List.filled_by(
    all.size,
    i => pair_for(all[i], if all[i].trust is :sound { usual } else { percents[i] }),
  )
}

fn pair_for(day: Day, percent: Int) -> Pair {
  if day.trust is :scaled(_) and day.stand_in() is some(scaled) {
    return Pair { date: day.date, written: day.written, expected: scaled }
  }

  Pair {
    date: day.date,
    written: day.written,
    expected: if percent < days.least_catch {
      none
    } else {
      day.logged().map(caught => caught * 100 / percent)
    },
    floor: day.floor(),
    clogged: if day.trust is :sound { none } else { day.logged() },
  }
}

// Marks the next reading after each date that "Move a day earlier" has filled.
pub fn after_moves(take pairs: List<Pair>, standing: [Decision], all: [Day]) -> List<Pair> {
  claim result.size == (old pairs).size
  claim every i, pair in result {
    pair == (old pairs)[i] or pair == Pair { ..(old pairs)[i], follows_move: true }
  }

  for decision in standing.filter(it => it.remedy is :move_earlier) {
    left = decision.episode.last - all[0].date
    if values.from_gauge(all[left]).amount is none { continue }
    if edit pairs[left + 1..].first_where(pair => pair.written is not none) is some(next) {
      next.follows_move = true
    }
  }

  pairs
}
