// The observer's record, with one reading for each date.
import time { DayNumber }
import ./amounts { Tenths }
import ./cells { DateOrder }
import ./remarks { Count }
import ./rows { Fault, Problem, Row, Rows, Terms }

// The wettest day ever measured had 1,825 mm.
const deepest_microns = 2_000_000

// 999.9 is a common code for no reading, and a depth that a monsoon can just about reach.
const doubtful_microns = 999_900

// What the observer wrote on one line. A trace is too little to measure, and counts as 0.0.
pub data Entry { line: Int, amount: Tenths?, is_trace: Bool = false }

pub data Record {
  entries: Map<DayNumber, Entry>,
  problems: List<Problem>,
  costly: List<Count> = [],
}

// Whether a row gives this many tenths.
spec fn says(row: Row, tenths: Int) -> Bool {
  match row.depth {
    :missing => false
    :trace => tenths == 0
    :measured(microns) => microns == tenths * 100
  }
}

// Whether a date has rows, and they all give this many tenths.
spec fn all_say(usable: [Row], date: DayNumber, tenths: Int) -> Bool {
  usable.any(row => row.day == date) and usable.all(row => row.day != date or says(row, tenths))
}

spec fn is_doubted(found: Rows, date: DayNumber) -> Bool {
  found.doubted.any(stamp => stamp.day == date)
}

fn is_timed_reading(row: Row) -> Bool { row.time is not none and row.depth is not :missing }

spec fn is_read_twice(usable: [Row], date: DayNumber) -> Bool {
  any one in usable {
    one.day == date and is_timed_reading(one) and any other in usable {
      other.day == date and is_timed_reading(other) and other.time != one.time
    }
  }
}

// A date whose lines disagree has no reading, since nothing says which of them is right.
pub fn read(text: Str, order: DateOrder, called_harmless: Set<Text> = Set()) -> Record {
  spec given = rows.read(text, Terms { order, gauge: :hand_read, called_harmless })

  // A date has a reading only if a line gives it, and no line leaves room for doubt.
  claim every date, entry in result.entries {
    if entry.amount is some(tenths) {
      all_say(given.usable, date, tenths) and not is_doubted(given, date)
    }
  }

  // One reading never stands for two that were taken at different times.
  claim every date, entry in result.entries {
    entry.amount is none or not is_read_twice(given.usable, date)
  }

  // Any such reading is used, unless it's 999.9 or over 2,000 mm.
  claim every row in given.usable {
    every tenths in 0..=20_000 {
      if tenths != 9999
          and all_say(given.usable, row.day, tenths)
          and not is_doubted(given, row.day)
          and not is_read_twice(given.usable, row.day) {
        result.entries.get(row.day)?.amount == tenths
      }
    }
  }

  // The page shows a trace as dry, so a missing reading is never marked as one.
  claim every _, entry in result.entries {
    if entry.is_trace { entry.amount == 0 }
  }

  found = rows.read(text, Terms { order, gauge: :hand_read, called_harmless })
  doubted = Set.of(found.doubted.map(stamp => stamp.day))
  read_twice = dates_read_twice(found.usable)
  var entries = Map<DayNumber, Entry>(), problems = found.problems
  for at, row in found.usable {
    invariant every i in 0..at { entries.has(given.usable[i].day) }
    invariant every _, kept in entries {
      if kept.is_trace { kept.amount == 0 }
    }

    invariant every date, kept in entries {
      if kept.amount is some(tenths) {
        all_say(given.usable[..at], date, tenths)
          and not doubted.has(date)
          and not read_twice.has(date)
      }
    }

    invariant every date, kept in entries {
      every tenths in 0..=20_000 {
        if tenths != 9999
            and all_say(given.usable, date, tenths)
            and not doubted.has(date)
            and not read_twice.has(date) {
          kept.amount == tenths
        }
      }
    }

    entry = entry_for(row, doubted.has(row.day), read_twice.has(row.day)) catch fault {
      problems.push(Problem { line: row.line, fault })
      entries.get_or_insert(row.day, Entry { line: row.line, amount: none }).withdraw()
      continue
    }

    edit first = entries.get_or_insert(row.day, entry)
    if first.amount != entry.amount {
      first.withdraw()
      problems.push(Problem { line: row.line, fault: :conflict })
    }
  }

  // A reading that's lost to a remark is a missing day, and doesn't shorten the record.
  spec from_rows = entries
  for (date, line) in found.cancelled_at_ends() {
    invariant every row in given.usable { entries.get(row.day) == from_rows.get(row.day) }

    _ = entries.get_or_insert(date, Entry { line, amount: none })
  }

  Record { entries, problems: problems.sorted_by(problem => problem.line), costly: found.costly }
}

// The later reading may be more rain, or the same rain again, so they aren't added.
fn dates_read_twice(usable: [Row]) -> Set<DayNumber> {
  claim every date: DayNumber { result.has(date) == is_read_twice(usable, date) }

  timed = usable.filter(is_timed_reading)
  last_times = Map.of(timed, row => (row.day, row.time))
  earlier = timed.filter(row => last_times.get(row.day) != some(row.time))
  prove every row in earlier {
    any other in usable {
      other.day == row.day and is_timed_reading(other) and other.time != row.time
    }
  }

  prove every row in earlier { is_read_twice(usable, row.day) }
  Set.of(earlier.map(row => row.day))
}

fn Entry.withdraw(edit self) { (@amount, @is_trace) = (none, false) }

fn entry_for(row: Row, is_in_doubt: Bool, has_two_times: Bool) -> Entry {
  claim if succeeds { (result.amount is none) == (row.depth is :missing) }

  if is_in_doubt { fail Fault.in_doubt }
  if has_two_times { fail Fault.two_times }
  line = row.line
  match row.depth {
    :missing => Entry { line, amount: none }
    :trace => Entry { line, amount: 0, is_trace: true }
    :measured(microns) => {
      if microns > deepest_microns or microns == doubtful_microns { fail Fault.too_deep }
      if microns % 100 != 0 { fail Fault.too_fine }
      Entry { line, amount: microns / 100 }
    }
  }
}
