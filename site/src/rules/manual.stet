// The observer's record, with one reading for each date.
import time { DayNumber }
import ./amounts { Tenths }
import ./cells { DateOrder, Depth }
import ./rows { Fault, Problem }

// The wettest day ever measured had 1,825 mm.
const deepest_microns = 2_000_000

// 999.9 is a common code for no reading, and a depth that a monsoon can just about reach.
const doubtful_microns = 999_900

// What the observer wrote on one line. A trace is too little to measure, and counts as 0.0.
pub data Entry { line: Int, amount: Tenths?, is_trace: Bool = false }

pub data Record { entries: Map<DayNumber, Entry>, problems: List<Problem> }

// A date whose lines disagree has no reading, since nothing says which of them is right.
pub fn read(text: Str, order: DateOrder) -> Record {
  found = rows.read(text, order)
  var entries = Map<DayNumber, Entry>(), problems = found.problems
  for row in found.usable {
    entry = entry_for(row.line, row.depth) catch fault {
      problems.push(Problem { line: row.line, fault })
      Entry { line: row.line, amount: none }
    }

    edit first = entries.get_or_insert(row.day, entry)
    if first.amount != entry.amount {
      first = Entry { line: first.line, amount: none }
      problems.push(Problem { line: row.line, fault: :conflict })
    }
  }

  Record { entries, problems: problems.sorted_by(problem => problem.line) }
}

fn entry_for(line: Int, depth: Depth) -> Entry {
  claim if succeeds { (result.amount is none) == (depth is :missing) }

  match depth {
    :missing => Entry { line, amount: none }
    :trace => Entry { line, amount: 0, is_trace: true }
    :measured(microns) => {
      if microns > deepest_microns or microns == doubtful_microns { fail Fault.too_deep }
      if microns % 100 != 0 { fail Fault.too_fine }
      Entry { line, amount: microns / 100 }
    }
  }
}
