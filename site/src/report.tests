import ./rules/days { Partial }
import ./rules/episodes { Episode }
import ./rules/helpers { correct, july_1 }
import ./rules/manual
import ./rules/refusals
import ./rules/remedies { Remedy }

type Reading = Int where 0 <= it <= 9000

// The file is read with plain CSV, and then by the page's own reader, as if it had been pasted.
test "a spread adds up in the file, whatever its note holds" (
  total: Reading,
  weights: List<Reading>,
  note: Text,
) {
  (remedy, is_short) = each<(Remedy, Bool)>(
    (:spread, false),
    (:spread_evenly, false),
    (:spread, true),
    (:spread_lost_hours, true),
  )
  if weights.is_empty() { return }
  span = List.filled_by(weights.size, i => Day {
    date: july_1 + i,
    written: if i == weights.size - 1 { Tenths(total) } else { none },
    automatic: if is_short { none } else { Tenths(weights[i]) },
    partial: if is_short { Partial { lost_hours: 1, caught: weights[i] / 100 } } else { none },
    allowance: 1,
  })

  if refusals.on_own_days(remedy, span) is not none { return }

  var decided = Ledger()
  episode = Episode { kind: :lumped, first: july_1, last: july_1 + span.size - 1 }
  decided.settle(Decision {
    episode,
    remedy,
    seen: ledger.seen_in(span),
    note: each("", "=1,\"\n") + note,
  })

  read = csv.rows(as_csv(survey.of(span, decided), Boundary {}, 0), ',')
  expect read.size == span.size + 1 and read.all(row => row.size == 14)

  pasted = manual.read(read.map(row => "{row[0]},{row[1]}\n").join(""), :day_first)
  expect pasted.problems == [] and pasted.entries.keys() == span.map(day => day.date)
  expect pasted.entries.values().sum(entry => Int(entry.amount else panic("a share is missing")))
    == total
}

type Place = Int where 0 <= it < 6
type Step = decide(Place, Place, is_clog: Bool) | nudge(Place) | forget

// The gauges always agree, so the search raises nothing, and only a lapse can leave a day open.
test "a day is UNSETTLED just when the last decision on it is no longer in force" (
  steps: List<Step>,
) {
  var paired = List.filled_by(6, i => Day { date: july_1 + i, written: 100, automatic: 100 })
  var decided = Ledger(), latest = Map<(Int, Bool), Decision>()
  for step in steps {
    match step {
      :decide(one, other, is_clog) => {
        (first, last) = (min(one, other), max(one, other))
        decision = Decision {
          episode: Episode {
            kind: if is_clog { :clog } else { :mismatch },
            first: july_1 + first,
            last: july_1 + last,
          },
          remedy: if is_clog { :trust_gauge } else { :keep },
          seen: ledger.seen_in(paired[first..last + 1]),
        }

        for i in first..=last { latest[(i, is_clog)] = decision }

        decided.settle(decision)
      }
      :nudge(i) => paired[i].automatic = if paired[i].automatic == 100 { 101 } else { 100 }
      :forget => {
        found = survey.of(paired, decided)
        for decision in found.lapsed { decided.reopen(decision.episode) }

        latest.retain((_, decision) => found.items.any(item => item.decision == decision))
      }
    }

    found = survey.of(paired, decided)
    for i, row in csv.rows(as_csv(found, Boundary {}, 0), ',')[1..] {
      expect row[10].contains("UNSETTLED") == latest.any((key, decision) => {
        key.0 == i and not found.items.any(item => item.decision == decision)
      })
    }
  }
}

fn rows_of(paired: [Day], decided: Ledger) -> List<List<Text>> {
  csv.rows(as_csv(survey.of(paired, decided), Boundary {}, 0), ',')[1..].list()
}

test "a corrected day has its own origin, and says what the observer wrote" {
  (written, cell, entry) = each<(Tenths?, Str, Str)>(
    (1310, "131.0", "wrote 131.0 mm on line 2"),
    (0, "0.0", "wrote trace on line 2"),
    (none, "NA", "had no reading"),
  )
  day = Day { date: july_1, written, is_trace: written == 0, automatic: 128, line: 2 }
  var decided = Ledger()
  correct(edit decided, day, "13.1")
  expect rows_of([day], decided)[0][1..8] == [
    "13.1",
    "",
    "corrected",
    "2024-07-01",
    "Typed as a correction, where the observer {entry}",
    cell,
    "12.8",
  ]
}

test "a correction outranks a decision on its day, and its reason comes after that one's note" {
  day = Day { date: july_1, written: 1310, automatic: 128 }
  var decided = Ledger()
  correct(edit decided, day, "T")
  decided.settle(Decision {
    episode: Episode { kind: :mismatch, first: july_1, last: july_1 },
    remedy: each(Remedy.keep, :replace, :discard),
    seen: ledger.seen_in([day]),
    note: "Doubtful",
  })

  row = rows_of([day], decided)[0]
  expect row[1..4] == ["0.0", "yes", "corrected"] and row[11] == "Doubtful; Register"
}

type Entry = Int where 0 <= it < 4
type Change = settle(Place, Place, Remedy) | type_in(Place, Entry) | retype(Place, Entry)

const entries: List<Tenths?> = [none, 0, 300, 900]
const typed_depths: List<Text> = ["T", "0", "30", "45"]

fn tenths_of(cell: Str) -> Int {
  cell.replace(".", "").to_int() else panic("that isn't a depth")
}

// Nothing is refused here, so spreads and corrections meet in either order.
test "spreads add up among corrections, and taking one back leaves the file as it was" (
  changes: List<Change>,
  place: Place,
  depth: Entry,
) {
  var paired = List.filled_by(6, i => Day {
    date: july_1 + i,
    written: if i % 3 == 2 { 900 } else { none },
    automatic: 300,
  })

  var decided = Ledger()
  for change in [Change.settle(0, 2, :spread), :settle(3, 5, :spread_evenly)].list() + changes {
    match change {
      :settle(one, other, remedy) => {
        (first, last) = (min(one, other), max(one, other))
        episode = Episode { kind: :lumped, first: july_1 + first, last: july_1 + last }
        decided.settle(Decision { episode, remedy, seen: ledger.seen_in(paired[first..last + 1]) })
      }
      :type_in(i, entry) => correct(edit decided, paired[i], typed_depths[entry])
      :retype(i, entry) => paired[i].written = entries[entry]
    }

    rows = rows_of(paired, decided)
    for decision in decided.decisions {
      span =
        paired.filter(day => decision.scope().has(day.date)).map(day => rows[day.date - july_1])
      if span.any(row => row[3].starts_with("spread")) {
        expect span.sum(row => tenths_of(row[1])) == tenths_of(span[span.size - 1][6])
      }
    }

    if decided.corrections.standing_on(paired[place]) is not none { continue }
    correct(edit decided, paired[place], typed_depths[depth])
    expect rows_of(paired, decided)[place][3] == "corrected"
    decided.corrections.take_back(paired[place])
    expect rows_of(paired, decided) == rows
  }
}
