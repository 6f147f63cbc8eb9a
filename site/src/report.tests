import ./rules/episodes { Episode }
import ./rules/manual
import ./rules/remedies { Remedy }

const july_1 = 19_905

type Reading = Int where 0 <= it <= 9000

// The file is read with plain CSV, and then by the page's own reader, as if it had been pasted.
test "a spread adds up in the file, whatever its note holds" (
  total: Reading,
  weights: List<Reading>,
  note: Text,
) {
  remedy = each(Remedy.spread, :spread_evenly)
  if weights.is_empty() { return }
  span = List.filled_by(weights.size, i => Day {
    date: july_1 + i,
    written: if i == weights.size - 1 { Tenths(total) } else { none },
    automatic: Tenths(weights[i]),
  })

  if survey.obstacle(remedy, span) is not none { return }

  var decided = Ledger()
  episode = Episode { kind: :lumped, first: july_1, last: july_1 + span.size - 1 }
  decided.settle(Decision {
    episode,
    remedy,
    seen: ledger.seen_in(span),
    note: each("", "=1,\"\n") + note,
  })

  read = csv.rows(as_csv(survey.of(span, decided), Boundary {}, 0), ',')
  expect read.size == span.size + 1 and read.all(row => row.size == 12)

  pasted = manual.read(read.map(row => "{row[0]},{row[1]}\n").join(""), :day_first)
  expect pasted.problems == [] and pasted.entries.keys() == span.map(day => day.date)
  expect pasted.entries.values().sum(entry => Int(entry.amount else panic("a share is missing")))
    == total
}
