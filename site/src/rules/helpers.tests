import ./amounts { Tenths }
import ./days { Day }

// Days that are dated from 0, given each gauge's depths.
pub fn days_of(written: [Tenths?], automatic: [Tenths?]) -> List<Day> {
  expect written.size == automatic.size
  List.filled_by(written.size, i => Day { date: i, written: written[i], automatic: automatic[i] })
}
