// The automatic gauge's record, with one depth for each hour.
import time { DayNumber }
import ./amounts { Microns }
import ./cells { ClockTime, DateOrder, Depth, minutes_in_day }
import ./remarks { Count }
import ./rows { Fault, Problem, Row, Rows, Terms }

pub type Minute = Int where 0 <= it < 60

// Hours are numbered by their stamps, from the start of 1970 on the logger's own clock.
// `depths` begins at `first_hour`, and every stamp is `minute` past its hour.
pub data Record {
  first_hour: Int = 0,
  minute: Minute = 0,
  depths: List<Microns?> = [],
  problems: List<Problem> = [],
  costly: List<Count> = [],
}

pub fn Record.at(self, hour: Int) -> Microns? {
  if @first_hour <= hour < @first_hour + @depths.size { @depths[hour - @first_hour] } else { none }
}

data Stamped { line: Int, hour: Int, minute: Minute, zone: Text, depth: Depth }

// Whether a depth is this many microns.
spec fn says(depth: Depth, microns: Int) -> Bool {
  match depth {
    :missing => false
    :trace => microns == 0
    :measured(written) => written == microns
  }
}

spec fn falls_in(hour: Int, day: DayNumber, clock: ClockTime?) -> Bool {
  clock is some(at) and hour * 60 <= day * 1440 + at.minute < (hour + 1) * 60
}

// An hour that has any line in doubt is missing. So a log of quarter hours is refused outright,
// and isn't mistaken for a quarter of the rain.
pub fn read(text: Str, order: DateOrder, called_harmless: Set<Text> = Set()) -> Record {
  spec given = rows.read(text, Terms { order, gauge: :automatic, called_harmless })

  // An hour has a depth only if a line gives it, and no line leaves room for doubt.
  claim every slot, depth in result.depths {
    hour = result.first_hour + slot
    if depth is some(microns) {
      given.usable.any(row => falls_in(hour, row.day, row.time))
        and given.usable.all(
          row => not falls_in(hour, row.day, row.time) or says(row.depth, microns)
        )
        and not given.doubted.any(other => falls_in(hour, other.day, other.time))
    }
  }

  found = rows.read(text, Terms { order, gauge: :automatic, called_harmless })
  var problems = found.problems
  for row in found.usable {
    if row.time is none { problems.push(Problem { line: row.line, fault: :no_time }) }
  }

  record = lay_out(stamp_all(found.usable), doubted_hours(found), edit problems)
  Record { ..record, problems: problems.sorted_by(problem => problem.line), costly: found.costly }
}

fn doubted_hours(found: Rows) -> Set<Int> {
  claim every other in found.doubted {
    every hour: Int {
      if falls_in(hour, other.day, other.time) { result.has(hour) }
    }
  }

  var hours = Set<Int>()
  for other in found.doubted {
    if other.time is some(clock) { hours.add(minutes_at(other.day, clock).floor_div(60)) }
  }

  hours
}

fn stamp_all(usable: [Row]) -> List<Stamped> {
  claim every made in result {
    any row in usable { falls_in(made.hour, row.day, row.time) }
  }

  claim every row in usable {
    row.time is none or any made in result {
      falls_in(made.hour, row.day, row.time) and made.depth == row.depth
    }
  }

  usable.filter_map(stamp)
}

fn lay_out(stamped: [Stamped], doubted: Set<Int>, edit problems: List<Problem>) -> Record {
  claim every slot, depth in result.depths {
    depth is none or any row in stamped { row.hour == result.first_hour + slot }
  }

  claim every row in stamped {
    if result.depths.get(row.hour - result.first_hour) is some(some(microns)) {
      says(row.depth, microns) and not doubted.has(row.hour)
    }
  }

  var record = blank_record_for(stamped)
  var is_taken = List.filled(record.depths.size, false)
  for at, row in stamped {
    invariant every j in 0..at {
      i = stamped[j].hour - record.first_hour
      0 <= i < is_taken.size
        and is_taken[i]
        and if record.depths[i] is some(microns) {
          says(stamped[j].depth, microns) and not doubted.has(stamped[j].hour)
        }
    }

    slot = row.hour - record.first_hour
    depth = depth_of(row, record.minute, stamped[0].zone, doubted.has(row.hour)) catch fault {
      problems.push(Problem { line: row.line, fault })
      (record.depths[slot], is_taken[slot]) = (none, true)
      continue
    }

    if not is_taken[slot] {
      (record.depths[slot], is_taken[slot]) = (depth, true)
    } else if record.depths[slot] != depth {
      problems.push(Problem { line: row.line, fault: :conflict })
      record.depths[slot] = none
    }
  }

  record
}

fn minutes_at(day: DayNumber, clock: ClockTime) -> Int { day * minutes_in_day + clock.minute }

fn stamp(row: Row) -> Stamped? {
  clock = try row.time
  minutes = minutes_at(row.day, clock)
  Stamped {
    line: row.line,
    hour: minutes.floor_div(60),
    minute: minutes.floor_mod(60),
    zone: clock.zone,
    depth: row.depth,
  }
}

fn blank_record_for(stamped: [Stamped]) -> Record {
  claim every depth in result.depths { depth is none }

  hours = stamped.map(row => row.hour)
  (some(first_hour), some(last_hour)) = (hours.min(), hours.max()) else return Record {}
  var counts = [0; 60]
  for row in stamped { counts[row.minute] += 1 }

  Record {
    first_hour,
    minute: counts.find_max_by(count => count) else 0,
    depths: List<Microns?>.filled(last_hour - first_hour + 1, none),
  }
}

fn depth_of(row: Stamped, usual_minute: Minute, usual_zone: Str, is_in_doubt: Bool) -> Microns? {
  claim if succeeds { (result is none) == (row.depth is :missing) }

  if is_in_doubt { fail Fault.in_doubt }
  if row.minute != usual_minute { fail Fault.off_the_hour }
  if row.zone != usual_zone { fail Fault.other_zone }
  match row.depth {
    :missing => none
    :trace => 0
    :measured(microns) => Microns.of(microns) else fail Fault.too_deep
  }
}
