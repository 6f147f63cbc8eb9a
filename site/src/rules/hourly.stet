// The automatic gauge's record, with one depth for each hour.
import ./amounts { Microns }
import ./cells { DateOrder, Depth, minutes_in_day }
import ./rows { Fault, Problem, Row }

pub type Minute = Int where 0 <= it < 60

// Hours are numbered by their stamps, from the start of 1970 on the logger's own clock.
// `depths` begins at `first_hour`, and every stamp is `minute` past its hour.
pub data Record {
  first_hour: Int = 0,
  minute: Minute = 0,
  depths: List<Microns?> = [],
  problems: List<Problem> = [],
}

pub fn Record.at(self, hour: Int) -> Microns? {
  if @first_hour <= hour < @first_hour + @depths.size { @depths[hour - @first_hour] } else { none }
}

data Stamped { line: Int, hour: Int, minute: Minute, zone: Text, depth: Depth }

// An hour that has any line in doubt is missing. So a log of quarter hours is refused outright,
// and isn't mistaken for a quarter of the rain.
pub fn read(text: Str, order: DateOrder) -> Record {
  found = rows.read(text, order)
  var problems = found.problems
  for row in found.usable {
    if row.time is none { problems.push(Problem { line: row.line, fault: :no_time }) }
  }

  stamped = found.usable.filter_map(stamp)
  var record = blank_record_for(stamped)
  var is_taken = List.filled(record.depths.size, false)
  for row in stamped {
    slot = row.hour - record.first_hour
    depth = depth_of(row, record.minute, stamped[0].zone) catch fault {
      problems.push(Problem { line: row.line, fault })
      (record.depths[slot], is_taken[slot]) = (none, true)
      continue
    }

    if not is_taken[slot] {
      (record.depths[slot], is_taken[slot]) = (depth, true)
    } else if record.depths[slot] != depth {
      problems.push(Problem { line: row.line, fault: :conflict })
      record.depths[slot] = none
    }
  }

  Record { ..record, problems: problems.sorted_by(problem => problem.line) }
}

fn stamp(row: Row) -> Stamped? {
  time = try row.time
  minutes = row.day * minutes_in_day + time.minute
  Stamped {
    line: row.line,
    hour: minutes.floor_div(60),
    minute: minutes.floor_mod(60),
    zone: time.zone,
    depth: row.depth,
  }
}

fn blank_record_for(stamped: [Stamped]) -> Record {
  hours = stamped.map(row => row.hour)
  (some(first_hour), some(last_hour)) = (hours.min(), hours.max()) else return Record {}
  var counts = [0; 60]
  for row in stamped { counts[row.minute] += 1 }

  Record {
    first_hour,
    minute: counts.find_max_by(count => count) else 0,
    depths: List<Microns?>.filled(last_hour - first_hour + 1, none),
  }
}

fn depth_of(row: Stamped, usual_minute: Minute, usual_zone: Str) -> Microns? {
  claim if succeeds { (result is none) == (row.depth is :missing) }

  if row.minute != usual_minute { fail Fault.off_the_hour }
  if row.zone != usual_zone { fail Fault.other_zone }
  match row.depth {
    :missing => none
    :trace => 0
    :measured(microns) => Microns.of(microns) else fail Fault.too_deep
  }
}
