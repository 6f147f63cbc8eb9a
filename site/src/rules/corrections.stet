// The figures that the researcher has typed for single days. Like decisions, they're kept apart
// from the original records.
import json { Json }
import time { DayNumber }
import unicode
import ./amounts { Tenths }
import ./cells
import ./days { Day }

pub type TypedTenths = Int where 0 <= it <= 20_000
pub type Typed = trace | measured(tenths: TypedTenths)

pub fn Typed.amount(self) -> Tenths {
  match self {
    :trace => 0
    :measured(tenths) => tenths
  }
}

// `written` and `was_trace` are the observer's entry when the correction was made.
pub data Correction {
  date: DayNumber,
  depth: Typed,
  reason: Text,
  written: Tenths?,
  was_trace: Bool,
}

pub fn Correction.was_made_on(self, day: Day) -> Bool {
  @date == day.date and @written == day.written and @was_trace == day.is_trace
}

fn Correction.stands_in(self, all: [Day]) -> Bool {
  start = all.first() else return false
  all.get(@date - start.date) is some(day) and @was_made_on(day)
}

pub table Refusal | message: Str {
  not_a_depth     | "Give a depth from 0 to 2,000 mm, or T for a trace."
  has_comma       | "Write the depth with no comma, as in 13.1 or 1250."
  too_fine        | "Give the depth to a tenth of a millimeter, and no finer."
  too_deep        | "The depth can't be over 2,000 mm."
  no_reason       | "Give a reason for the correction."
}

pub fn read(day: Day, depth: Str, reason: Str) -> Correction {
  claim if succeeds { result.was_made_on(day) and not reason.is_blank() }

  typed = read_depth(unicode.trim(depth))
  if reason.is_blank() { fail Refusal.no_reason }
  Correction {
    date: day.date,
    depth: typed,
    reason: unicode.trim(reason),
    written: day.written,
    was_trace: day.is_trace,
  }
}

// A pasted cell is read more loosely, and would take "1,500" as 1.5 and "0.0001" as dry.
fn read_depth(text: Str) -> Typed {
  if cells.read_depth(text) is some(:trace) { return :trace }
  if text.has(',') { fail Refusal.has_comma }
  (whole, fraction) = text.cut('.')
  decimals = fraction else ""
  digits = "{whole}{decimals}"
  if digits.is_empty() or not digits.bytes.all(byte => byte.is_digit()) { fail Refusal.not_a_depth }
  if decimals.size > 1 and decimals.bytes[1..].any(byte => byte != '0') { fail Refusal.too_fine }
  tenths = "{whole}{decimals.pad_end(1, '0').first_bytes(1)}".parse_digits(10)
  :measured(TypedTenths.of(tenths else fail Refusal.too_deep) else fail Refusal.too_deep)
}

// Only a day's latest correction counts. One that had lapsed is kept under it, so that taking the
// latest back leaves the day as it was.
pub type Corrections { made: List<Correction> = [] }

pub Corrections is Json

pub fn Corrections.new() -> Corrections { Corrections {} }

pub fn Corrections.latest(self, date: Int) -> Correction? {
  @made.last_where(correction => correction.date == date)
}

pub fn Corrections.standing_on(self, day: Day) -> Correction? {
  // Nothing about the day counts but the observer's entry.
  claim result
    == if @latest(day.date) is some(it)
        and it.written == day.written
        and it.was_trace == day.is_trace {
          some(it)
        } else {
          none
        }

  correction = try @latest(day.date)
  if correction.was_made_on(day) { correction } else { none }
}

// The latest corrections whose entries have changed, or whose days have left the record.
pub fn Corrections.lapsed(self, all: [Day]) -> List<Correction> {
  claim every date: Int {
    if @latest(date) is some(correction) { result.has(correction) == not correction.stands_in(all) }
  }

  dates = Set.of(@made.map(correction => correction.date))
  dates.keys().filter_map(date => @latest(date)).filter(correction => not correction.stands_in(all))
}

pub fn Corrections.correct(edit self, day: Day, take correction: Correction) {
  require correction.was_made_on(day)
  claim @standing_on(day) == correction
  claim every date: Int { date == day.date or @latest(date) == (old self).latest(date) }
  claim if (old self).standing_on(day) is none { @made == old @made + [correction] }

  @take_back(day)
  @made.push(correction)
}

pub fn Corrections.take_back(edit self, day: Day) {
  // This undoes `correct` exactly, even over a correction that had lapsed.
  spec before = old @made
  claim if before.last() is some(last) and last.was_made_on(day) {
    @made == before[..before.size - 1]
  }

  at = @made.find_last_where(correction => correction.date == day.date) else return
  if @made[at].was_made_on(day) { _ = @made.remove(at) }
}

pub fn Corrections.forget(edit self, date: Int) {
  @made.retain(correction => correction.date != date)
}

// Once a day's reading has been decided again, a correction that had lapsed can't come back.
pub fn Corrections.keep_only_standing(edit self, day: Day) {
  claim @latest(day.date) == (old self).standing_on(day)
  claim every date: Int { date == day.date or @latest(date) == (old self).latest(date) }

  standing = @standing_on(day)
  @forget(day.date)
  if standing is some(correction) { @made.push(correction) }
}
