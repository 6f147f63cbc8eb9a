// What the words after a depth do to it.
import json { Json }
import unicode
import ./cells { Depth }
import ./gauges { Gauge }

// Letter case and surrounding spaces make no difference to a remark.
pub fn key_of(remark: Str) -> Text {
  if remark.is_ascii() { remark.lower_ascii().trim() } else { unicode.lower(unicode.trim(remark)) }
}

// Loggers and observers have endless ways to say that a zero is no reading, so it's the remarks
// that leave one standing that are listed.
const harmless_remarks: List<Text> = [
  "", "ok", "good", "valid", "dry", "no rain", "clear", "fine", "fair", "sunny", "cloudy",
  "overcast", "dew", "fog", "haze", "mist", "drizzle", "t", "tr", "trace",
]

pub fn is_harmless(remark: Str) -> Bool { harmless_remarks.has(remark.lower_ascii()) }

const missing_phrases: List<Text> = [
  "missing", "no data", "no reading", "not measured", "not observed", "not read", "not recorded",
]

// Only a whole remark counts, since "not read yesterday" is about another day.
pub fn says_no_reading(remark: Str) -> Bool {
  claim if remark.lower_ascii() is "m" | "missing" { result }

  key = key_of(remark)
  key == "m" or missing_phrases.has(key)
}

// This only chooses how a line that's refused is described.
pub fn hints_at_no_reading(remark: Str) -> Bool {
  key = key_of(remark)
  cells.read_depth(key) == Depth.missing or missing_phrases.any(phrase => key.contains(phrase))
}

pub fn is_depth(remark: Str) -> Bool { cells.read_depth(remark) is some(:measured(_)) }

// A code for no reading, such as -999, is one too.
pub fn is_number(remark: Str) -> Bool {
  remark.bytes.any(byte => byte.is_digit())
    and key_of(remark).replace(",", ".").to_float() is not none
}

pub fn can_be_harmless(remark: Str) -> Bool {
  not (says_no_reading(remark) or is_depth(remark) or is_number(remark))
}

// `called_harmless` has the keys of the remarks that the researcher has vouched for.
pub fn is_waived(remark: Str, called_harmless: Set<Text>) -> Bool {
  called_harmless.has(key_of(remark)) and can_be_harmless(remark)
}

// Whether a remark costs a line its depth, unless it's waived. An observer's rain stands beside one
// that isn't known.
pub fn cancels(remark: Str, depth: Depth, gauge: Gauge) -> Bool {
  if depth is :missing { return false }
  is_fragile = depth is :trace | :measured(0) or gauge is :automatic
  (is_fragile and not is_harmless(remark)) or is_depth(remark) or says_no_reading(remark)
}

// `remark` is spelled as it was first met.
pub data Count { key id: Text, remark: Text, lines: Int = 0 }

// The keys of all those that could be called harmless.
pub fn callable(costly: [Count]) -> Set<Text> {
  Set.of(costly.filter(count => can_be_harmless(count.remark)).map(count => count.id))
}

// How many lines each different remark is on.
pub type Tally { counts: Map<Text, Count> = Map() }

pub fn Tally.new() -> Tally { Tally {} }

pub fn Tally.add_line(edit self, said: [Text]) {
  var met = Set<Text>()
  for remark in said {
    id = key_of(remark)
    if met.has(id) { continue }
    @counts.get_or_insert(id, Count { id, remark }).lines += 1
    met.add(id)
  }
}

pub fn Tally.commonest_first(self) -> List<Count> {
  @counts.values().sorted_by(count => -count.lines)
}

// The keys of the remarks that have been called harmless in each record.
pub type Harmless { hand_read: Set<Text> = Set(), automatic: Set<Text> = Set() }

pub Harmless is Json

pub fn Harmless.new() -> Harmless { Harmless {} }

pub fn Harmless.of(self, gauge: Gauge) -> read Set<Text> {
  if gauge is :hand_read { @hand_read } else { @automatic }
}

pub fn Harmless.set(edit self, gauge: Gauge, id: Str, is_harmless: Bool) {
  claim @of(gauge).has(id) == is_harmless

  // No other remark changes, and nor does the other record.
  claim every other_gauge: Gauge {
    every other: Text {
      (other_gauge == gauge and other == id)
        or @of(other_gauge).has(other) == (old self).of(other_gauge).has(other)
    }
  }

  edit ids = if gauge is :hand_read { @hand_read } else { @automatic }
  if is_harmless { ids.add(id) } else { ids.swap_remove(id) }
}

// `more` counts the costly remarks that there's no room for.
pub data Listing { shown: List<Count>, more: Int }

// A remark that's been called harmless is always shown, even once no line has it, so that the
// choice can be taken back.
pub fn listing(costly: [Count], called_harmless: Set<Text>, most: Int) -> Listing {
  var shown = List<Count>(), still_costly = 0
  for count in costly {
    is_called = called_harmless.has(count.id)
    if is_called or still_costly < most { shown.push(count) }
    if not is_called { still_costly += 1 }
  }

  for id in called_harmless {
    if not shown.any(count => count.id == id) { shown.push(Count { id, remark: id }) }
  }

  Listing { shown, more: max(still_costly - most, 0) }
}
