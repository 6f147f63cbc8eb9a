// How the remedies are offered, and how a decision is named afterward.
import ./rules/episodes { Kind }
import ./rules/items { Item }
import ./rules/remedies { Remedy }

pub table title(kind: Kind, remedy: Remedy) -> Str {
  :skipped | :keep              => "Leave missing"
  _        | :keep              => "Keep as written"
  _        | :swap              => "Swap the two dates"
  _        | :move_earlier      => "Move a day earlier"
  _        | :move_later        => "Move a day later"
  _        | :spread            => "Spread by gauge"
  _        | :spread_evenly     => "Spread evenly"
  _        | :spread_lost_hours => "Give the rest to lost hours"
  _        | :fill              => "Fill from the gauge"
  _        | :replace           => "Use the gauge's figure"
  _        | :discard           => "Mark as missing"
  _        | :scale_gauge       => "Scale the gauge up"
  _        | :reject_gauge      => "Don't use the gauge"
  _        | :trust_gauge       => "It's not a clog"
}

// How an episode was settled, or none while it's open.
pub fn settlement(item: Item) -> Text? {
  if item.is_open() { return none }
  decision = item.decision else return "Corrected"
  title(item.episode.kind, decision.remedy)
}

pub table effect(kind: Kind, remedy: Remedy) -> Str {
  :skipped | :keep              => "A day with no reading has no value in the daily record."
  :lumped  | :fill              => "The reading is its own day's. Only the blanks are filled."
  _        | :keep              => "The observer's entries stand, and any blank stays missing."
  _        | :swap              => "The first and last entries change places."
  _        | :move_earlier      => "The gauge supplies the last day, which is left without a reading."
  _        | :move_later        => "The gauge supplies the first day, which is left without a reading."
  _        | :spread            => "Each day gets its share of the reading, as the hours fell."
  _        | :spread_evenly     => "Each day gets an equal share of the reading."
  _        | :spread_lost_hours => "Each day gets the gauge's figure, and the lost hours share what's left."
  _        | :fill              => "A day is filled from all 24 of its hours, or from a floor above 0.0."
  _        | :replace           => "The observer's entry is set aside."
  _        | :discard           => "These days have no value in the daily record."
  _        | :scale_gauge       => "It can fill gaps here once corrected, but never as a dry day."
  _        | :reject_gauge      => "It won't fill a gap or guide a spread on these days."
  _        | :trust_gauge       => "Its figures can be used as they are."
}
