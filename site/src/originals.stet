// The two records, exactly as they were pasted. Everything else is worked out from them, and they
// can only be loaded or removed whole.
import json { Json }
import storage
import ./rules/cells { DateOrder }
import ./rules/example

pub data Originals {
  station: Text = "",
  manual: Text = "",
  hourly: Text = "",
  order: DateOrder = :day_first,
}

Originals is Json

// Years of hours outgrow a slot, so they're kept as a record.
live saved = storage.records<Originals>("originals", shows_notice: false)
const saved_key = "current"

pub live is_loading = @saved.is_loading
pub live has_save_failed = @saved.has_failed
pub live is_unreadable = @saved.unreadable.has(saved_key)
pub live is_example = not @saved.all.has(saved_key)
pub live texts: Originals = @saved.all.get(saved_key) else example_originals()

pub live station: Text = if @texts.station.is_blank() {
  "Your station"
} else {
  @texts.station.trim()
}

fn example_originals() -> Originals {
  Originals {
    station: "Example station",
    manual: example.manual_text(),
    hourly: example.hourly_text(),
  }
}

// Records that can't be read are still the researcher's, and so are any that are yet to be read.
pub fn may_have_own() -> Bool {
  @saved.is_loading or @saved.all.has(saved_key) or @is_unreadable
}

pub fn load(records: Originals) { @saved.set(saved_key, records) }

pub fn remove() { @saved.remove(saved_key) }
