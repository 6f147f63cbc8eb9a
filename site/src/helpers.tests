// A small station for the page's tests, whose answers can be worked out by hand.
import csv
import json
import test_tabs { BrowserTab, css, open_tab }

// The gauge is read at 09:00. It wasn't emptied on the 3rd or the 4th, the 7th has no line, and on
// the 9th neither gauge has a whole day.
pub const manual_text = """
  date,mm
  2024-07-01,4.0
  2024-07-02,T
  2024-07-03,
  2024-07-04,NA
  2024-07-05,100.0
  2024-07-06,0.0
  2024-07-08,20.5
  2024-07-09,-999
  2024-07-10,0.0
  """

pub fn hourly_text() -> Text {
  hours_of(["4.2", "0", "30", "20", "40", "0", "12.4", "20", "NA", "0"])
}

// A hand-read record from 1 July 2024 onward.
pub fn readings_of(readings: [Str]) -> Text {
  List.filled_by(readings.size, i => "2024-07-{(i + 1).zero_pad(2)},{readings[i]}\n").join("")
}

// Each day's rain falls in the hour that ends at 15:00 on the day before it's read. A day
// such as "20 lost 2" has no lines for two of its other hours.
pub fn hours_of(afternoons: [Str]) -> Text {
  var text = ""
  for i, afternoon in afternoons {
    (rain, lost) = afternoon.cut_text(" lost ")
    lost_hours = (lost else "0").to_int() else panic("that isn't a number of hours")
    for hour in 10..34 {
      if 16 <= hour < 16 + lost_hours { continue }
      day = i + hour / 24
      date = if day == 0 { "2024-06-30" } else { "2024-07-{day.zero_pad(2)}" }
      text.add("{date} {(hour % 24).zero_pad(2)}:00,{if hour == 15 { rain } else { "0" }}\n")
    }
  }

  text
}

pub fn saved_records(manual: Str, hourly: Str) -> List<u8> {
  json.fill(`{"station": "Hill Top", "manual": ?, "hourly": ?}`, manual, hourly).into_bytes()
}

// Saves records as another tab would.
pub fn store_records(tab: BrowserTab, manual: Str, hourly: Str) {
  tab.store_file("originals/current", saved_records(manual, hourly))
}

// Opens the page again on work that an earlier version saved. `fields` are the JSON for all of it
// but the boundary.
pub fn reload_with_work(tab: BrowserTab, fields: Str) {
  boundary = `{"reading_time":540,"dating":"day_of_reading","stamping":"hour_end","lead":0}`
  work = `{"boundary":` + boundary + "," + fields + `}`
  tab.store(:unsent, "work", `{"on_example":` + work + `,"on_own":` + work + `}`)
  tab.reload()
}

// Opens the page as if these records had been pasted on an earlier visit.
pub fn open_with(manual: Str, hourly: Str) -> BrowserTab {
  tab = open_tab("/")
  store_records(tab, manual, hourly)
  tab.reload()
  tab
}

pub fn open_station() -> BrowserTab { open_with(manual_text, hourly_text()) }

pub fn open_days(readings: [Str], afternoons: [Str]) -> BrowserTab {
  open_with(readings_of(readings), hours_of(afternoons))
}

// The typed-up record has 131 for 2 July, where the register has 13.1.
pub fn open_misread() -> BrowserTab { open_days(["10", "131", "5"], ["10", "12.8", "5"]) }

pub fn correct(tab: BrowserTab, day_of_july: Int, depth: Str, reason: Str = "Register") {
  tab.click("Daily record")
  tab.click("Correct {day_of_july} Jul 2024")
  tab.type("Depth", depth)
  tab.type("Reason", reason)
  tab.click("Use this figure")
}

pub fn take_back(tab: BrowserTab, day_of_july: Int) {
  for step in ["Daily record", "Correct {day_of_july} Jul 2024", "Take it back"] { tab.click(step) }
}

pub fn allow(tab: BrowserTab, hours: Int) {
  tab.click("Day boundary")
  tab.type("Allowance for each day", hours.with_noun("hour", "hours"))
}

// Opens the episodes of some days from 1 July 2024 onward, with an allowance of 2 hours.
pub fn open_allowing_two(readings: [Str], afternoons: [Str]) -> BrowserTab {
  tab = open_days(readings, afternoons)
  allow(tab, 2)
  tab.click("Episodes")
  tab
}

pub fn mark(tab: BrowserTab, kind: Str, first: Str, last: Str) {
  tab.click("Mark an episode")
  tab.type("What happened", kind)
  tab.type("First day", first)
  tab.type("Last day", last)
}

// `episode` is its label in the list, such as "No reading, 7 Jul 2024", or its pin's.
pub fn settle(tab: BrowserTab, episode: Str, choice: Str) {
  for step in ["Episodes", episode, choice, "Settle"] { tab.click(step) }
}

pub fn mark_and_settle(tab: BrowserTab, kind: Str, first: Str, last: Str, choice: Str) {
  tab.click("Episodes")
  mark(tab, kind, first, last)
  for step in ["Look at these days", choice, "Settle"] { tab.click(step) }
}

// The open episodes, by their labels.
pub fn still_open(tab: BrowserTab) -> List<Text> {
  tab.click("Episodes")
  entry = ".queue li:not(:has(.settled))"
  (kinds, dates) = (tab.texts(css("{entry} strong")), tab.texts(css("{entry} small")))
  List.filled_by(kinds.size, i => "{kinds[i]}, {dates[i]}")
}

pub fn exported(tab: BrowserTab) -> Text {
  tab.click("Daily record")
  tab.click("Export CSV")
  tab.downloads().last()?.body.utf8_lossy() else panic("nothing was downloaded")
}

pub fn column_of(text: Str, name: Str) -> List<Text> {
  all = csv.rows(text, ',')
  at = all[0].find(name) else panic("there's no such column")
  all[1..].map(row => row[at])
}

// One column of a fresh export, with commas between its cells.
pub fn column(tab: BrowserTab, name: Str) -> Text { column_of(exported(tab), name).join(",") }
