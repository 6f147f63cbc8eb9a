import test_tabs { BrowserTab, css }
import ../helpers {
  allow, column, column_of, correct, exported, mark_and_settle, open_allowing_two, open_days,
  open_misread, readings_of, settle, take_back,
}

with test_tabs

fn read_at(tab: BrowserTab, time: Str) {
  tab.click("Day boundary")
  tab.type("The gauge is read at", time)
}

// A reading is spread back over two written zeros, and then the boundary changes.
fn open_with_lapsed_spread() -> BrowserTab {
  tab = open_days(["5", "0", "0", "3", "5"], ["5", "1", "1", "1", "5"])
  mark_and_settle(tab, "Several days as one", "2024-07-02", "2024-07-04", "Spread by gauge")
  read_at(tab, "16:00")
  tab
}

test "a lapsed decision's days are unsettled until it comes back or is forgotten" {
  set_time_limit(2m)

  tab = open_with_lapsed_spread()
  expect column(tab, "rain_mm") == "5.0,0.0,0.0,3.0,5.0"
  expect column(tab, "decision") == ",UNSETTLED,UNSETTLED,UNSETTLED,"
  expect tab.texts(css(".box.open")) == ["0", "0", "3.0"]
  expect tab.texts(css(".day-table .badge")) == ["Open", "Open", "Open"]
  tab.click("Episodes")
  expect not tab.has_text(css("main"), "record is ready") and tab.count(css(".band")) == 1

  read_at(tab, "09:00")
  expect column(tab, "rain_mm") == "5.0,1.0,1.0,1.0,5.0"
  expect column(tab, "decision") == ",Spread by gauge,Spread by gauge,Spread by gauge,"

  read_at(tab, "16:00")
  tab.click("Forget")
  expect column(tab, "rain_mm") == "5.0,0.0,0.0,3.0,5.0"
  expect column(tab, "decision") == ",,,,"
  tab.click("Episodes")
  expect tab.has_text(css("main"), "record is ready") and tab.count(css(".band")) == 0
}

test "settling one day of a lapsed decision leaves its other days unsettled" {
  set_time_limit(2m)

  tab = open_with_lapsed_spread()
  mark_and_settle(tab, "Gauges disagree", "2024-07-03", "2024-07-03", "Keep as written")
  tab.reload()
  expect not tab.has_text(css("main"), "record is ready")
  expect column(tab, "rain_mm") == "5.0,0.0,0.0,3.0,5.0"
  expect column(tab, "decision") == ",UNSETTLED,Keep as written,UNSETTLED,"
  tab.click("Forget")
  expect column(tab, "decision") == ",,Keep as written,,"
}

test "an even spread lapses once one of its days is short, and comes back when it isn't" {
  tab = open_days(["10", "NA", "NA", "99", "5"], ["10", "60", "20 lost 2", "10", "5"])
  settle(tab, "Several days as one, 2–4 Jul 2024", "Spread evenly")
  allow(tab, 2)
  expect column(tab, "rain_mm") == "10.0,NA,NA,99.0,5.0"
  expect column(tab, "decision") == ",UNSETTLED,UNSETTLED,UNSETTLED,"
  allow(tab, 1)
  expect column(tab, "rain_mm") == "10.0,33.0,33.0,33.0,5.0"
}

fn expect_spread_in_force(tab: BrowserTab) {
  expect column(tab, "rain_mm") == "10.0,66.0,22.0,11.0,5.0"
  expect column(tab, "decision") == ",Spread by gauge,Spread by gauge,Spread by gauge,"
}

test "a spread over a short day stands while the day is short, and Undo brings it back" {
  tab = open_allowing_two(["10", "NA", "NA", "99", "5"], ["10", "60", "20 lost 2", "10", "5"])
  expect tab.texts(css(".choice:has(em) strong")) == ["Spread by gauge"]
  tab.click("Settle")
  expect_spread_in_force(tab)
  expect column_of(exported(tab), "explanation")[1..3] == [
    "Share of the 99.0 mm read on 4 Jul 2024, line 4",
    "Share of the 99.0 mm read on 4 Jul 2024, line 4, on a short day that lost 2 hours",
  ]

  allow(tab, 3)
  expect_spread_in_force(tab)
  expect tab.count(css(".lapsed")) == 0
  allow(tab, 1)
  expect column(tab, "rain_mm") == "10.0,NA,NA,99.0,5.0"
  expect column(tab, "decision") == ",UNSETTLED,UNSETTLED,UNSETTLED,"
  tab.click("Undo")
  expect_spread_in_force(tab)
  tab.reload()
  expect_spread_in_force(tab)
}

fn load_readings(tab: BrowserTab, readings: [Str]) {
  for step in ["Records", "Load other records"] { tab.click(step) }

  tab.paste("Hand-read record", readings_of(readings))
  for step in ["Reuse the loaded one", "Use these records", "Load them"] { tab.click(step) }
}

test "a correction lapses when the observer's entry changes, and not when the boundary does" {
  set_time_limit(2m)

  tab = open_misread()
  correct(tab, 2, "13.1", reason: "Register has 13.1")
  read_at(tab, "16:00")
  expect column(tab, "rain_mm") == "10.0,13.1,5.0" and tab.count(css(".lapsed")) == 0

  read_at(tab, "09:00")
  load_readings(tab, ["10", "130", "5"])
  expect tab.has_text(css(".lapsed"), "correction to 13.1 mm, 2 Jul 2024")
  expect column(tab, "rain_mm") == "10.0,130.0,5.0"
  expect column(tab, "decision") == ",UNSETTLED,"
  expect column(tab, "note") == ",,"

  load_readings(tab, ["10", "131", "5"])
  expect column(tab, "rain_mm") == "10.0,13.1,5.0"
  expect column(tab, "decision") == ",Corrected,"
  expect tab.count(css(".lapsed")) == 0
}

// The entry for 2 July is mended after it's been corrected, and no search raises that day.
fn open_with_lapsed_correction() -> BrowserTab {
  tab = open_misread()
  correct(tab, 2, "13.1")
  load_readings(tab, ["10", "13", "5"])
  tab
}

test "a lapsed correction's day is unsettled until it's forgotten" {
  set_time_limit(2m)

  tab = open_with_lapsed_correction()
  before = exported(tab)
  expect column(tab, "rain_mm") == "10.0,13.0,5.0"
  expect column(tab, "decision") == ",UNSETTLED,"
  expect column_of(before, "episode") == ["", "Correction", ""]
  expect tab.texts(css(".box.open")) == ["13.0"] and tab.texts(css(".day-table .badge")) == ["Open"]
  tab.click("Episodes")
  expect not tab.has_text(css("main"), "record is ready") and tab.count(css(".band")) == 1

  correct(tab, 2, "13.2")
  expect column(tab, "rain_mm") == "10.0,13.2,5.0"
  expect column(tab, "decision") == ",," and tab.count(css(".lapsed")) == 0
  take_back(tab, 2)
  expect exported(tab) == before

  tab.click("Forget")
  expect column(tab, "rain_mm") == "10.0,13.0,5.0"
  expect column(tab, "decision") == ",,"
  tab.click("Undo")
  expect exported(tab) == before
}

test "a decision about its day's reading replaces a lapsed correction, and a clog's doesn't" {
  set_time_limit(2m)

  (kind, choice, rain) = each<(Str, Str, Str)>(
    ("Gauges disagree", "Keep as written", "10.0,131.0,5.0"),
    ("Clogged funnel", "It's not a clog", "10.0,13.1,5.0"),
  )
  tab = open_with_lapsed_correction()
  mark_and_settle(tab, kind, "2024-07-02", "2024-07-02", choice)
  expect tab.count(css(".lapsed")) == if kind == "Clogged funnel" { 1 } else { 0 }
  load_readings(tab, ["10", "131", "5"])
  expect column(tab, "rain_mm") == rain
}

test "a correction whose day has left the record is listed, and comes back with it" {
  tab = open_days(["10", "7"], ["10", "7", "5"])
  correct(tab, 3, "6")
  read_at(tab, "16:00")
  expect tab.has_text(css(".lapsed"), "correction to 6.0 mm, 3 Jul 2024")
  read_at(tab, "09:00")
  expect column(tab, "rain_mm") == "10.0,7.0,6.0"
  expect column(tab, "decision") == ",,Corrected"
}

test "a correction doesn't clear the mark of a decision that has lapsed" {
  set_time_limit(2m)

  tab = open_with_lapsed_spread()
  correct(tab, 3, "2")
  read_at(tab, "09:00")
  expect column(tab, "rain_mm") == "5.0,0.0,2.0,3.0,5.0"
  expect column(tab, "decision") == ",UNSETTLED,UNSETTLED,UNSETTLED,"
  take_back(tab, 3)
  expect column(tab, "rain_mm") == "5.0,1.0,1.0,1.0,5.0"
}

test "a lapsed decision can be made again on an episode that corrections have settled" {
  set_time_limit(2m)

  tab = open_misread()
  settle(tab, "Gauges disagree, 2 Jul 2024", "Keep as written")
  load_readings(tab, ["10", "130", "5"])
  correct(tab, 2, "13")
  expect column(tab, "rain_mm") == "10.0,13.0,5.0"
  expect column(tab, "decision") == ",Corrected; UNSETTLED,"
  settle(tab, "Episode 1", "Keep as written")
  expect column(tab, "rain_mm") == "10.0,13.0,5.0"
  expect column(tab, "decision") == ",Keep as written,"
}
