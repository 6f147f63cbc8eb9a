// When the record is called ready, and what's still open until then.
import test_tabs { BrowserTab, css }
import ../helpers {
  column, column_of, correct, exported, hours_of, mark, mark_and_settle, open_days, open_misread,
  readings_of, reload_with_work, settle, still_open, store_records, take_back,
}

with test_tabs

test "a disagreement is open again once a marked clog is said not to be one" {
  tab = open_misread()
  mark_and_settle(tab, "Clogged funnel", "2024-07-01", "2024-07-03", "It's not a clog")
  expect still_open(tab) == ["Gauges disagree, 2 Jul 2024"]
}

test "a mistyped reading in a clog is raised once the gauge is trusted or scaled" {
  set_time_limit(2m)

  var readings = List<Str>.filled(13, "20"), logged = List<Str>.filled(13, "20")
  readings[8] = "131"
  logged.replace_range(6, 11, ["14", "14", "12.8", "14", "14"])
  (verdict, figure, origin) = each<(Str, Str, Str)>(
    ("It's not a clog", "12.8", "automatic"),
    ("Scale the gauge up", "18.3", "scaled"),
  )
  tab = open_days(readings, logged)
  settle(tab, "Clogged funnel, 7–11 Jul 2024", verdict)
  expect still_open(tab) == ["Gauges disagree, 9 Jul 2024"]
  expect column_of(exported(tab), "decision")[7..9] == [verdict, "{verdict}; UNSETTLED"]

  settle(tab, "Gauges disagree, 9 Jul 2024", "Use the gauge's figure")
  text = exported(tab)
  expect column_of(text, "rain_mm")[8] == figure and column_of(text, "origin")[8] == origin
}

test "a zero against 5 mm or more is raised even when the gauge is rejected" {
  tab = open_days(["50", "50", "0", "50", "50"], ["5", "5", "8", "5", "5"])
  settle(tab, "Clogged funnel, 1–5 Jul 2024", "Don't use the gauge")
  expect still_open(tab) == ["Gauges disagree, 3 Jul 2024"]
}

test "equal figures don't disagree once their days are said not to be a clog" {
  tab = open_days(["20", "20", "30", "20"], ["12", "12", "30", "12"])
  mark_and_settle(tab, "Clogged funnel", "2024-07-01", "2024-07-04", "It's not a clog")
  expect still_open(tab) == [] and tab.has_text(css("main"), "record is ready")
}

// The storm of 2 July is under 5 July. Between them are a mistyped reading and a blank.
fn open_misdated() -> BrowserTab {
  open_days(["10", "0", "131", "NA", "40", "5"], ["10", "40", "12.8", "20", "0", "5"])
}

test "a swap settles its two dates, and the days between are settled as any others" {
  set_time_limit(2m)

  tab = open_misdated()
  settle(tab, "Wrong date, 2–5 Jul 2024", "Swap the two dates")
  expect still_open(tab) == ["Gauges disagree, 3 Jul 2024", "No reading, 4 Jul 2024"]
  expect column(tab, "decision") == ",Swap the two dates,UNSETTLED,UNSETTLED,Swap the two dates,"

  settle(tab, "Gauges disagree, 3 Jul 2024", "Use the gauge's figure")
  settle(tab, "No reading, 4 Jul 2024", "Fill from the gauge")
  tab.reload()
  expect tab.is_visible("3 of 3 settled") and tab.has_text(css("main"), "record is ready")
  tab.click("Wrong date, 2–5 Jul 2024, settled")
  expect tab.texts(css(".strip .outcome td:not(.neighbor)")) == ["40.0", "12.8", "20.0", "0.0"]
  expect column(tab, "rain_mm") == "10.0,40.0,12.8,20.0,0.0,5.0"
}

test "a swap that's marked by hand leaves the episodes between its dates open" {
  tab = open_days(
    ["40", "10", "131", "10", "NA", "10", "0", "10", "10", "0"],
    ["0", "10", "12.8", "10", "20", "10", "25", "10", "10", "40"],
  )
  mark_and_settle(tab, "Wrong date", "2024-07-01", "2024-07-10", "Swap the two dates")
  expect still_open(tab)
    == ["Gauges disagree, 3 Jul 2024", "No reading, 5 Jul 2024", "Gauges disagree, 7 Jul 2024"]
}

test "a swap that was saved with its days between is in force, and they're open" {
  tab = open_misdated()
  seen = `[{"written":0,"automatic":400},{"written":1310,"automatic":128},{"automatic":200},{"written":400,"automatic":0}]`
  episode = `{"kind":"wrong_date","first":19906,"last":19909}`
  decision = `{"episode":` + episode + `,"remedy":"swap","seen":` + seen + `}`
  reload_with_work(tab, `"ledger":{"decisions":[` + decision + `]}`)
  expect still_open(tab) == ["Gauges disagree, 3 Jul 2024", "No reading, 4 Jul 2024"]
  expect tab.count(css(".lapsed")) == 0 and column(tab, "rain_mm") == "10.0,40.0,131.0,NA,0.0,5.0"
}

test "a swap can be reopened and made again around a day that's settled, and a move is refused" {
  set_time_limit(2m)

  tab = open_misdated()
  settle(tab, "Wrong date, 2–5 Jul 2024", "Swap the two dates")
  settle(tab, "Gauges disagree, 3 Jul 2024", "Use the gauge's figure")
  for step in ["Wrong date, 2–5 Jul 2024, settled", "Reopen"] { tab.click(step) }

  expect tab.is_disabled("Move a day earlier")
  expect tab.has_text(css(".choices"), "Some of the days between are already settled.")
  tab.click("Settle")
  expect column(tab, "rain_mm") == "10.0,40.0,12.8,NA,0.0,5.0"
}

// The gap is filled while the observer is still away, and then the next readings are loaded.
fn fill_and_load(reading: Str) -> BrowserTab {
  tab = open_days(["10"], ["10", "18", "20"])
  settle(tab, "No reading, 2–3 Jul 2024", "Fill from the gauge")
  hand = readings_of(["10", "NA", "NA", reading, "5"])
  store_records(tab, hand, hours_of(["10", "18", "20", "62", "5"]))
  tab
}

test "a fill lapses when the next reading holds its rain" {
  set_time_limit(2m)

  tab = fill_and_load("100")
  expect still_open(tab) == ["Several days as one, 2–4 Jul 2024"]
  expect tab.has_text(css(".lapsed"), "fill from the gauge, 2–3 Jul 2024")
  expect column(tab, "decision") == ",UNSETTLED,UNSETTLED,UNSETTLED,"

  (choice, rain) = each<(Str, Str)>(
    ("Spread by gauge", "10.0,18.0,20.0,62.0,5.0"),
    ("Fill from the gauge", "10.0,18.0,20.0,100.0,5.0"),
  )
  settle(tab, "Several days as one, 2–4 Jul 2024", choice)
  expect tab.has_text(css("main"), "record is ready") and column(tab, "rain_mm") == rain
}

test "a fill stands when the next reading is its own day's" {
  tab = fill_and_load("62")
  expect still_open(tab) == [] and tab.has_text(css("main"), "record is ready")
  expect column(tab, "rain_mm") == "10.0,18.0,20.0,62.0,5.0"
}

fn move_before(reading: Str) -> BrowserTab {
  tab = open_days(["5", "NA", "30", "50", reading, "5"], ["5", "30", "50", "20", "40", "5"])
  settle(tab, "Wrong date, 2–4 Jul 2024", "Move a day earlier")
  tab
}

test "the reading after a move is raised if it may hold the rain of the date that was filled" {
  set_time_limit(2m)

  tab = move_before("60")
  expect still_open(tab) == ["Gauges disagree, 5 Jul 2024"]
  settle(tab, "Gauges disagree, 5 Jul 2024", "Use the gauge's figure")
  expect tab.has_text(css("main"), "record is ready")
  expect column(tab, "rain_mm") == "5.0,30.0,50.0,20.0,40.0,5.0"
}

test "nothing is open after a move if the next reading agrees with the gauge" {
  expect still_open(move_before("40")) == []
}

test "a clog that lasts for half of the wet days is found, and its gap is scaled" {
  set_time_limit(2m)

  readings = List<Str>.filled(13, "20") + ["NA", "0", "20"]
  logged = List<Str>.filled(6, "20") + List<Str>.filled(7, "14") + ["35", "0", "20"]
  tab = open_days(readings, logged)
  expect still_open(tab) == ["Clogged funnel, 7–14 Jul 2024", "No reading, 14 Jul 2024"]
  settle(tab, "Clogged funnel, 7–14 Jul 2024", "Scale the gauge up")
  settle(tab, "No reading, 14 Jul 2024", "Fill from the gauge")
  text = exported(tab)
  expect column_of(text, "rain_mm")[13] == "50.0" and column_of(text, "origin")[13] == "scaled"
}

test "what the gauge catches when it's well comes from its sound days" {
  logged = List<Str>.filled(6, "20") + List<Str>.filled(10, "10")
  tab = open_days(List<Str>.filled(16, "20"), logged)
  expect tab.has_text(css(".story"), "When it's well, it catches about 100%.")
}

test "the days of a clog that's marked by hand aren't among those sound days" {
  tab = open_days(
    List<Str>.filled(16, "20"),
    List<Str>.filled(6, "20") + List<Str>.filled(10, "16"),
  )
  mark(tab, "Clogged funnel", "2024-07-07", "2024-07-16")
  tab.click("Look at these days")
  expect tab.has_text(css(".story"), "When it's well, it catches about 100%.")
}

test "a corrected storm can't be moved, but one that's been moved can be corrected" {
  set_time_limit(2m)

  tab = open_days(["5", "0", "40", "5"], ["5", "41", "0", "5"])
  correct(tab, 3, "41")
  tab.click("Episodes")
  expect tab.is_disabled("Swap the two dates") and tab.is_disabled("Move a day earlier")
  expect tab.is_disabled("Settle")
  expect tab.texts(css(".choice small"))[..2]
    .all(reason => reason.ends_with("The correction has to be taken back first."))

  take_back(tab, 3)
  settle(tab, "Wrong date, 2–3 Jul 2024", "Swap the two dates")
  correct(tab, 2, "41")
  expect column(tab, "rain_mm") == "5.0,41.0,0.0,5.0"
  expect column(tab, "decision") == ",Swap the two dates,Swap the two dates,"
}

test "a corrected dry day doesn't stop a swap, and keeps its figure" {
  tab = open_days(["5", "0", "40", "5"], ["5", "41", "0", "5"])
  correct(tab, 2, "41")
  settle(tab, "Wrong date, 2–3 Jul 2024", "Swap the two dates")
  expect column(tab, "rain_mm") == "5.0,41.0,0.0,5.0"
  expect column(tab, "origin") == "observer,corrected,moved,observer"
}

test "a run that's a day early is moved later, and the gauge fills its first date" {
  tab = open_days(["5", "30", "50", "20", "NA", "5"], ["5", "8", "30", "50", "20", "5"])
  expect tab.texts(css(".choice:has(em) strong")) == ["Move a day later"]
  settle(tab, "Wrong date, 2–5 Jul 2024", "Move a day later")
  expect still_open(tab) == [] and column(tab, "rain_mm") == "5.0,8.0,30.0,50.0,20.0,5.0"
  text = exported(tab)
  expect column_of(text, "origin")[1..3] == ["automatic", "moved"]
  expect column_of(text, "source_date")[2] == "2024-07-02"
}

test "a reading that's above the gauge is taken for a lump after a gap of up to ten days" {
  (blanks, raised) = each<(Int, List<Text>)>(
    (10, ["Several days as one, 2–12 Jul 2024"]),
    (11, ["No reading, 2–12 Jul 2024", "Gauges disagree, 13 Jul 2024"]),
  )
  var readings = List<Str>.filled(blanks + 3, ""), logged = List<Str>.filled(blanks + 3, "10")
  (readings[0], readings[blanks + 1], readings[blanks + 2]) = ("10", "60", "5")
  logged[blanks + 2] = "5"
  expect still_open(open_days(readings, logged)) == raised
}

test "a disagreement allows for the usual catch" {
  (caught, raised) = each<(Str, List<Text>)>(("52", []), ("51", ["Gauges disagree, 7 Jul 2024"]))
  tab = open_days(List<Str>.filled(6, "20") + ["100"], List<Str>.filled(6, "17") + [caught])
  expect still_open(tab) == raised
}

fn open_catching_16_between(sound: Str) -> BrowserTab {
  well = List<Str>.filled(5, sound)
  open_days(List<Str>.filled(14, "20"), well + List<Str>.filled(4, "16") + well)
}

test "a catch of 80% is a clog in a gauge that usually catches 110%" {
  tab = open_catching_16_between("22")
  expect still_open(tab) == ["Clogged funnel, 6–9 Jul 2024"]
  expect tab.has_text(css(".story"), "typically caught 80% of what the observer measured.")
  expect tab.has_text(css(".story"), "When it's well, it catches about 110%.")
}

test "a catch of 80% is no clog in a gauge that usually catches 100%" {
  expect still_open(open_catching_16_between("20")) == []
}

test "the gauge's figure for a zero lapses when a later reading holds its rain" {
  tab = open_days(["10", "0"], ["10", "18"])
  settle(tab, "Gauges disagree, 2 Jul 2024", "Use the gauge's figure")
  hand = readings_of(["10", "0", "0", "100", "5"])
  store_records(tab, hand, hours_of(["10", "18", "20", "62", "5"]))
  expect still_open(tab) == ["Several days as one, 2–4 Jul 2024"]
  expect tab.has_text(css(".lapsed"), "use the gauge's figure, 2 Jul 2024")
  expect column(tab, "rain_mm") == "10.0,0.0,0.0,100.0,5.0"
  expect column(tab, "decision") == ",UNSETTLED,UNSETTLED,UNSETTLED,"
}

test "a blank that's swapped is still missing, and isn't raised on its new date" {
  tab = open_days(["10", "NA", "7", "40", "5"], ["10", "40", "7", "0", "5"])
  expect tab.texts(css(".choice:has(em) strong")) == ["Swap the two dates"]
  settle(tab, "Wrong date, 2–4 Jul 2024", "Swap the two dates")
  expect still_open(tab) == [] and column(tab, "rain_mm") == "10.0,40.0,7.0,NA,5.0"
}
