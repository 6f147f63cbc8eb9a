import csv
import test_tabs { BrowserTab, css, open_tab }
import ../helpers {
  column, column_of, correct, exported, open_allowing_two, open_days, open_misread, readings_of,
  settle, take_back,
}

with test_tabs

fn figures(tab: BrowserTab) -> List<Text> { tab.texts(css(".stats dd:first-of-type")) }

test "a day takes the typed figure, and both gauges keep their own" {
  tab = open_misread()
  correct(tab, 2, "13.1", reason: "Register has 13.1")
  row = csv.rows(exported(tab), ',')[2]
  expect row[1..8] == [
    "13.1",
    "",
    "corrected",
    "2024-07-02",
    "Typed as a correction, where the observer wrote 131.0 mm on line 2",
    "131.0",
    "12.8",
  ]
  expect row[9..12] == ["Gauges disagree", "Corrected", "Register has 13.1"]
  expect tab.count(css(".unsettled")) == 0 and tab.count(css(".box.open")) == 0
  expect figures(tab) == ["28.1 mm", "3", "13.1 mm", "0"]
  expect tab.texts(css(".box[data-tone='corrected']")) == ["13.1"]
  expect tab.texts(css(".origins .keyed")) == ["As written: 2", "Corrected: 1"]
  cells = tab.texts(css(".day-table tbody tr:nth-child(2) td"))
  expect cells[1..3] == ["13.1", "Corrected"] and cells[4..6] == ["131.0", "12.8"]

  for step in ["Records", "Download the hand-read record"] { tab.click(step) }

  expect tab.downloads().last()?.body.utf8_lossy() == readings_of(["10", "131", "5"])
}

test "a correction is saved, and can be changed, taken back and undone" {
  tab = open_misread()
  before = exported(tab)
  correct(tab, 2, "13.1")
  tab.reload()
  expect column(tab, "rain_mm") == "10.0,13.1,5.0"
  tab.click("Correct 2 Jul 2024")
  expect tab.value("Depth") == "13.1" and tab.value("Reason") == "Register"
  tab.type("Depth", "13.2")
  tab.click("Use this figure")
  expect figures(tab)[0] == "28.2 mm"

  take_back(tab, 2)
  expect exported(tab) == before
  expect csv.rows(before, ',')[2][1..4] == ["131.0", "", "observer"]
  expect column_of(before, "decision")[1] == "UNSETTLED"
  for step in ["Episodes", "Undo"] { tab.click(step) }

  expect tab.texts(css(".day-table strong")) == ["10.0", "13.2", "5.0"]
}

test "a depth or a reason that's refused says why, and changes nothing" {
  set_time_limit(2m)

  tab = open_days(["10", "7", "5"], ["10", "9.6", "5"])
  before = exported(tab)
  refused: List<(Str, Str, Str)> = [
    ("", "Register", "Give a depth"),
    ("NA", "Register", "Give a depth"),
    ("-1", "Register", "Give a depth"),
    ("9.75", "Register", "to a tenth"),
    ("2000.1", "Register", "over 2,000 mm"),
    ("9.7", "   ", "Give a reason"),
  ]
  for (depth, reason, why) in refused {
    correct(tab, 2, depth, reason: reason)
    expect tab.has_text(css("dialog [role=alert]"), why) and not tab.is_visible("Take it back")
    tab.click("Cancel")
  }

  expect exported(tab) == before
    and column(tab, "rain_mm") == "10.0,7.0,5.0"
    and tab.is_disabled("Undo")
  correct(tab, 2, "9.7")
  expect column(tab, "rain_mm") == "10.0,9.7,5.0"
  correct(tab, 2, "T")
  expect csv.rows(exported(tab), ',')[2][1..4] == ["0.0", "yes", "corrected"]
}

test "a gap counts as settled just while all of its days are corrected" {
  set_time_limit(2m)

  tab = open_days(["10", "NA", "NA", "5"], ["10", "12", "8", "5"])
  correct(tab, 2, "11.5")
  expect column(tab, "rain_mm") == "10.0,11.5,NA,5.0" and figures(tab)[0] == "≥ 26.5 mm"
  expect column(tab, "decision") == ",UNSETTLED,UNSETTLED,"
  tab.click("Episodes")
  expect tab.texts(css(".episode h2")) == ["No reading · 2–3 Jul 2024"]
  expect tab.texts(css(".strip .outcome td:not(.neighbor)")) == ["11.5", "8.0"]

  correct(tab, 3, "0")
  expect figures(tab) == ["26.5 mm", "3", "11.5 mm", "0"] and tab.count(css(".unsettled")) == 0
  tab.click("Episodes")
  expect tab.is_visible("1 of 1 settled") and tab.is_visible("Every episode is settled")
  tab.click("No reading, 2–3 Jul 2024, settled")
  expect tab.is_visible("Settled: Corrected") and tab.count(css(".band.settled")) == 1
  expect tab.count(css(".choices")) == 0
  expect tab.texts(css(".strip .outcome td[data-tone='corrected']")) == ["11.5", "0.0"]
  expect tab.texts(css(".strip .written td:not(.neighbor)")) == ["missing", "missing"]

  take_back(tab, 2)
  expect tab.has_text(css(".unsettled"), "1 episode is still open")
}

test "a typed figure isn't shown as what a clogged gauge could supply" {
  tab = open_tab("/")
  tab.click("Daily record")
  tab.type(css(".day-table input[type=search]"), "2024-08-08")
  tab.click("Correct 8 Aug 2024")
  for (field, text) in [("Depth", "77"), ("Reason", "Register")] { tab.type(field, text) }

  for step in ["Use this figure", "Episodes", "Episode 4"] { tab.click(step) }

  expect tab.is_visible("1 of 8 settled")
  expect tab.texts(css(".strip .outcome td:nth-of-type(6)")) == ["14.3"]
}

test "correcting one day of a settled episode leaves its others alone" {
  tab = open_days(["10", "NA", "NA", "5"], ["10", "12", "8", "5"])
  settle(tab, "No reading, 2–3 Jul 2024", "Fill from the gauge")
  before = exported(tab)
  correct(tab, 2, "11.5")
  expect column(tab, "rain_mm") == "10.0,11.5,8.0,5.0" and figures(tab)[0] == "34.5 mm"
  expect column_of(exported(tab), "origin")[1..3] == ["corrected", "automatic"]
  for step in ["Episodes", "Episode 1"] { tab.click(step) }

  expect tab.has_text(css(".episode .corrected"), "your own figure for 2 Jul,")
  take_back(tab, 2)
  expect exported(tab) == before and csv.rows(before, ',')[2][1..4] == ["12.0", "", "automatic"]
}

test "a figure that's typed over a floor is exact, and the floor is still exported" {
  tab = open_allowing_two(["10", "NA", "5"], ["10", "12 lost 1", "5"])
  for step in ["Settle", "Daily record"] { tab.click(step) }

  expect tab.texts(css(".box"))[1] == "≥ 12.0"
  correct(tab, 2, "14")
  expect tab.texts(css(".box"))[1] == "14.0" and figures(tab) == ["29.0 mm", "3", "14.0 mm", "0"]
  expect column(tab, "automatic_at_least_mm") == "NA,12.0,NA"
}

test "a spread and a correction that would keep it from adding up each refuse the other" {
  tab = open_days(["10", "NA", "NA", "99", "5"], ["10", "60", "20", "10", "5"])
  settle(tab, "Several days as one, 2–4 Jul 2024", "Spread by gauge")
  before = exported(tab)
  correct(tab, 3, "25")
  expect tab.has_text(css("dialog [role=alert]"), "Reopen 2–4 Jul 2024")
  tab.click("Cancel")
  expect exported(tab) == before

  for step in ["Episodes", "Episode 1", "Reopen"] { tab.click(step) }

  correct(tab, 3, "25")
  expect column(tab, "rain_mm") == "10.0,NA,25.0,99.0,5.0"
  tab.click("Episodes")
  expect tab.is_disabled("Spread by gauge") and tab.is_disabled("Spread evenly")
  expect tab.has_text(css(".choices"), "A day here is corrected") and tab.is_disabled("Settle")
}

test "two tabs keep each other's corrections" {
  (first, second) = (open_misread(), open_tab("/"))
  for step in ["Daily record", "Correct 3 Jul 2024"] { second.click(step) }

  second.type("Depth", "6")
  second.type("Reason", "Register")
  correct(first, 2, "13.1")
  second.click("Use this figure")
  expect column(first, "rain_mm") == "10.0,13.1,6.0"
    and column(second, "rain_mm") == "10.0,13.1,6.0"
}
