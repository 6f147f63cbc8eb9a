import csv
import test_tabs { css, open_tab }
import ../helpers { column, column_of, exported, open_allowing_two, open_station, open_with }

with test_tabs

test "before anything is settled, the export is the observer's, and its gaps are NA" {
  tab = open_station()
  text = exported(tab)
  expect tab.downloads()[0].name == "hill-top-daily-record.csv"
  expect tab.has_text(css(".unsettled"), "3 episodes are still open")
  expect column_of(text, "rain_mm").join(" ") == "4.0 0.0 NA NA 100.0 0.0 NA 20.5 NA 0.0"
  expect column_of(text, "decision").count(cell => cell == "UNSETTLED") == 5
}

test "the export gives the origin of every value" {
  tab = open_station()
  tab.type("Note", "=away, at a wedding")
  for _ in 0..3 { tab.click("Settle") }

  text = exported(tab)
  expect tab.count(css(".unsettled")) == 0
  expect csv.rows(text, ',')[3] == [
    "2024-07-03",
    "33.3",
    "",
    "spread",
    "2024-07-05",
    "Share of the 100.0 mm read on 5 Jul 2024, line 6",
    "NA",
    "30.0",
    "2024-07-02 10:00 to 2024-07-03 09:00",
    "Several days as one",
    "Spread by gauge",
    "'=away, at a wedding",
    "24",
    "NA",
  ]
  expect column_of(text, "rain_mm").join(" ") == "4.0 0.0 33.3 22.3 44.4 0.0 12.4 20.5 NA 0.0"
  expect column_of(text, "hand_read_mm").join(" ") == "4.0 0.0 NA NA 100.0 0.0 NA 20.5 NA 0.0"
  expect column_of(text, "automatic_mm").join(" ") == "4.2 0.0 30.0 20.0 40.0 0.0 12.4 20.0 NA 0.0"
  expect column_of(text, "trace").join(",") == ",yes,,,,,,,,"
  expect column_of(text, "origin").join(" ")
    == "observer observer spread spread spread observer automatic observer missing observer"
}

test "moved and scaled values say where they came from" {
  tab = open_tab("/")
  for _ in 0..5 { tab.click("Settle") }

  explanations = column_of(exported(tab), "explanation")
  expect explanations[14] == "Entered under 16 Jun 2024, line 17"
  expect explanations[68] == "The logger's 8.0 mm, taken as 56% of the rain"
}

test "the table shows each day's value beside both gauges" {
  tab = open_station()
  tab.click("Settle")
  tab.click("Daily record")
  expect tab.texts(css(".day-table tbody tr:nth-child(4) td")) == [
    "4 Jul 2024",
    "22.3",
    "Spread by gauge",
    "Share of the 100.0 mm read on 5 Jul 2024, line 6",
    "missing",
    "20.0",
    "Settled",
    "Correct",
  ]
  expect tab.texts(css(".day-table strong")).join(" ")
    == "4.0 trace 33.3 22.3 44.4 0.0 missing 20.5 missing 0.0"
}

test "the totals follow the decisions, and one with missing days is a lower bound" {
  tab = open_station()
  tab.click("Daily record")
  expect tab.texts(css(".stats dd:first-of-type")) == ["≥ 124.5 mm", "≥ 3", "100.0 mm", "4"]
  expect tab.count(css(".box.open")) == 5
  tab.click("Go to the next one")
  for _ in 0..3 { tab.click("Settle") }

  tab.click("See the daily record")
  expect tab.texts(css(".stats dd:first-of-type")) == ["≥ 136.9 mm", "≥ 6", "44.4 mm", "1"]
  expect tab.texts(css(".stats dd:last-of-type"))[2] == "5 Jul 2024"
  expect tab.texts(css(".box")).join(" ") == "4.0 T 33.3 22.3 44.4 0 12.4 20.5 ? 0"
  expect tab.texts(css(".origins span"))
    == ["As written: 5", "Spread by gauge: 3", "Automatic: 1", "Missing: 1"]
}

test "only a whole month has an exact total" {
  var manual = "2024-05-31,7\n"
  for day in 1..=30 { manual.add("2024-06-{day},1.5\n") }

  tab = open_with(manual, "2024-06-01 01:00,0")
  expect tab.is_visible("Nothing needs settling")
  tab.click("Daily record")
  expect tab.texts(css(".month-row .total")) == ["Total", "≥ 7.0 mm", "45.0 mm"]

  // The month's name has the first column, so the 31st has the 32nd.
  expect tab.attribute(css(".box", text: "7.0"), "style") == "grid-column-start: 32;"
  expect tab.texts(css(".stats dd:first-of-type"))[..2] == ["52.0 mm", "1"]
}

test "zeros that are flagged as missing can't fill a gap, and are exported as NA" {
  var hourly = "2024-06-30 12:00,0\n"
  for hour in 10..34 { hourly.add("2024-07-0{1 + hour / 24} {hour % 24}:00,0,M\n") }

  tab = open_with("2024-07-01,0\n2024-07-03,0.0,missing\n2024-07-04,0", hourly)
  expect tab.is_disabled("Fill from the gauge") and tab.is_checked("Leave missing")
  tab.click("Settle")
  expect column(tab, "rain_mm") == "0.0,NA,NA,0.0"
}

test "the export gives each day's hours, and neither it nor the table has a floor as a total" {
  tab = open_allowing_two(["60", "20", "0", "8", "5"], ["60", "20 lost 2", "0 lost 1", "8 lost 3"])
  text = exported(tab)
  expect csv.rows(text, ',')[0][12..] == ["hours_reported", "automatic_at_least_mm"]
  expect column_of(text, "automatic_mm") == ["60.0", "NA", "NA", "NA", "NA"]
  expect column_of(text, "hours_reported") == ["24", "22", "23", "21", "0"]
  expect column_of(text, "automatic_at_least_mm") == ["NA", "20.0", "0.0", "NA", "NA"]
  expect tab.texts(css(".day-table tbody td:nth-child(6)"))
    == ["60.0", "≥ 20.0", "≥ 0.0", "missing", "missing"]
}

test "a day that's filled from a floor isn't missing, and makes each figure a lower bound" {
  tab = open_allowing_two(["10", "NA", "5"], ["10", "12 lost 1", "5"])
  expect tab.texts(css(".strip .outcome td:not(.neighbor)")) == ["≥ 12.0"]
  tab.click("Settle")
  expect tab.count(css(".upper .bar[data-tone='at_least']")) == 1
  expect tab.attribute(css(".day[data-date='2024-07-02']"), "data-tip")
    == "2 Jul: hand-read missing, automatic ≥ 12.0 mm, settled as ≥ 12.0 mm"

  expect csv.rows(exported(tab), ',')[2][1..8] == [
    "12.0",
    "",
    "at_least",
    "2024-07-02",
    "At least this much, from the logger's other hours on a short day that lost 1 hour",
    "NA",
    "NA",
  ]
  expect tab.texts(css(".stats dd:first-of-type")) == ["≥ 27.0 mm", "≥ 3", "≥ 12.0 mm", "0"]
  expect tab.texts(css(".box")) == ["10.0", "≥ 12.0", "5.0"]
  expect tab.texts(css(".day-table strong")) == ["10.0", "≥ 12.0", "5.0"]
  expect tab.texts(css(".origins span")) == ["As written: 2", "At least (≥): 1"]
}

test "the wettest day has the sign only if its own value is a floor, which wins a tie" {
  (reading, wettest) = each(("12", "≥ 12.0 mm"), ("12.1", "12.1 mm"))
  tab = open_allowing_two([reading, "NA", reading], [reading, "12 lost 1", reading])
  for step in ["Settle", "Daily record"] { tab.click(step) }

  expect tab.texts(css(".stats dd:first-of-type"))[2] == wettest
}

test "a floor of 0.0 leaves its day missing, and so does a day that lost too many hours" {
  logged: List<Str> = ["10", "12 lost 1", "0 lost 1", "8 lost 3", "5"]
  tab = open_allowing_two(["10", "NA", "NA", "NA", "5"], logged)
  tab.click("Settle")
  expect column(tab, "rain_mm") == "10.0,12.0,NA,NA,5.0"
}

test "the rest of a reading can be given to the lost hours, and is saved with its own origin" {
  tab = open_allowing_two(["10", "NA", "NA", "99", "5"], ["10", "60", "20 lost 2", "10", "5"])
  tab.click("Give the rest to lost hours")
  expect tab.texts(css(".sum")) == ["60.0 + 29.0 + 10.0 = 99.0 mm, exactly as recorded."]
  tab.click("Settle")
  tab.reload()
  text = exported(tab)
  expect column_of(text, "rain_mm") == ["10.0", "60.0", "29.0", "10.0", "5.0"]
  expect column_of(text, "origin")[1..4].all(origin => origin == "spread_lost_hours")
  expect column_of(text, "explanation")[2].ends_with("on a short day that lost 2 hours")
  expect tab.texts(css(".stats dd:first-of-type")) == ["114.0 mm", "5", "60.0 mm", "0"]
}
