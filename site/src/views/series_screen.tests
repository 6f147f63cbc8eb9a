import csv
import test_tabs { BrowserTab, css, open_tab }
import ../helpers { open_station }

with test_tabs

fn exported(tab: BrowserTab) -> Text {
  tab.click("Daily record")
  tab.click("Export CSV")
  tab.downloads().last()?.body.utf8_lossy() else panic("nothing was downloaded")
}

fn column_of(text: Str, name: Str) -> List<Text> {
  all = csv.rows(text, ',')
  at = all[0].find(name) else panic("there's no such column")
  all[1..].map(row => row[at])
}

test "before anything is settled, the export is the observer's, and its gaps are NA" {
  tab = open_station()
  text = exported(tab)
  expect tab.downloads()[0].name == "hill-top-daily-record.csv"
  expect tab.has_text(css(".unsettled"), "3 episodes are still open")
  expect column_of(text, "rain_mm").join(" ") == "4.0 0.0 NA NA 100.0 0.0 NA 20.5 NA 0.0"
  expect column_of(text, "decision").count(cell => cell == "UNSETTLED") == 5
}

test "the export gives the origin of every value" {
  tab = open_station()
  tab.type("Note", "=away, at a wedding")
  for _ in 0..3 { tab.click("Settle") }

  text = exported(tab)
  expect tab.count(css(".unsettled")) == 0
  expect csv.rows(text, ',')[3] == [
    "2024-07-03",
    "33.3",
    "",
    "spread",
    "2024-07-05",
    "Share of the 100.0 mm read on 5 Jul 2024, line 6",
    "NA",
    "30.0",
    "2024-07-02 10:00 to 2024-07-03 09:00",
    "Several days as one",
    "Spread by the gauge",
    "'=away, at a wedding",
  ]
  expect column_of(text, "rain_mm").join(" ") == "4.0 0.0 33.3 22.3 44.4 0.0 12.4 20.5 NA 0.0"
  expect column_of(text, "hand_read_mm").join(" ") == "4.0 0.0 NA NA 100.0 0.0 NA 20.5 NA 0.0"
  expect column_of(text, "automatic_mm").join(" ") == "4.2 0.0 30.0 20.0 40.0 0.0 12.4 20.0 NA 0.0"
  expect column_of(text, "trace").join(",") == ",yes,,,,,,,,"
  expect column_of(text, "origin").join(" ")
    == "observer observer spread spread spread observer automatic observer missing observer"
}

test "moved and scaled values say where they came from" {
  tab = open_tab("/")
  for _ in 0..5 { tab.click("Settle") }

  explanations = column_of(exported(tab), "explanation")
  expect explanations[14] == "Entered under 16 Jun 2024, line 17"
  expect explanations[68] == "The logger's 8.0 mm, taken as 56% of the rain"
}

test "the table shows each day's value beside both gauges" {
  tab = open_station()
  tab.click("Settle")
  tab.click("Daily record")
  expect tab.texts(css(".day-table tbody tr:nth-child(4) td")) == [
    "4 Jul 2024",
    "22.3",
    "Spread by gauge",
    "Share of the 100.0 mm read on 5 Jul 2024, line 6",
    "missing",
    "20.0",
    "Settled",
  ]
  expect tab.texts(css(".day-table strong")).join(" ")
    == "4.0 trace 33.3 22.3 44.4 0.0 missing 20.5 missing 0.0"
}
