import test_tabs { BrowserTab, css, open_tab }
import ../helpers {
  column, hours_of, open_days, open_station, open_with, readings_of, settle, store_records,
}

with test_tabs

fn listed(tab: BrowserTab, gauge: Str) -> List<Text> {
  tab.click("Records")
  counts = tab.texts(css("[data-gauge={gauge}] .remarks li > .muted"))
  names = tab.texts(css("[data-gauge={gauge}] .remarks code"))
  List.filled_by(names.size, i => "{names[i]}: {counts[i]}")
}

test "each record lists its own costly remarks, commonest first" {
  hand = readings_of(["0,away", "0,ERR", "T, err ", "4,hail"])
  tab = open_with(hand, hours_of(["4,hail", "0,OK"]))
  expect listed(tab, "hand_read") == ["ERR: 2 lines", "away: 1 line"]
  expect listed(tab, "automatic") == ["hail: 1 line"]
}

test "past 20 remarks, the list says how many more there are" {
  size = each(20, 23)
  readings = List.filled_by(size, i => "0,note {i}")
  tab = open_with(readings_of(readings.map(it => it[..])), hours_of(["0"]))
  expect listed(tab, "hand_read").size == 20
  expect tab.texts(css(".remarks .more")) == if size == 20 { [] } else { ["…and 3 more."] }
}

test "records with no such remark have no list" {
  tab = open_station()
  tab.click("Records")
  expect tab.count(css(".remarks")) == 0
}

test "NA can be called harmless in one record alone, and one Undo takes that back" {
  set_time_limit(2m)

  hand = readings_of(["10,NA", "0,NA", "NA,NA", "0,NA,ERR", "0,M"])
  tab = open_with(hand, hours_of(["10", "0", "0", "0", "0"]).replace("\n", ",NA\n"))
  expect listed(tab, "hand_read") == ["NA: 2 lines", "ERR: 1 line", "M: 1 line"]
  expect tab.count(css("[data-gauge=hand_read] .remarks button")) == 2
  tab.click("Call harmless: NA, in the hand-read record")
  expect tab.is_focused("Take back: NA, in the hand-read record")
  expect tab.is_visible("Call harmless: NA, in the automatic record")
  expect column(tab, "hand_read_mm") == "10.0,0.0,NA,NA,NA"
  expect column(tab, "automatic_mm") == "NA,NA,NA,NA,NA"

  tab.click("Undo")
  expect tab.is_visible("Call harmless: NA, in the hand-read record") and tab.is_disabled("Undo")
  expect column(tab, "hand_read_mm") == "10.0,NA,NA,NA,NA"
  tab.click("Redo")
  expect tab.is_visible("Take back: NA, in the hand-read record")
}

test "a harmless remark stays listed, however rare, and makes room for another" {
  readings = List.filled_by(22, i => "0,note {i}")
  tab = open_with(readings_of(readings.map(it => it[..])), hours_of(["0"]))
  tab.click("Records")
  tab.click("Call harmless: note 19, in the hand-read record")
  expect listed(tab, "hand_read").size == 21 and tab.is_visible("…and 1 more.")

  store_records(tab, readings_of(["0"]), hours_of(["0"]))
  tab.reload()
  expect listed(tab, "hand_read") == ["note 19: 0 lines"]
  tab.click("Take back: note 19, in the hand-read record")
  expect listed(tab, "hand_read") == []
}

test "removing the records forgets which remarks were harmless" {
  (hand, hours) = (readings_of(["0,Pune", "4"]), hours_of(["0", "4"]))
  tab = open_with(hand, hours)
  for step in [
    "Records",
    "Call harmless: Pune, in the hand-read record",
    "Remove from this browser",
    "Remove them",
  ] {
    tab.click(step)
  }

  store_records(tab, hand, hours)
  tab.reload()
  tab.click("Records")
  expect tab.is_visible("Call harmless: Pune, in the hand-read record")
}

test "remarks that two tabs call harmless are both kept" {
  first = open_days(["0,Pune", "0,G", "4"], ["0", "0", "4"])
  second = open_tab("/")
  for tab in [first, second] { tab.click("Records") }

  first.click("Call harmless: Pune, in the hand-read record")
  second.click("Call harmless: G, in the hand-read record")
  for tab in [first, second] { expect tab.count(css(".remarks .badge")) == 2 }
}

fn paste(hand: Str, hours: Str) -> BrowserTab {
  tab = open_tab("/")
  tab.click("Paste your own records")
  tab.paste("Hand-read record", hand)
  tab.paste("Automatic record", hours)
  tab
}

test "a logger that names its station on every line can be loaded, and then vouched for" {
  set_time_limit(2m)

  hours = hours_of(["10", "60", "20", "10", "5"]).replace("\n", ",Pune\n")
  tab = paste(readings_of(["10", "NA", "NA", "90", "5"]), hours)
  expect tab.has_text(css("form"), "you can call it harmless")
  tab.click("Use these records")
  expect listed(tab, "automatic") == ["Pune: 120 lines"]
  expect column(tab, "automatic_mm") == "NA,NA,NA,NA,NA"

  for step in ["Records", "Call harmless: Pune, in the automatic record"] { tab.click(step) }

  settle(tab, "Several days as one, 2–4 Jul 2024", "Spread by gauge")
  for _ in 0..2 {
    expect column(tab, "rain_mm") == "10.0,60.0,20.0,10.0,5.0"
    expect listed(tab, "automatic") == ["Pune: 120 lines"] and downloaded(tab) == hours
    tab.reload()
  }

  for step in ["Records", "Take back: Pune, in the automatic record"] { tab.click(step) }

  expect tab.has_text(css(".lapsed"), "spread by gauge, 2–4 Jul 2024") and downloaded(tab) == hours
  expect column(tab, "rain_mm") == "10.0,NA,NA,90.0,5.0"
}

fn downloaded(tab: BrowserTab) -> Text {
  tab.click("Download the automatic record")
  tab.downloads().last()?.body.utf8_lossy() else panic("nothing was downloaded")
}

test "a paste that no harmless remark could save is still refused" {
  (line, objection) = each(
    ("2024-07-01 01:00,0,Pune,M", "The automatic record has no hours yet."),
    ("2023-07-01 01:00,0,Pune", "The two records have no dates in common."),
  )
  tab = paste("2024-07-01,0,Pune", line)
  expect tab.is_visible(objection) and tab.is_disabled("Use these records")
}

test "the next records are previewed and read with the same harmless remarks" {
  tab = open_days(["0,Pune", "4"], ["0", "4"])
  for step in ["Records", "Call harmless: Pune, in the hand-read record", "Load other records"] {
    tab.click(step)
  }

  tab.paste("Hand-read record", readings_of(["0,Pune", "4", "0,PUNE"]))
  expect tab.texts(css(".summary")) == ["3 days read, 0 missing, 1–3 Jul 2024"]
  expect not tab.has_text(css("form"), "you can call it harmless")
  for step in ["Reuse the loaded one", "Use these records", "Load them"] { tab.click(step) }

  expect column(tab, "hand_read_mm") == "0.0,4.0,0.0"
}
