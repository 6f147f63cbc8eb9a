import test_tabs { css }
import ../helpers {
  hourly_text, manual_text, mark, mark_and_settle, open_station, settle, store_records,
}

with test_tabs

test "a day on the chart opens its episode, or starts a new one" {
  tab = open_station()
  tab.click(css(".day[data-date='2024-07-07']"))
  expect tab.texts(css(".episode h2")) == ["No reading · 7 Jul 2024"]
  tab.click(css(".day[data-date='2024-07-08']"))
  expect tab.value("First day") == "2024-07-08"
  tab.click("Look at these days")
  tab.click("Use the gauge's figure")
  expect tab.is_visible("0 of 3 settled")
  tab.click("Settle")
  expect tab.is_visible("1 of 4 settled")
  tab.click("Daily record")
  expect tab.texts(css(".box"))[7] == "20.0"
}

test "when an episode is narrowed, the days that it gives up are raised again" {
  tab = open_station()
  tab.click("Change dates or kind")
  tab.type("First day", "2024-07-04")
  tab.click("Look at these days")
  tab.click("Spread by gauge")
  expect tab.texts(css(".sum")) == ["33.3 + 66.7 = 100.0 mm, exactly as recorded."]
  tab.click("Settle")
  expect tab.texts(css(".queue small")).first_items(2) == ["3 Jul 2024", "4–5 Jul 2024"]
}

test "dates that are backward, outside the record or already settled are refused" {
  tab = open_station()
  tab.click("Settle")
  mark(tab, "Wrong date", "2024-07-06", "2024-07-05")
  expect tab.is_visible("Give a first day, and a last day that isn't before it.")
  tab.type("Last day", "2024-07-11")
  expect tab.is_visible("The record only covers 1–10 Jul 2024.")
  tab.type("First day", "2024-07-05")
  tab.type("Last day", "2024-07-06")
  expect tab.is_visible("Some of these days are already settled. Reopen 3–5 Jul 2024 first.")
  expect tab.is_disabled("Look at these days")
  tab.type("What happened", "Clogged funnel")
  expect not tab.is_disabled("Look at these days")
}

test "rejecting the gauge takes back a value that came from it" {
  tab = open_station()
  settle(tab, "No reading, 7 Jul 2024", "Fill from the gauge")
  mark_and_settle(tab, "Clogged funnel", "2024-07-06", "2024-07-08", "Don't use the gauge")
  expect tab.has_text(css(".lapsed"), "fill from the gauge, 7 Jul 2024")
  tab.click("Daily record")
  expect tab.texts(css(".box"))[6] == "?"
}

test "a marked clog stays open when its verdict is reopened, lapses or is forgotten" {
  set_time_limit(2m)

  tab = open_station()
  settle(tab, "No reading, 7 Jul 2024", "Fill from the gauge")
  mark_and_settle(tab, "Clogged funnel", "2024-07-06", "2024-07-08", "Don't use the gauge")
  way = each("reopened", "lapsed", "forgotten")
  if way == "reopened" {
    tab.click("Clogged funnel, 6–8 Jul 2024, settled")
    tab.click("Reopen")
  } else {
    corrected = manual_text.replace("20.5", "20.6")
    store_records(tab, corrected, hourly_text())
    if way == "forgotten" { tab.click("Forget") }
  }

  tab.reload()
  tab.click("Daily record")
  expect tab.texts(css(".box"))[6] == "?"
  settle(tab, "Clogged funnel, 6–8 Jul 2024", "It's not a clog")
  tab.click("Daily record")
  expect tab.texts(css(".box"))[6] == if way == "forgotten" { "?" } else { "12.4" }
}

test "a zero on a day that's marked as having no reading can be made missing" {
  tab = open_station()
  mark(tab, "No reading", "2024-07-06", "2024-07-07")
  tab.click("Look at these days")
  tab.click(css(".choice:last-child input"))
  expect tab.has_text(css(".choice:last-child strong"), "missing")
  tab.click("Settle")
  tab.click("Daily record")
  expect tab.texts(css(".box"))[5..7] == ["?", "?"]
}

test "a marked episode that's reopened stays on the desk" {
  tab = open_station()
  mark_and_settle(tab, "Gauges disagree", "2024-07-01", "2024-07-01", "Mark as missing")
  tab.click("Episode 1")
  tab.click("Reopen")
  expect tab.texts(css(".episode h2")) == ["Gauges disagree · 1 Jul 2024"]
  tab.click("Drop it")
  expect tab.texts(css(".episode h2")) == ["Several days as one · 3–5 Jul 2024"]
}
