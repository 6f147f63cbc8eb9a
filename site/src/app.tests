import test_tabs { css, open_tab }
import ./helpers {
  column, column_of, exported, hourly_text, manual_text, open_days, open_station, open_with,
  reload_with_work, still_open, store_records,
}

with test_tabs

test "the first visit shows the example season" {
  tab = open_tab("/")
  expect tab.texts(css(".season h2")) == ["1 Jun – 30 Sep 2024"]
  expect tab.count(css(".day")) == 122 and tab.count(css(".example")) == 1
  expect tab.count(css(".upper.gap")) == 6 and tab.count(css(".lower.gap")) == 2
}

const readme: Str = embed "../../README.md"
const example_readings: Str = embed "../../example/hand-read.csv"
const example_hours: Str = embed "../../example/automatic.csv"

fn is_in_readme(lines: [Str]) -> Bool { readme.contains(lines.map(it => "    {it}\n").join("")) }

test "README.md's example runs as it's shown" {
  expect is_in_readme(example_readings.lines())
  expect is_in_readme(example_hours.lines()[1..].filter(line => not line.ends_with(",0")))

  tab = open_tab("/")
  tab.click("Paste your own records")
  tab.paste("Hand-read record", example_readings)
  tab.paste("Automatic record", example_hours)
  tab.click("Use these records")
  expect tab.value("The gauge is read at") == "09:00"
  expect still_open(tab) == ["Several days as one, 2–3 Jul 2024"]
  expect tab.is_checked("Spread by gauge")
  tab.click("Settle")
  expect is_in_readme(exported(tab).lines())
}

test "an episode is chosen from the list or from its pin, and shows its figures" {
  tab = open_tab("/")
  expect tab.count(css(".queue li")) == 8
  expect tab.texts(css(".episode h2")) == ["Wrong date · 15–16 Jun 2024"]
  tab.click("Several days as one, 4–7 Jul 2024")
  expect tab.texts(css(".strip thead th:not(.neighbor)")) == ["4 Jul", "5 Jul", "6 Jul", "7 Jul"]
  expect tab.texts(css(".strip .written td:not(.neighbor)"))[..3]
    == ["missing", "missing", "missing"]
  tab.click("Episode 7")
  expect tab.texts(css(".episode h2")) == ["Gauges disagree · 3 Sep 2024"]
  expect tab.texts(css(".strip .written td:not(.neighbor)")) == ["131.0"]
}

test "a choice is previewed, and changes the record only once it's settled" {
  tab = open_tab("/")
  tab.click("Episode 2")
  expect tab.is_checked("Spread by gauge")
  tab.click("Mark as missing")
  expect tab.texts(css(".strip .outcome td:not(.neighbor)"))
    == ["missing", "missing", "missing", "missing"]
  tab.click("Spread evenly")
  expect tab.count(css(".upper.gap")) == 6

  tab.type("Note", "The observer was away.")
  tab.click("Settle")
  expect tab.count(css(".upper.gap")) == 3 and tab.is_visible("1 of 8 settled")
  expect tab.texts(css(".episode h2")) == ["Wrong date · 16–20 Jul 2024"]
  expect tab.value("Note") == ""

  tab.reload()
  tab.click("Episode 2")
  expect tab.is_visible("Settled: Spread evenly") and tab.is_visible("The observer was away.")
  tab.click("Reopen")
  expect tab.is_checked("Spread evenly") and tab.value("Note") == "The observer was away."
  expect tab.count(css(".upper.gap")) == 6 and tab.is_visible("0 of 8 settled")
}

test "a note that's being written waits while another episode is looked at" {
  tab = open_station()
  tab.type("Note", "Away, says the register.")
  tab.click("Episode 2")
  expect tab.value("Note") == ""
  tab.click("Episode 1")
  expect tab.value("Note") == "Away, says the register."
}

type Detour = other_screen | undo | reopen | new_dates | lapse

test "a note is still there after any detour that ends on its open episode" {
  set_time_limit(2m)

  tab = open_station()
  tab.type("Note", "Away.")
  detour = each(Detour.other_screen, :undo, :reopen, :new_dates, :lapse)
  if detour is :reopen | :new_dates | :lapse {
    tab.click("Settle")
    tab.reload()
  }

  match detour {
    :other_screen => for step in ["Daily record", "Episodes"] { tab.click(step) }
    :undo => for step in ["Settle", "Undo"] { tab.click(step) }
    :reopen => for step in ["Episode 1", "Reopen", "Episode 2", "Episode 1"] { tab.click(step) }
    :new_dates => {
      for step in ["Episode 1", "Reopen", "Change dates or kind"] { tab.click(step) }
      tab.type("First day", "2024-07-04")
      tab.click("Look at these days")
    }
    :lapse => {
      corrected = manual_text.replace("100.0", "99.0")
      store_records(tab, corrected, hourly_text())
    }
  }

  expect tab.value("Note") == "Away."
}

test "a double click settles one episode, and not the next one too" {
  tab = open_tab("/")
  tab.double_click("Settle")
  expect tab.is_visible("1 of 8 settled")
}

test "an episode with no suggestion waits for a choice" {
  tab = open_tab("/")
  tab.click("Episode 7")
  expect tab.is_disabled("Settle") and tab.texts(css(".strip .outcome td:not(.neighbor)")) == ["?"]
  tab.press_in("Note", "enter")
  expect tab.is_visible("0 of 8 settled")
}

test "a gap in a suspected clog can't be filled until the clog is settled" {
  tab = open_tab("/")
  tab.click("Episode 5")
  expect tab.is_disabled("Fill from the gauge") and tab.is_disabled("Settle")
  expect tab.is_visible("Settle the suspected clog around these days first.")
  tab.click("Episode 4")

  // The gauge caught 8.0 mm on the sixth day, at 56%.
  usable = css(".strip .outcome td:nth-of-type(6)")
  expect tab.texts(usable) == ["14.3"]
  tab.click("Don't use the gauge")
  expect tab.texts(usable) == ["missing"]
  tab.click("Scale the gauge up")
  tab.click("Settle")
  expect tab.texts(css(".episode h2")) == ["No reading · 8 Aug 2024"]
  expect tab.attribute(css(".strip .outcome td:not(.neighbor)"), "data-tone") == "scaled"
}

test "undo and redo go back to the episode that they change" {
  tab = open_tab("/")
  expect tab.is_disabled("Undo")
  tab.click("Settle")
  tab.click("Episode 8")
  tab.click("Undo")
  expect tab.texts(css(".episode h2")) == ["Wrong date · 15–16 Jun 2024"]
  expect tab.is_visible("0 of 8 settled") and tab.is_disabled("Undo")
  tab.press("ctrl+shift+z")
  expect tab.is_visible("Settled: Swap the two dates") and tab.is_disabled("Redo")
}

test "the keys move around the list, but not while a note is typed" {
  tab = open_tab("/")
  tab.press("k")
  expect tab.texts(css(".episode h2")) == ["No reading · 19–20 Sep 2024"]
  tab.press("j")
  tab.press_in("Note", "j")
  expect tab.texts(css(".episode h2")) == ["Wrong date · 15–16 Jun 2024"]
}

test "two tabs keep each other's decisions, and neither can undo the other's" {
  (first, second) = (open_tab("/"), open_tab("/"))
  second.click("Episode 8")
  first.click("Settle")
  second.click("Settle")
  expect first.is_visible("2 of 8 settled") and second.is_visible("2 of 8 settled")
  expect first.is_disabled("Undo")
  second.click("Undo")
  expect first.is_visible("1 of 8 settled") and second.is_disabled("Undo")
}

test "work that was saved with no list of open clogs still stands" {
  decision = `{"episode":{"kind":"skipped","first":19911,"last":19911},"remedy":"fill","seen":[{"automatic":124}]}`
  tab = open_station()
  reload_with_work(tab, `"ledger":{"decisions":[` + decision + `]}`)
  expect tab.is_visible("1 of 3 settled")
}

test "work that was saved before there was an allowance opens with the same values" {
  decision = `{"episode":{"kind":"lumped","first":19906,"last":19908},"remedy":"spread_evenly","seen":[{"automatic":600},{},{"written":990,"automatic":100}],"note":""}`
  tab = open_days(["10", "NA", "NA", "99", "5"], ["10", "60", "20 lost 2", "10", "5"])
  reload_with_work(tab, `"ledger":{"decisions":[` + decision + `]}`)
  expect tab.is_visible("1 of 1 settled") and tab.count(css(".lapsed")) == 0
  expect column(tab, "rain_mm") == "10.0,33.0,33.0,33.0,5.0"
}

test "work that was saved before there were corrections opens with the same decisions" {
  decision = `{"episode":{"kind":"skipped","first":19906,"last":19906},"remedy":"fill","seen":[{"short":{"lost_hours":1,"caught":120},"usable_floor":120}],"note":"Away"}`
  ledger = `{"decisions":[` + decision + `],"open_clogs":[],"remnants":[]}`
  tab = open_days(["10", "NA", "5"], ["10", "12 lost 1", "5"])
  reload_with_work(tab, `"ledger":` + ledger + `,"allowance":2`)
  expect tab.is_visible("1 of 1 settled") and tab.count(css(".lapsed")) == 0
  text = exported(tab)
  expect column_of(text, "rain_mm") == ["10.0", "12.0", "5.0"]
  expect column_of(text, "note") == ["", "Away", ""]
}

test "a decision that can't be saved isn't lost in silence" {
  tab = open_tab("/")
  tab.click("Settle")
  expect tab.count(css(".unsaved")) == 0
  tab.set_storage_full(true)
  tab.click("Settle")
  tab.click("Settle")
  expect tab.is_visible("3 of 8 settled") and tab.has_text(css(".unsaved"), "couldn't save")
}

test "saved records or decisions that can't be read aren't dropped in silence" {
  tab = open_station()
  tab.click("Settle")
  expect tab.count(css(".unreadable")) == 0
  lost = each("decisions", "records")
  if lost == "decisions" {
    tab.store(:unsent, "work", `{"on_example":`)
  } else {
    tab.store_file("originals/current", `{"station":`.bytes)
  }

  tab.reload()
  expect tab.count(css(".unreadable")) == 1
  expect tab.has_text(css(".unreadable"), "saved {lost} can't be read")
}

test "saved records that no longer give a single day say so" {
  tab = open_with("2024-07-01,0,ERR", "2024-07-01 01:00,0")
  expect tab.has_text(css("main"), "No day can be read")
}

test "every screen can be drawn, however little the saved records give" {
  set_time_limit(2m)

  tab = open_with(each("", "2024-07-01,NA", "2024-07-01,4"), each("", "2024-07-01 01:00,0"))
  for screen in Screen.all {
    tab.click(screen.label)
    expect tab.count(css("main h2")) > 0
  }
}

test "the page opens at its top, and a short list doesn't scroll it" {
  tab = open_tab("/")
  tab.resize(1360, 900)
  tab.click("Episode 8")
  expect tab.bounding_box(css(".masthead")).y == 0.0
}

test "every screen fits a phone" {
  tab = open_tab("/")
  tab.resize(390, 800)
  for screen in ["Records", "Day boundary", "Episodes", "Daily record", "Paste your own records"] {
    tab.click(screen)
    expect not tab.overflows_horizontally(css("html"))
    expect not tab.overflows_horizontally(css("[role=tablist]"))
  }
}

test "nothing that's pressed or typed at random breaks the page" {
  set_time_limit(2m)

  open_station().run_random_steps(80)
}
