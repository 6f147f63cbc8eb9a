import test_tabs { BrowserTab, css }
import ../helpers { allow, hours_of, mark, open_allowing_two, open_with, readings_of }

with test_tabs

fn hinted(tab: BrowserTab) -> List<Text> { tab.texts(css(".choice:has(.hint) strong")) }

test "an episode says which day lost hours, and which choices a larger allowance would open" {
  logged = hours_of(["10", "60", "20 lost 2", "10", "5"])
  tab = open_with(readings_of(["10", "NA", "NA", "99", "5"]), logged)
  for hours in [0, 1] {
    allow(tab, hours)
    tab.click("Episodes")
    expect tab.is_disabled("Spread by gauge") and tab.is_visible("3 Jul 2024 lost 2 hours.")
    expect hinted(tab) == ["Spread by gauge", "Give the rest to lost hours"]
    expect tab.texts(css(".hint"))[0]
      == "A larger allowance would open this. Allow 2 hours on Day boundary."
  }

  allow(tab, 2)
  expect tab.is_visible("4 whole days and 1 short day")
  tab.click("Episodes")
  expect tab.is_checked("Spread by gauge") and hinted(tab) == []
}

test "no allowance is offered for a day of which the logger has too little" {
  tab = open_allowing_two(
    ["10", "NA", "NA", "99", "5"],
    ["10", "60 lost 3", "20 lost 24", "10", "5"],
  )
  expect tab.is_disabled("Spread by gauge") and hinted(tab) == ["Fill from the gauge"]
}

test "a floor can show that a zero is wrong, but can't take its place" {
  logged: List<Str> = ["5", "10 lost 1", "5"]
  tab = open_allowing_two(["5", "0", "5"], logged)
  expect tab.texts(css(".episode h2")) == ["Gauges disagree · 2 Jul 2024"]
  expect tab.is_disabled("Use the gauge's figure") and hinted(tab) == []
}

test "a reading far above a floor raises nothing" {
  tab = open_allowing_two(["5", "40", "5"], ["5", "10 lost 1", "5"])
  expect tab.is_visible("Nothing needs settling")
}

test "either spread gives each short day a tenth, or is refused with its reason" {
  reading = each("0.3", "0.2")
  tab = open_allowing_two(
    ["10", "NA", "NA", reading, "5"],
    ["10", "0 lost 1", "0 lost 1", "0.2", "5"],
  )
  mark(tab, "Several days as one", "2024-07-02", "2024-07-04")
  tab.click("Look at these days")
  if reading == "0.3" {
    for choice in ["Spread by gauge", "Give the rest to lost hours"] {
      tab.click(choice)
      expect tab.texts(css(".sum")) == ["0.1 + 0.1 + 0.1 = 0.3 mm, exactly as recorded."]
    }
  } else {
    expect tab.is_disabled("Spread by gauge") and tab.is_disabled("Give the rest to lost hours")
    expect tab.texts(css(".choice small"))[..2] == [
      "Giving each short day 0.1 mm would leave another day's share empty.",
      "The reading isn't above the gauge's figures, so there's no rest to give.",
    ]
  }
}

test "a clog that's found by its floors offers them only if it's not a clog" {
  var readings = List<Str>.filled(16, "20"), logged = List<Str>.filled(16, "20")
  readings[10] = "NA"
  logged.replace_range(5, 11, ["10", "8 lost 1", "8 lost 1", "8 lost 1", "10", "6 lost 1"])
  tab = open_allowing_two(readings, logged)
  expect tab.texts(css(".episode h2")) == ["Clogged funnel · 6–11 Jul 2024"]
  expect tab.has_text(css(".story"), "On 2 wet days here, the automatic gauge typically caught 50%")

  usable = css(".strip .outcome td:not(.neighbor)")
  expect tab.texts(usable) == ["20.0", "missing", "missing", "missing", "20.0", "missing"]
  tab.click("It's not a clog")
  expect tab.texts(usable) == ["10.0", "≥ 8.0", "≥ 8.0", "≥ 8.0", "10.0", "≥ 6.0"]
  for step in ["Settle", "No reading, 11 Jul 2024"] { tab.click(step) }

  expect tab.is_checked("Fill from the gauge") and tab.texts(usable) == ["≥ 6.0"]
}
