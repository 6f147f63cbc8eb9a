import test_tabs { BrowserTab, css }
import ../helpers { allow, days_of, hours_of, open_allowing_two, open_with }

with test_tabs

fn hinted(tab: BrowserTab) -> List<Text> { tab.texts(css(".choice:has(.hint) strong")) }

test "an episode says which day lost hours, and which choices a larger allowance would open" {
  logged = hours_of(["10", "60", "20 lost 2", "10", "5"])
  tab = open_with(days_of(["10", "NA", "NA", "99", "5"]), logged)
  for hours in [0, 1] {
    allow(tab, hours)
    tab.click("Episodes")
    expect tab.is_disabled("Spread by gauge") and tab.is_visible("3 Jul 2024 lost 2 hours.")
    expect hinted(tab) == ["Spread by gauge", "Give the rest to lost hours"]
    expect tab.texts(css(".hint"))[0]
      == "A larger allowance would open this. Allow 2 hours on Day boundary."
  }

  allow(tab, 2)
  expect tab.is_visible("4 whole days and 1 short day")
  tab.click("Episodes")
  expect tab.is_checked("Spread by gauge") and hinted(tab) == []
}

test "no allowance is offered for a day of which the logger has too little" {
  tab = open_allowing_two(
    ["10", "NA", "NA", "99", "5"],
    ["10", "60 lost 3", "20 lost 24", "10", "5"],
  )
  expect tab.is_disabled("Spread by gauge") and hinted(tab) == ["Fill from the gauge"]
}

test "a floor can show that a zero is wrong, but can't take its place" {
  logged: List<Str> = ["5", "10 lost 1", "5"]
  tab = open_allowing_two(["5", "0", "5"], logged)
  expect tab.texts(css(".episode h2")) == ["Gauges disagree · 2 Jul 2024"]
  expect tab.is_disabled("Use the gauge's figure") and hinted(tab) == []
}
