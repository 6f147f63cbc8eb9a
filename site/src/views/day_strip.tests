import test_tabs { BrowserTab, css }
import ../helpers { open_allowing_two, open_station }

with test_tabs

fn row(tab: BrowserTab, selector: Str) -> Text { tab.texts(css(selector)).join("|") }

test "the strip has the episode's figures, between its neighbors'" {
  tab = open_station()
  expect row(tab, ".strip thead th") == "2 Jul|3 Jul|4 Jul|5 Jul|6 Jul"
  expect row(tab, ".strip .automatic td") == "0.0|30.0|20.0|40.0|0.0"
  expect row(tab, ".strip .written td") == "trace|missing|missing|100.0|0.0"
  expect row(tab, ".strip .outcome td:not(.neighbor)") == "33.3|22.3|44.4"
  expect row(tab, ".sum") == "33.3 + 22.3 + 44.4 = 100.0 mm, exactly as recorded."
}

test "the glasses and the hours are drawn to scale" {
  tab = open_station()
  levels = [1, 2, 4].map(i => {
    tab.attribute(css(".glasses td:nth-of-type(4) > :nth-child({i}) .water"), "style") else ""
  })

  expect levels == ["height: 40%;", "height: 100%;", "height: 44.4%;"]

  // The rain fell in the sixth hour of each day, and the wettest hour had 40 mm.
  shower = css(".hours td:nth-of-type(2) .rain")
  expect tab.attribute(shower, "x") == "5" and tab.attribute(shower, "height") == "75"
}

test "a day with an unreported hour shows it, and can't be filled" {
  tab = open_station()
  tab.click("No reading, 9 Jul 2024")
  expect tab.count(css(".unreported")) == 1 and row(tab, ".lost-hours") == "9 Jul 2024 lost 1 hour."
  expect tab.is_disabled("Fill from the gauge") and tab.is_checked("Leave missing")
}

test "a floor has its sign, and a glass of its own" {
  tab = open_allowing_two(
    ["10", "NA", "NA", "99", "5"],
    ["10", "60 lost 3", "20 lost 2", "10", "5"],
  )
  expect row(tab, ".strip .automatic td") == "10.0|missing|≥ 20.0|10.0|5.0"
  expect tab.attribute(css(".glass[data-tone='at_least'] .water"), "style") == "height: 20.2%;"
}
