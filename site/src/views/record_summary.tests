import test_tabs { css }
import ../helpers { column_of, days_of, exported, hours_of, open_with }

with test_tabs

test "a flagged hour is listed, and its day has no total to be filled from" {
  tab = open_with(days_of(["10", "NA", "5"]), hours_of(["10", "409.6,ERR", "5"]))
  expect tab.is_disabled("Fill from the gauge")
  tab.click("Settle")
  text = exported(tab)
  expect column_of(text, "automatic_mm") == ["10.0", "NA", "5.0"]
  expect column_of(text, "rain_mm") == ["10.0", "NA", "5.0"]

  tab.click("Records")
  expect tab.texts(css(".problems li code")) == ["2024-07-01 15:00,409.6,ERR"]
}

test "rain beside a remark about another day is kept, and can be spread" {
  hand = days_of(["10", "NA", "25,not read yesterday", "5"])
  tab = open_with(hand, hours_of(["10", "17", "8", "5"]))
  expect tab.is_visible("Several days as one, 2–3 Jul 2024")
  for step in ["Spread by gauge", "Settle"] { tab.click(step) }

  expect column_of(exported(tab), "rain_mm") == ["10.0", "17.0", "8.0", "5.0"]
}
