import test_tabs { css }
import ../helpers {
  column, column_of, exported, hours_of, open_days, open_with, readings_of, settle,
}

with test_tabs

test "a flagged hour is listed, and its day has no total to be filled from" {
  tab = open_days(["10", "NA", "5"], ["10", "409.6,ERR", "5"])
  expect tab.is_disabled("Fill from the gauge")
  tab.click("Settle")
  text = exported(tab)
  expect column_of(text, "automatic_mm") == ["10.0", "NA", "5.0"]
  expect column_of(text, "rain_mm") == ["10.0", "NA", "5.0"]

  tab.click("Records")
  expect tab.texts(css(".problems li code")) == ["2024-07-01 15:00,409.6,ERR"]
}

test "rain beside a remark about another day is kept, and can be spread" {
  hand = readings_of(["10", "NA", "25,not read yesterday", "5"])
  tab = open_with(hand, hours_of(["10", "17", "8", "5"]))
  expect tab.is_visible("Several days as one, 2–3 Jul 2024")
  settle(tab, "Several days as one, 2–3 Jul 2024", "Spread by gauge")
  expect column(tab, "rain_mm") == "10.0,17.0,8.0,5.0"
}

test "punctuation in a remark costs a reading nothing, and saves none" {
  hand = [
    "2024-07-01,10",
    `2024-07-02,12.5,hail 1/2" across`,
    "2024-07-03 8.0 heavy, with thunder",
    `2024-07-04, 5.0, "rain, hail"`,
    "2024-07-05 6.0 rain; windy",
    "2024-07-06 0 funnel blocked, not emptied",
    "2024-07-07 0,5",
    `2024-07-08,0,"cracked, leaking"`,
    "2024-07-09,4",
  ].map(line => "{line}\n")
  tab = open_with(hand.join(""), hours_of(["10", "12", "8", "5", "6", "0", "0", "0", "4"]))
  expect column(tab, "rain_mm") == "10.0,12.5,8.0,5.0,6.0,NA,NA,NA,4.0"

  tab.click("Records")
  expect tab.texts(css(".problems li")).map(problem => Text(problem.cut(',').0))
    == ["Line 6 is dry", "Line 7 has more than one number", "Line 8 is dry"]
  expect tab.is_visible("funnel blocked, not emptied")
}

test "a known remark means the same with punctuation around it" {
  hand = """
    2024-07-01,10
    2024-07-02,12.5,missing;
    2024-07-03 8.0 "not read"
    2024-07-04 0, OK
    2024-07-05,4
    """
  tab = open_with(hand, hours_of(["10", "12", "8", "0", "4"]))
  expect column(tab, "rain_mm") == "10.0,NA,NA,0.0,4.0"

  tab.click("Records")
  expect tab.texts(css(".problems li")).map(problem => Text(problem.cut(':').0)) == [
    "Line 2 has a depth, and also says that there was no reading",
    "Line 3 has a depth, and also says that there was no reading",
  ]
}
