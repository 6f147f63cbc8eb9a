import test_tabs { css, open_tab }
import ../helpers { allow, hours_of, open_station, open_with, readings_of }

with test_tabs

test "the worked day follows each setting" {
  tab = open_tab("/")
  tab.click("Day boundary")
  expect tab.texts(css(".worked strong"))[..3] == ["25 Jul 2024", "24 Jul 04:00", "25 Jul 03:00"]
  expect tab.is_visible("No other hour fits clearly better.")
  tab.type("A time stamp marks", "The start of its hour")
  expect tab.texts(css(".worked strong"))[1..3] == ["24 Jul 03:00", "25 Jul 02:00"]
  tab.type("The logger's clock is", "5:00 behind the observer's")
  expect tab.has_text(css(".worked"), "days end 30 minutes before the reading")
  tab.type("The gauge is read at", "07:00")
  tab.press("enter")
  expect tab.texts(css(".worked strong"))[1..3] == ["24 Jul 02:00", "25 Jul 01:00"]
  expect not tab.has_text(css(".worked"), "never cut in two")
}

test "a wrong boundary is pointed out, and decisions wait until it's put back" {
  tab = open_tab("/")
  tab.click("Settle")
  tab.click("Day boundary")
  tab.type("A reading is entered under", "The day before (thrown back)")
  expect tab.has_text(css(".advice"), "taken at 08:30, and entered under the day it was read")
  expect tab.has_text(css(".lapsed"), "1 decision is set aside")
  expect tab.has_text(css(".lapsed"), "swap the two dates, 15–16 Jun 2024")

  tab.click("Use that boundary")
  expect tab.count(css(".advice, .lapsed")) == 0
  tab.click("Episodes")
  expect tab.is_visible("1 of 8 settled")
}

test "a decision that's forgotten doesn't come back with its boundary" {
  tab = open_tab("/")
  tab.click("Settle")
  tab.click("Day boundary")
  tab.type("A reading is entered under", "The day before (thrown back)")
  tab.click("Forget")
  tab.click("Use that boundary")
  tab.click("Episodes")
  expect tab.is_visible("0 of 8 settled")
}

test "undoing a change of boundary shows it" {
  tab = open_tab("/")
  tab.click("Day boundary")
  tab.type("The logger's clock is", "The same as the observer's")
  tab.click("Episodes")
  tab.click("Undo")
  expect tab.texts(css(".worked strong"))[1] == "24 Jul 04:00"
}

test "the worked day is the wettest, with its own hours and total" {
  tab = open_station()
  tab.click("Day boundary")
  expect tab.texts(css(".worked strong")) == ["5 Jul 2024", "4 Jul 10:00", "5 Jul 09:00", "40.0 mm"]
  expect tab.attribute(css(".hour.counted:nth-child(30) > div"), "style") == "height: 100%;"
  expect tab.attribute(css(".hour:nth-child(6) > div"), "style") == "height: 50%;"
  expect tab.is_visible("The gauges share too few days to tell.")
}

test "each bar is the mean difference for its reading time" {
  // 10 mm falls at 15:00 on every other day, and the observer reads 11 mm the next morning.
  var manual = "", hourly = ""
  for day in 5..=16 {
    manual.add("2024-07-{day},{if day % 2 == 0 { 11 } else { 0 }}\n")
  }

  for day in 1..=20 {
    for hour in 0..24 {
      hourly.add("2024-07-{day} {hour}:00,{if day % 2 == 1 and hour == 15 { 10 } else { 0 }}\n")
    }
  }

  // Eleven days are compared. They're 6 mm out in all, or 116 mm if the shower changes its day.
  tab = open_with(manual, hourly)
  tab.click("Day boundary")
  expect tab.texts(css(".fit strong")) == ["0.54 mm a day"]
  expect tab.attribute(css(".trial.stated > div"), "style") == "height: 5.12%;"
  afternoon = css("figure:first-child .trial:nth-child(16)")
  expect tab.attribute(afternoon, "data-tip") == "15:00: 10.54 mm a day"
}

// These readings put the last midnight 1, 12, 13 and 24 hours from the end of the picture.
test "every time label is whole and clear of the next, wherever midnight falls" {
  set_time_limit(2m)

  tab = open_station()
  tab.click("Day boundary")
  for hour in [0, 11, 12, 23] {
    tab.type("The gauge is read at", "{hour.zero_pad(2)}:00")
    tab.press("enter")
    for width in [340, 660, 980, 1360] {
      tab.resize(width, 800)
      frame = tab.bounding_box(css(".worked .hours"))
      var edge = frame.x
      for place in [24 - hour, 48 - hour, 72 - hour] {
        label = tab.bounding_box(css(".hour:nth-child({place}) span"))
        expect edge <= label.x and label.x + label.width <= frame.x + frame.width
        edge = label.x + label.width
      }
    }
  }
}

test "the allowance decides which days are short, and is undone and saved" {
  logged = hours_of(["10", "60 lost 1", "20 lost 2", "10 lost 7", "5", "5"])
  tab = open_with(readings_of(["10", "60", "20", "10", "5", "5", "5"]), logged)
  tab.click("Day boundary")
  expect tab.value("Allowance for each day") == "0" and tab.count(css("option[value='7']")) == 0
  expect tab.is_visible("3 whole days and 0 short days")
  allow(tab, 1)
  expect tab.is_visible("3 whole days and 1 short day")
  allow(tab, 6)
  expect tab.is_visible("3 whole days and 2 short days")

  for step in ["Episodes", "Undo"] { tab.click(step) }
  expect tab.value("Allowance for each day") == "1"
  for step in ["Episodes", "Redo"] { tab.click(step) }
  expect tab.value("Allowance for each day") == "6"
  tab.reload()
  tab.click("Day boundary")
  expect tab.is_visible("3 whole days and 2 short days")
}
