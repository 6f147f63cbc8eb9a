import test_tabs { BrowserTab, css }
import ../helpers {
  correct, hourly_text, manual_text, mark_and_settle, open_allowing_two, open_days, open_station,
  open_with,
}

with test_tabs

fn style_of(tab: BrowserTab, date: Str, part: Str) -> Text? {
  target = css(".day[data-date='2024-07-{date}'] {part}")
  if tab.count(target) == 0 { none } else { tab.attribute(target, "style") }
}

test "the bars are drawn from the right gauge, to the scale on the axis" {
  tab = open_station()
  expect tab.texts(css(".axis span")) == ["100 mm", "50", "0", "50", "100"]
  expect style_of(tab, "05", ".upper .bar") == "height: 100%;"
  expect style_of(tab, "05", ".lower .bar") == "height: 40%;"
  expect style_of(tab, "05", ".outline") is none and style_of(tab, "03", ".upper .bar") is none

  tab.click("Settle")
  expect style_of(tab, "03", ".upper .bar") == "height: 33.3%;"
  expect style_of(tab, "05", ".upper .bar") == "height: 44.4%;"
  expect style_of(tab, "05", ".outline") == "height: 100%;"
  expect tab.attribute(css(".day[data-date='2024-07-03']"), "data-tip")
    == "3 Jul: hand-read missing, automatic 30.0 mm, settled as 33.3 mm"
}

test "a swap's pin doesn't cover that of the episode between its dates" {
  tab = open_days(["0", "131", "40", "5"], ["40", "12.8", "0", "5"])
  expect tab.bounding_box("Episode 1").x < tab.bounding_box("Episode 2").x - 50.0
  tab.click("Episode 2")
  expect tab.texts(css(".episode h2")) == ["Gauges disagree · 2 Jul 2024"]
}

test "a fill's pin is in the middle of its band, unless that day has a reading" {
  (third, left) = each<(Str, Str)>(("NA", "left: 50%;"), ("4", "left: 12.5%;"))
  tab = open_days(["NA", "4", third, "NA"], ["4", "4", "4", "4"])
  mark_and_settle(tab, "No reading", "2024-07-01", "2024-07-04", "Fill from the gauge")
  expect tab.attribute(css(".band .pin"), "style") == left
}

test "a band lies over its episode's days" {
  tab = open_station()
  expect tab.attribute(css(".band.current"), "style") == "left: 20%; width: 30%;"
}

test "a long record slides, and goes to the episode that's chosen" {
  two_years = "{manual_text}\n{manual_text.replace("2024", "2025").replace("date,mm\n", "")}"
  tab = open_with(two_years, hourly_text())
  expect tab.texts(css(".season h2")) == ["1 Jul – 30 Nov 2024"]
  tab.type("Slide through the record", "31")
  expect tab.texts(css(".season h2")) == ["1 Aug – 31 Dec 2024"]
  tab.click("No reading, 9 Jul 2025")
  expect tab.texts(css(".season h2")) == ["8 Feb – 10 Jul 2025"]
  tab.click("No reading, 11 Jul 2024 – 30 Jun 2025")
  expect tab.texts(css(".season h2")) == ["4 Jul – 3 Dec 2024"]
  expect tab.is_visible("These are the first 62 of 355 days.")
}

test "on a phone, the gauges' names are clear of the bars, the bands, the pins and the months" {
  tab = open_station()
  for (width, height) in [(390, 800), (844, 390)] {
    tab.resize(width, height)
    (frame, plot) = (tab.bounding_box(css(".frame")), tab.bounding_box(css(".plot")))
    (pin, month) = (tab.bounding_box(css(".band.current .pin")), tab.bounding_box(css(".month")))
    upper = tab.bounding_box(css(".half-name.upper"))
    lower = tab.bounding_box(css(".half-name.lower"))
    expect frame.y <= upper.y and upper.y + upper.height <= min(pin.y, plot.y)
    expect max(month.y + month.height, plot.y + plot.height) <= lower.y
    expect lower.y + lower.height <= frame.y + frame.height
  }
}

test "a floor is drawn to scale, and neither as a total nor as a gap" {
  tab = open_allowing_two(["10", "5", "0", "8"], ["10", "20 lost 2", "0 lost 1", "8 lost 3"])
  expect style_of(tab, "01", ".lower .bar[data-tone='automatic']") == "height: 50%;"
  expect style_of(tab, "02", ".lower .bar[data-tone='at_least']") == "height: 100%;"
  expect tab.count(css(".lower.short")) == 2 and tab.count(css(".lower.gap")) == 1
  expect tab.texts(css(".season .keyed[data-tone='at_least']")) == ["At least (≥)"]
  expect tab.attribute(css(".day[data-date='2024-07-03']"), "data-tip")
    == "3 Jul: hand-read 0.0 mm, automatic ≥ 0.0 mm"
}

test "a typed figure is drawn to scale, and as neither gauge's" {
  tab = open_station()
  expect tab.texts(css(".half-name")) == ["Hand-read", "Automatic"]
  correct(tab, 8, "50")
  tab.click("Episodes")
  expect tab.texts(css(".half-name")) == ["Daily record", "Automatic"]
  expect style_of(tab, "08", ".upper .bar[data-tone='corrected']") == "height: 50%;"
  expect style_of(tab, "08", ".outline") == "height: 20.5%;"
  expect style_of(tab, "08", ".lower .bar") == "height: 20%;"
  expect tab.texts(css(".season .keyed[data-tone='corrected']")) == ["Corrected"]
  expect tab.attribute(css(".day[data-date='2024-07-08']"), "data-tip")
    == "8 Jul: hand-read 20.5 mm, automatic 20.0 mm, corrected to 50.0 mm"
}
