import test_tabs { css, open_tab }

with test_tabs

test "the first visit shows the example season" {
  tab = open_tab("/")
  expect tab.texts(css(".season h2")) == ["1 Jun – 30 Sep 2024"]
  expect tab.count(css(".day")) == 122
  expect tab.count(css(".upper.gap")) == 6 and tab.count(css(".lower.gap")) == 2
}

test "an episode is chosen from the list or from its pin, and shows its figures" {
  tab = open_tab("/")
  expect tab.count(css(".queue li")) == 8
  expect tab.texts(css(".episode h2")) == ["Wrong date · 15–16 Jun 2024"]
  tab.click("Several days as one, 4–7 Jul 2024")
  expect tab.texts(css(".strip thead th")) == ["4 Jul", "5 Jul", "6 Jul", "7 Jul"]
  expect tab.texts(css(".strip .written td"))[..3] == ["missing", "missing", "missing"]
  tab.click("Episode 7")
  expect tab.texts(css(".episode h2")) == ["Gauges disagree · 3 Sep 2024"]
  expect tab.texts(css(".strip .written td")) == ["131.0"]
}
