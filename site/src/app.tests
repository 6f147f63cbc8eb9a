import test_tabs { css, open_tab }

with test_tabs

test "the first visit shows the example season" {
  tab = open_tab("/")
  expect tab.texts(css(".season h2")) == ["1 Jun – 30 Sep 2024"]
  expect tab.count(css(".day")) == 122
  expect tab.count(css(".upper.gap")) == 6 and tab.count(css(".lower.gap")) == 2
}
