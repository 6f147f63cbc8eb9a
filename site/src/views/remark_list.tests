import test_tabs { BrowserTab, css }
import ../helpers { days_of, hours_of, open_station, open_with }

with test_tabs

fn listed(tab: BrowserTab, gauge: Str) -> List<Text> {
  tab.click("Records")
  counts = tab.texts(css("[data-gauge={gauge}] .remarks li > .muted"))
  names = tab.texts(css("[data-gauge={gauge}] .remarks code"))
  List.filled_by(names.size, i => "{names[i]}: {counts[i]}")
}

test "each record lists its own costly remarks, commonest first" {
  hand = days_of(["0,away", "0,ERR", "T, err ", "4,hail"])
  tab = open_with(hand, hours_of(["4,hail", "0,OK"]))
  expect listed(tab, "hand_read") == ["ERR: 2 lines", "away: 1 line"]
  expect listed(tab, "automatic") == ["hail: 1 line"]
}

test "past 20 remarks, the list says how many more there are" {
  size = each(20, 23)
  readings = List.filled_by(size, i => "0,note {i}")
  tab = open_with(days_of(readings.map(it => it[..])), hours_of(["0"]))
  expect listed(tab, "hand_read").size == 20
  expect tab.texts(css(".remarks .more")) == if size == 20 { [] } else { ["…and 3 more."] }
}

test "records with no such remark have no list" {
  tab = open_station()
  tab.click("Records")
  expect tab.count(css(".remarks")) == 0
}
