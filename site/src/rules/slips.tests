fn slips_in(written: [Int?], expected: [Int?], taken: [Episode] = []) -> List<Text> {
  pairs =
    List.filled_by(written.size, i => Pair { date: i, written: written[i], expected: expected[i] })
  find(pairs, taken).map(found => {
    "{found.suggestion?.name else "?"} {found.episode.first}-{found.episode.last}"
  })
}

test "gauges that merely differ a little have no slips" {
  expect slips_in([0, 120, 480, 15, 0], [8, 104, 530, 0, 0]) == []
  expect slips_in([], []) == []
}

test "a reading under a nearby date is a swap" {
  expect slips_in([50, 0, 420, 0], [50, 410, 2, 0]) == ["swap 1-2"]
  expect slips_in([420, 0, 0, 30], [0, 0, 410, 30]) == ["swap 0-2"]
  expect slips_in([150, 600], [580, 160]) == ["swap 0-1"]
}

test "a reading under a nearby date is a swap when its own date is blank, too" {
  expect slips_in([100, 420, none, 100], [100, 0, 410, 100]) == ["swap 1-2"]
  expect slips_in([none, 0, 420], [410, 0, 0]) == ["swap 0-2"]
}

test "a run that's a day out is one episode" {
  expect slips_in([0, 0, 200, 600, 90, 0], [0, 210, 570, 100, 0, 0]) == ["move_earlier 1-4"]
  expect slips_in([0, 200, 600, 90, 0, 0], [0, 0, 210, 570, 100, 0]) == ["move_later 1-4"]
  expect slips_in([none, 200, 600, 90], [210, 570, 100, 300]) == ["move_earlier 0-3"]
}

test "several days as one are found after blanks, and after false zeros" {
  expect slips_in([40, none, none, 900], [40, 0, 500, 380]) == ["spread 1-3"]
  expect slips_in([0, 0, 0, 900], [0, 200, 300, 380]) == ["spread 1-3"]
  expect slips_in([none, 420], [410, 0]) == ["spread 0-1"]
}

test "a reading that matches its own day isn't blamed for the gap before it" {
  expect slips_in([none, none, 380], [200, 300, 370]) == []
  expect slips_in([none, 200, 220], [200, 210, 220]) == []
}

test "nothing is concluded from days that the logger missed" {
  expect slips_in([none, none, 900], [none, 500, 380]) == []
  expect slips_in([0, 420], [none, 0]) == []
}

test "days that are taken are left alone" {
  taken = [Episode { kind: :mismatch, first: 1, last: 1 }]
  expect slips_in([0, 420, 0, 0, 0, 0, 300], [410, 0, 0, 0, 0, 290, 0], taken: taken)
    == ["swap 5-6"]
}
