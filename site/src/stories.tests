import ./rules/helpers { days_of, losing }

expect facts(:mismatch, days_of([1310], [126]), 100)
  == "On 1 Jan the observer wrote 131.0 mm, and the automatic gauge caught 12.6 mm."

expect facts(:wrong_date, days_of([none, none], [5, none]), 100)
  == "Over these 2 days the observer wrote nothing, and the automatic gauge missed some hours."

expect facts(:lumped, days_of([none, 900], [500, 380]), 100)
  == "The observer wrote 90.0 mm on 2 Jan. The automatic gauge caught 38.0 mm that day, and 88.0 mm over all 2 days."

expect facts(:lumped, days_of([none, 900], [none, 380]), 100).contains("can't confirm")

expect facts(:clog, days_of([200, 10, 400], [100, 10, 240]), 97)
  == "On 2 wet days here, the automatic gauge typically caught 55% of what the observer measured. When it's well, it catches about 97%."

expect facts(:skipped, days_of([none, none, none], [0, none, 4]), 100)
  == "The observer has no reading for 3 days. The automatic gauge has all 24 hours for 2 of them."

expect facts(:mismatch, losing(days_of([0], [100]), [(0, 1)]), 100)
  == "On 1 Jan the observer wrote 0.0 mm, and the automatic gauge caught ≥ 10.0 mm."

expect facts(:lumped, losing(days_of([none, 900], [500, 380]), [(0, 2)]), 100)
  == "The observer wrote 90.0 mm on 2 Jan. The automatic gauge caught 38.0 mm that day, and ≥ 88.0 mm over all 2 days."

expect facts(:lumped, losing(days_of([none, 900], [500, 380]), [(1, 2)]), 100).contains("≥ 38.0 mm")

expect facts(:lumped, losing(days_of([none, 900], [500, 380]), [(0, 3)]), 100)
  .contains("can't confirm")

test "each day's lost hours are told, whether or not it's short" {
  whole = days_of([0, 0, 0, 0, 0, 0, 0], [0, 0, 0, 0, 0, none, none])
  expect lost_hours(whole[..5]) == ""
  expect lost_hours(losing(whole, [(0, 1), (1, 1), (3, 2), (4, 23)]))
    == "1–2 Jan 1970 lost 1 hour each. 4 Jan 1970 lost 2 hours. 5 Jan 1970 lost 23 hours. The logger has no hours for 6–7 Jan 1970."
}

expect facts(:clog, losing(days_of([200, 200], [100, 20]), [(1, 1)]), 97)
  .starts_with("On 1 wet day here, the automatic gauge typically caught 50%")

expect facts(:clog, losing(days_of([200], [100]), [(0, 1)]), 97).contains("catch isn't known")
