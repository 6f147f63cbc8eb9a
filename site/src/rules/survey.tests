// What holds of the list of episodes as a whole.
import ./helpers { correct }
import ./refusals
import ./survey_helpers { Depth, Place, clean_season, days_from, expect_no_clash, listed, settle }

test "a season with nothing wrong has no episodes" (seed: u16) {
  expect of(clean_season(seed), Ledger()).items == []
}

test "episodes never clash, and every missing reading is in one" (
  depths: List<(Depth, Depth, Bool)>,
) {
  found = of(days_from(depths), Ledger())
  expect_no_clash(found)
  for day in found.days.filter(day => day.written is none) {
    expect found.items.any(item => item.episode.kind is not :clog and item.scope().has(day.date))
  }
}

test "settling one episode leaves the list as it was, but for what it brings to light" (
  depths: List<(Depth, Depth, Bool)>,
  picks: List<u8>,
) {
  paired = days_from(depths)
  var decided = Ledger()
  for pick in picks {
    found = of(paired, decided)
    if found.items.is_empty() { return }
    index = Int(pick) % found.items.size
    episode = found.items[index].episode
    span = found.days_of(episode) else panic("the episode is outside the record")
    choices =
      episode.kind.remedies(span).filter(it => refusals.to_choice(found, episode, it) is none)
    remedy = choices[Int(pick) / 16 % choices.size]
    settle(edit decided, found, index, remedy)

    after = of(paired, decided)
    now = after.items.first_where(item => item.episode == episode) else panic("it's not listed")
    expect now.decision?.remedy == remedy

    // A choice may deal with other days than were raised, as a swap does in place of a move.
    if span.any(day => now.scope().has(day.date) != found.items[index].scope().has(day.date)) {
      continue
    }

    old_and_new = [found.items[index].decision?.remedy, remedy]
    if old_and_new.any(it => it is some(:trust_gauge | :scale_gauge)) {
      // The readings in the clog are judged afresh.
      expect listed(after).filter(it => it.starts_with("clog"))
        == listed(found).filter(it => it.starts_with("clog"))
    } else if old_and_new.has(Remedy.move_earlier) {
      // So is the next reading after the move.
      next = paired[episode.last + 1..].first_where(day => day.written is not none)?.date else -1
      expect listed(after).filter(it => it != "mismatch {next}-{next}")
        == listed(found).filter(it => it != "mismatch {next}-{next}")
    } else {
      expect listed(after) == listed(found)
    }
  }
}

test "corrections change no search, and settle only a gap or a disagreement that they cover" (
  depths: List<(Depth, Depth, Bool)>,
  skipped: List<Place>,
) {
  paired = days_from(depths)
  var decided = Ledger()
  for day in paired.filter(day => skipped.first_items(2).all(date => date != day.date)) {
    correct(edit decided, day, "55")
  }

  (before, after) = (of(paired, Ledger()), of(paired, decided))
  expect after.items.map(item => Item { ..item, is_corrected: false }) == before.items
  expect after.days.map(day => Day { ..day, correction: none }) == before.days
  for item in after.items {
    expect item.is_open()
      == (item.episode.kind is :wrong_date | :lumped | :clog
        or skipped.first_items(2).any(date => item.episode.covers(date)))
  }
}
