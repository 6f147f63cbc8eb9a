# Reviews

Bugs 1, 2, 4, 5 and 6 are fixed, and so is the move in question 2. Bugs 3, 7 and 8 are open, though
the reading that 8 leaves behind is now raised. For the other questions, the owner has said that
today's behavior stands.

## 9 January 2027, at a1b510b

Figures are for 1 July 2024 onward, read at 09:00. A logger day's rain is in the hour ending 15:00
on the date before, and its other hours are 0. Every result here was seen on the page, in Chromium.

### Bugs, worst first

**1. A clog hides "Gauges disagree", even after "It's not a clog".**

- *Input:* hand 50, 50, 0, 50, 50 and logger 5, 5, 8, 5, 5. Settle the clog with "It's not a clog"
  or "Don't use the gauge".
- *Right:* 3 July is raised. README.md's table raises 0.0 against 5 mm or more, and a clogged funnel
  can't explain 8 mm on a dry day. It is raised if the logger's 5s are 15s.
- *Seen:* the clog is the only episode. The page then says "The daily record is ready", and exports
  3 July as the observer's 0.0, beside an `automatic_mm` of 8.0, with no `UNSETTLED`.
- *Input:* the ticket's own slip. Hand is 20 for 13 days, but 131 on 9 July. The logger is 20, but
  14, 14, 12.8, 14, 14 on 7–11 July. Settle the clog that's found with "It's not a clog".
- *Right:* 9 July is raised, since the gauges differ by over 10 mm and 40%, and the page says that
  the logger's figures "can be used as they are".
- *Seen:* nothing is raised, the record is called ready, and 131.0 goes out as settled. Likewise with
  hand 10, 131, 5 and logger 10, 12.8, 5: mark 1–3 July as a clog and say that it's not one, and the
  open disagreement on 2 July vanishes.
- *The reverse happens too:* do that to 1–4 July of hand 20, 20, 30, 20 and logger 12, 12, 30, 12,
  and "Gauges disagree" is raised on 3 July, when both gauges have 30.0.

**2. Ordinary punctuation in a remark costs a day its hand-read rain.**

- *Input:* any of these lines in the hand-read record, between good ones.

      2024-07-02,12.5,hail 1/2" across
      2024-07-03 8.0 heavy, with thunder
      2024-07-04, 5.0, "rain, hail"
      2024-07-07 6.0 rain; windy

- *Right:* 12.5, 8.0, 5.0 and 6.0. README.md says that hand-read rain stands beside any remark but
  one for no reading or a second depth, and that where spaces separate the cells, the words after
  the depth are one remark.
- *Seen:* each day is missing, and exports `NA` and "No reading". Each line is listed, but for a
  reason that's false: "doesn't begin with a date such as 2024-07-03". The remark isn't offered to
  be called harmless.

**3. A correction of an entry that was refused says that the observer had no reading, and doesn't
lapse when that entry changes.**

- *Input:* hand 10, 2131, 1.31, 5 and logger 10, 210, 12.8, 5, which are two more slipped points.
  Correct 2 July to 213.1 and 3 July to 13.1. Then load hand 10, 2431, NA, 5.
- *Right:* the explanations give 2131 and 1.31, since the ticket and README.md say that they give
  the observer's entry. Both corrections lapse on loading, since both entries have changed.
- *Seen:* both rows export "Typed as a correction, where the observer had no reading", so nothing in
  the file shows that an entry was overruled. After loading, both stand, and the record is ready.

### For the owner to decide

These look deliberate, or README.md names them, but each could hurt a user.

1. **Should corrections follow you to another station?** Load station A with hand 10, NA, 0, 5, and
   correct 2 July to 11.5 and 3 July to 3. Load station B with hand 40, NA, 0, 70 and logger 40, 90,
   0, 70. B is called ready, with A's 11.5 and 3.0 and A's reasons. Blanks and zeros often match.
2. **Should a move be allowed to count a corrected storm twice?** Hand 10, 0, 45, 5 and logger 10,
   40, 0, 5. Correct the 45 to 40.5, and take the suggested swap. The days are 10, 45, 40.5 and 5,
   for 100.5 mm against the logger's 55. The preview shows both figures, and gives no warning.
3. **Should a reading after a gap of over 10 days be questioned when the logger has no total for its
   day?** Hand 10, twelve blanks, 150, 5. The logger has 10 a day, 5 on the last, and loses an hour
   on the day of the 150. Only "No reading" is raised, and the suggested fill gives 285 mm, called
   ready. If the 150 held the gap's rain, 120 mm is counted twice.
4. **Should a mistyped reading be spreadable once it's corrected?** With hand 10, NA, NA, 990, 5,
   correcting 990 to 99 closes both spreads. A spread's day can't be corrected either, though the
   ticket offers "Correct" on any day.
5. **Should a day's earlier correction come back with its entry?** Correct 131 to 13.1, load 130 and
   correct it to 13, then load 131 again. The day is 131.0 and `UNSETTLED`, and only the 13 is listed.
6. **Is a funnel that's blocked only while the observer is away worth a warning?** Hand 20, NA, NA,
   0, 20 and logger 20, 0, 0, 0, 20 suggests a fill that exports both blanks as 0.0.
7. **Should a pasted `1,200` be refused, as a typed one is?** After a tab, it's read as 1.2 mm, and
   the line isn't listed.

### Tried, with nothing found

- 500 random steps on 20 small stations: settling, reopening, correcting, taking back, undoing,
  reloading, and changing the boundary and the allowance. Each export was checked by a separate
  program, for both gauges' columns, origins, dry days and the sums of spreads.
- A double click on Settle, a spread settled in one tab while another corrects its day, reasons of
  non-ASCII spaces, Ctrl+Z and J in the dialog, a cleared reading time, and a logger reset to 1970.
- Thirty years of hours. Opening the file took 9 s, and settling, correcting and exporting each took
  under a second. Once that file is open, each letter typed in "Station" takes about 1.5 s.

## 9 January 2027, second review, at f416deb

The code is the same, so the bugs above stand. This review looked at the searches, the advice on the
boundary, and records that are loaded again as they grow. Figures are laid out as above, and every
result was seen on the released page, in Chromium.

### Bugs, worst first

**4. A swap hides whatever is wrong with the days between its two dates.**

- *Input:* hand 10, 0, 131, NA, 40, 5 and logger 10, 40, 12.8, 20, 0, 5. Take the suggested swap.
- *Right:* "Gauges disagree" on 3 July and "No reading" on 4 July, by README.md's table. The swap
  touches neither day, and both are raised if the 0 and the 40 are written on their right dates.
- *Seen:* the swap is the only episode, and then the record is called ready. 131.0 goes out as
  settled by "Swap the two dates". 4 July can't be filled, since marking it is refused with "Some of
  these days are already settled".
- *Input:* hand 40, 10, 131, 10, NA, 10, 0, 10, 10, 0 and logger 0, 10, 12.8, 10, 20, 10, 25, 10,
  10, 40. Mark 1–10 July as a wrong date, and swap.
- *Seen:* the open episodes on 3, 5 and 7 July vanish. 7 July goes out as a settled dry day, beside
  the logger's 25.0.

**5. Loading the next readings after filling a gap counts its rain twice, with no warning.**

- *Input:* hand 10 and logger 10, 18, 20, as when the observer is still away. Take the suggested
  fill. Then load the longer records, hand 10, NA, NA, 100, 5 and logger 10, 18, 20, 62, 5.
- *Right:* "Several days as one" on 2–4 July, since the 100 follows blanks and is exactly the gauge's
  sum. Loaded afresh, these records raise it, and the total is 115.0 mm.
- *Seen:* nothing is raised or lapses, and the record is called ready. The days are 10, 18, 20, 100
  and 5, for 153.0 mm. README.md says that a fill can count a storm twice, but this reading didn't
  exist when the fill was chosen, and the page never asks about it.

**6. A clog is no longer found once it lasts for half of the wet days.**

- *Input:* hand is 20 for 13 days, then NA, 0, 20. The logger is 20 for 6 days, 14 for 7 days, then
  35, 0, 20. Take each suggestion.
- *Right:* a clog. The gauge drops from 100% to a steady 70% and recovers, which is what SPEC.md asks
  the page to find. With one 14 fewer (20 for 7 days, 14 for 6) it's found, and 14 July is 50.0.
- *Seen:* only "No reading" is raised. 14 July is filled with 35.0, as `automatic`, and the record is
  called ready. Thirty wet days at 70% between twelve sound ones are missed too.
- *Likewise:* with hand 20 for 16 days, and logger 20 for 6 and 10 for 10, the clog is found. But the
  page says "When it's well, it catches about 85%", though it caught 100% on every sound day.

**7. One lost hour makes the page advise a wrong boundary, which then hides a mistyped reading.**

- *Input:* hand is 20 for 14 days, but 131 on 6 July. The logger is 20, but 12.8 on 6 July, and has
  no line for 2024-07-06 10:00.
- *Right:* no advice. Every day that has a total at both 09:00 and 10:00 has the same one, so 10:00
  fits no better. There's no advice if that dry hour has its line.
- *Seen:* every screen says "The gauges agree better if the reading is taken at 10:00", and the chart
  gives 0.00 mm a day against 9.85. After "Use that boundary", 6 July has no total and its episode is
  gone. The page says "Nothing needs settling", and 131.0 goes out with no `UNSETTLED`.
- Ten made-up seasons of 122 days, with rain at all hours, each had one slipped point and the next
  hour lost. All ten got this advice and lost the true episode. Seven gained false ones.

**8. A month of readings entered a day late is moved but for its last, which is then counted twice.**

- *Input:* the logger is 10, 30, 0 nine times, then 10, 30, 20, 9, 0, 0. Hand is 0, then the logger's
  first 31 figures, then 0. Take the suggested move.
- *Right:* a move over 1 July – 1 August, for 429.0 mm. README.md says that a run of up to 31 is
  found. A run of 30 is.
- *Seen:* the move ends on 31 July, which takes the logger's 9.0. The observer's 9.0 stays on
  1 August, against the logger's 0.0. The total is 438.0 mm, and the record is called ready.

### For the owner to decide

8. **Should "Gauges disagree" go by the figures as they're shown?** README.md's table says that it
   does, but it allows for the usual catch. After six days of 20 against 17, a day of 100 against 52
   isn't raised. After six of 20 against 21, nor is 0.0 against 5.0.
9. **Should a trace keep its flag?** `2024-07-02,0.0,T` is exported as plain dry, and isn't listed. A
   date that's given as both `0` and `T` takes whichever comes first. Spreading hand NA, T, 50 by
   logger 20, 0, 30 also turns the trace into a plain 0.0.
10. **Should a clog take in the reading that ends its last gap?** Hand 20, 20, 20, 20, NA, 40, 20 and
    logger 6, 6, 6, 6, 6, 6, 20 has a clog that ends on 5 July. Scale it and spread the 40, and two
    days on which the logger caught the same get 30.8 and 9.2.
11. **Should the date that a swap leaves blank be offered the gauge's figure?** Hand 10, NA, 7, 40, 5
    and logger 10, 40, 7, 0, 5 leaves 4 July missing, though the logger has all of its hours. A move
    would fill it. Its explanation is "No reading", beside a `hand_read_mm` of 40.0.

### Tried, with nothing found

- 120 made-up seasons with a known answer, most with one shifted run of under 31 days, one lump or
  one clog. After taking the suggestions, each shifted run and each lump after blanks matched the
  truth. Two small lumps after zeros, and one clog, were under the thresholds.
- A hand-read record of 100 years beside three of hours, with 5,183 episodes. Opening both files took
  2 s, and each later step under one.
- Bare and mixed carriage returns, two stations in one paste, the records in each other's boxes, and
  downloading a file with a byte-order mark after "Reuse the loaded one".
- A reload straight after loading, full storage, years 2 and 275760 in "Mark an episode", Ctrl+Z and
  J in the note and the paste box, and the daily record at a phone's width.
