# Reviews

## 9 January 2027, at a1b510b

Figures are for 1 July 2024 onward, read at 09:00. A logger day's rain is in the hour ending 15:00
on the date before, and its other hours are 0. Every result here was seen on the page, in Chromium.

### Bugs, worst first

**1. A clog hides "Gauges disagree", even after "It's not a clog".**

- *Input:* hand 50, 50, 0, 50, 50 and logger 5, 5, 8, 5, 5. Settle the clog with "It's not a clog"
  or "Don't use the gauge".
- *Right:* 3 July is raised. README.md's table raises 0.0 against 5 mm or more, and a clogged funnel
  can't explain 8 mm on a dry day. It is raised if the logger's 5s are 15s.
- *Seen:* the clog is the only episode. The page then says "The daily record is ready", and exports
  3 July as the observer's 0.0, beside an `automatic_mm` of 8.0, with no `UNSETTLED`.
- *Input:* the ticket's own slip. Hand is 20 for 13 days, but 131 on 9 July. The logger is 20, but
  14, 14, 12.8, 14, 14 on 7–11 July. Settle the clog that's found with "It's not a clog".
- *Right:* 9 July is raised, since the gauges differ by over 10 mm and 40%, and the page says that
  the logger's figures "can be used as they are".
- *Seen:* nothing is raised, the record is called ready, and 131.0 goes out as settled. Likewise with
  hand 10, 131, 5 and logger 10, 12.8, 5: mark 1–3 July as a clog and say that it's not one, and the
  open disagreement on 2 July vanishes.
- *The reverse happens too:* do that to 1–4 July of hand 20, 20, 30, 20 and logger 12, 12, 30, 12,
  and "Gauges disagree" is raised on 3 July, when both gauges have 30.0.

**2. Ordinary punctuation in a remark costs a day its hand-read rain.**

- *Input:* any of these lines in the hand-read record, between good ones.

      2024-07-02,12.5,hail 1/2" across
      2024-07-03 8.0 heavy, with thunder
      2024-07-04, 5.0, "rain, hail"
      2024-07-07 6.0 rain; windy

- *Right:* 12.5, 8.0, 5.0 and 6.0. README.md says that hand-read rain stands beside any remark but
  one for no reading or a second depth, and that where spaces separate the cells, the words after
  the depth are one remark.
- *Seen:* each day is missing, and exports `NA` and "No reading". Each line is listed, but for a
  reason that's false: "doesn't begin with a date such as 2024-07-03". The remark isn't offered to
  be called harmless.

**3. A correction of an entry that was refused says that the observer had no reading, and doesn't
lapse when that entry changes.**

- *Input:* hand 10, 2131, 1.31, 5 and logger 10, 210, 12.8, 5, which are two more slipped points.
  Correct 2 July to 213.1 and 3 July to 13.1. Then load hand 10, 2431, NA, 5.
- *Right:* the explanations give 2131 and 1.31, since the ticket and README.md say that they give
  the observer's entry. Both corrections lapse on loading, since both entries have changed.
- *Seen:* both rows export "Typed as a correction, where the observer had no reading", so nothing in
  the file shows that an entry was overruled. After loading, both stand, and the record is ready.

### For the owner to decide

These look deliberate, or README.md names them, but each could hurt a user.

1. **Should corrections follow you to another station?** Load station A with hand 10, NA, 0, 5, and
   correct 2 July to 11.5 and 3 July to 3. Load station B with hand 40, NA, 0, 70 and logger 40, 90,
   0, 70. B is called ready, with A's 11.5 and 3.0 and A's reasons. Blanks and zeros often match.
2. **Should a move be allowed to count a corrected storm twice?** Hand 10, 0, 45, 5 and logger 10,
   40, 0, 5. Correct the 45 to 40.5, and take the suggested swap. The days are 10, 45, 40.5 and 5,
   for 100.5 mm against the logger's 55. The preview shows both figures, and gives no warning.
3. **Should a reading after a gap of over 10 days be questioned when the logger has no total for its
   day?** Hand 10, twelve blanks, 150, 5. The logger has 10 a day, 5 on the last, and loses an hour
   on the day of the 150. Only "No reading" is raised, and the suggested fill gives 285 mm, called
   ready. If the 150 held the gap's rain, 120 mm is counted twice.
4. **Should a mistyped reading be spreadable once it's corrected?** With hand 10, NA, NA, 990, 5,
   correcting 990 to 99 closes both spreads. A spread's day can't be corrected either, though the
   ticket offers "Correct" on any day.
5. **Should a day's earlier correction come back with its entry?** Correct 131 to 13.1, load 130 and
   correct it to 13, then load 131 again. The day is 131.0 and `UNSETTLED`, and only the 13 is listed.
6. **Is a funnel that's blocked only while the observer is away worth a warning?** Hand 20, NA, NA,
   0, 20 and logger 20, 0, 0, 0, 20 suggests a fill that exports both blanks as 0.0.
7. **Should a pasted `1,200` be refused, as a typed one is?** After a tab, it's read as 1.2 mm, and
   the line isn't listed.

### Tried, with nothing found

- 500 random steps on 20 small stations: settling, reopening, correcting, taking back, undoing,
  reloading, and changing the boundary and the allowance. Each export was checked by a separate
  program, for both gauges' columns, origins, dry days and the sums of spreads.
- A double click on Settle, a spread settled in one tab while another corrects its day, reasons of
  non-ASCII spaces, Ctrl+Z and J in the dialog, a cleared reading time, and a logger reset to 1970.
- Thirty years of hours. Opening the file took 9 s, and settling, correcting and exporting each took
  under a second. Once that file is open, each letter typed in "Station" takes about 1.5 s.
