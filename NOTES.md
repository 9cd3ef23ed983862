# Notes

## Open questions about the spec
- Should a repeated header be refused if a byte-order mark comes before it? Joining two of Excel's
  "CSV UTF-8" files with `cat` leaves that unseen mark before the second `Entry`. As entries' names
  are compared, it's then a different name, so if the judges go by numbers, it counts as an entry.

## Rules that must always hold
1. The tallies are exactly those that I'd get by going through the pairs of entries one by one.
2. A tie never counts as a reversal.
3. Two judges' agreement is the same whichever of them comes first.
4. Without ties, identical rankings score 1 and opposite rankings score -1. No score is beyond those.
5. No pair that's left out of the closest pairs agrees as well as one that's named.
6. Nobody is singled out as furthest from the rest while another judge is as far, or further.
7. A scorecard with a mistake in it is refused, and I'm told where. Nothing is guessed.
8. When scorecards are accepted, each line below the header, other than an empty row, is exactly one
   entry, and none is called "Entry". That's so however long the file is, and wherever the line is
   in it.
9. Whatever `invent` prints, `report` accepts.

## Other rules that a user would notice
- Two judges, or two entries, can't have names that differ only in case or in the spaces around them.
- Spaces around a cell, empty rows and a byte-order mark at the start of the file are ignored.
  `Entry` can be in any case.
- Only commas separate cells. A blank place is refused, and so is one such as 2.5.
- Even a large show is counted by SIMD comparisons, and not by sorting.
- A line ends with LF or CR LF. A CR alone doesn't end one, and is refused unless it's inside quotes.
- Only the first mistake is reported, and then no results are printed. Text that isn't UTF-8 is
  reported ahead of any other mistake, wherever it is.
- A control character in a name is shown as U+FFFD.
- Averages within two billionths of each other are level, and so is a run of such averages, since
  cutting scores to nine places can part equal averages by that much. They're all taken to be the
  lowest of them. Two that only look equal at three places aren't level.
- Judges and pairs with equal scores are listed in the order of the scorecards' columns.
- The table has eight judges' columns to a panel, and further panels go below.
- In `tallies`, "First tied" and "Second tied" leave out the pairs that both tied, so a row's five
  counts add up to all the pairs. A missing score is an empty cell, and a name that a spreadsheet
  would run as a formula gets a `'` before it.
- An invented show has one contrary judge, and the same seed always gives the same show.
