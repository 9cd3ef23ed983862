# Notes

## Open questions about the spec
None.

## Rules that must always hold
1. Two judges' tallies are exactly those that I'd get by going one by one through the pairs of
   entries that share a class which both judged. Entries in different classes are never compared.
   In a file without classes, every pair counts.
2. A tie never counts as a reversal.
3. Two judges' agreement is the same whichever of them comes first.
4. Without ties, identical rankings score 1 and opposite rankings score -1. No score is beyond those.
5. No pair that's left out of the closest pairs agrees as well as one that's named.
6. Nobody is singled out as furthest from the rest while another judge is as far, or further.
7. A scorecard with a mistake in it is refused, and I'm told where. Nothing is guessed.
8. When scorecards are accepted, each line below the header, other than an empty row, is exactly one
   entry, and none is called "Entry". That's so however long the file is, and wherever the line is
   in it.
9. Whatever `invent` prints, `report` accepts.
10. Reordering the entries' rows never changes a tally, or whether the scorecards are accepted.
11. With `--closest N`, the report never names more than N closest pairs.
12. `--closest` changes nothing in the report outside "Closest pairs".
13. Names that differ only in the ways that README.md lists under "Names" are always the same name,
    wherever they are in the file.
14. Empty rows never change an answer, apart from line numbers, by file or by pipe.
15. The `--closest` that the report suggests names exactly the pairs already named and those said to
    be left out.

## Other rules that a user would notice
- Spaces around a cell, empty rows and one byte-order mark at the start of any line are ignored. A
  mark anywhere else is part of its cell. `Class` and `Entry` can be in any case.
- Otherwise, invisible characters are only dropped to compare names. One in a place, or in the
  `Class` or `Entry` that begins the first row, is a mistake, and a row that has one isn't empty.
- Only commas separate cells. A place such as 2.5 is refused. So is a blank one, unless the judge
  isn't on the class's panel.
- The judges' names are counted, and then checked from left to right for one that's missing, called
  "Class" or repeated. A judge may be called "Entry".
- A row is checked for its class, then its name, then how many places it has, and then each judge's
  cell from left to right. A class may be called "Class" or "Entry".
- With `--class`, a mistake anywhere in the file is reported ahead of a missing or small class.
  Those two messages give NAME as it was typed.
- In a file with classes, each judge who has no score with any other is said to be left out,
  whatever the reason.
- In the report, counts of entries and classes have commas, as in 2,000, and counts of judges don't.
- Even a large show is counted by SIMD comparisons, and not by sorting.
- A line ends with LF or CR LF. A CR alone doesn't end one, and is refused unless it's inside quotes.
- Only the first mistake is reported, and then no results are printed. Text that isn't UTF-8 is
  reported ahead of any other mistake, wherever it is.
- A control character in a name is shown as U+FFFD. Two judges are refused as repeated if that
  makes their names the same.
- Averages within two billionths of each other are level, and so is a run of such averages, since
  cutting scores to nine places can part equal averages by that much. They're all taken to be the
  lowest of them. Two that only look equal at three places aren't level.
- Judges and pairs with equal scores are listed in the order of the scorecards' columns.
- Two pairs are level if their scores are equal to nine places. Looking equal at three isn't enough.
- `--closest` is refused as out of range if N doesn't fit in 64 bits, as the other options are.
- The table has eight judges' columns to a panel, and further panels go below.
- In `tallies`, "First tied" and "Second tied" leave out the pairs that both tied, so a row's five
  counts add up to all the pairs. A missing score is an empty cell, and a name that a spreadsheet
  would run as a formula gets a `'` before it.
- An invented show has one contrary judge, and the same seed always gives the same show.
