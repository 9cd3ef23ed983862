# Notes

## Open questions about the spec
None.

## Rules that must always hold
1. Two judges' tallies are exactly those that I'd get by going one by one through the pairs of
   entries that share a class which both judged, and a tie never counts as a reversal. Entries in
   different classes are never compared. In a file without classes, every pair counts.
2. Two judges' agreement is the same whichever of them comes first.
3. Without ties, identical rankings score 1 and opposite rankings score -1. No score is beyond those.
4. No pair that's left out of the closest pairs agrees as well as one that's named.
5. `--closest N` never names more than N pairs, and changes nothing in the report outside "Closest
   pairs". The N that the report suggests names exactly the pairs already named and those said to be
   left out.
6. Nobody is singled out as furthest from the rest while another judge is as far, or further.
7. A scorecard with a mistake in it is refused, and I'm told where. Nothing is guessed.
8. When scorecards are accepted, each line below the header, other than an empty row, is exactly one
   entry, and none is called "Entry". That's so however long the file is, and wherever the line is
   in it.
9. Reordering the entries' rows never changes a tally, or whether the scorecards are accepted. Empty
   rows never change an answer, apart from line numbers, by file or by pipe.
10. Names that differ only in the ways that README.md lists under "Names" are always the same name,
    wherever they are in the file.
11. Whatever `invent` prints, `report` accepts.

## Other rules that a user would notice
Reading the scorecards:
- A line ends with LF or CR LF. A CR alone doesn't end one, and is refused unless it's inside quotes.
- Only commas separate cells, and spaces around a cell are ignored.
- The first row's `Class` and `Entry` can be in any case. A judge may be called "Entry", and a class
  may be called "Class" or "Entry".
- An invisible character in a place, or in the first row's `Class` or `Entry`, is a mistake. A row
  that has one isn't empty.
- A control character in a name is shown as U+FFFD. Two judges are refused as repeated if that
  makes their names the same.

Which mistake is reported:
- Only the first mistake is reported, and then no results are printed. Text that isn't UTF-8 is
  reported ahead of any other mistake, wherever it is.
- The judges' names are counted, and then checked from left to right for one that's missing, called
  "Class" or repeated.
- A row is checked for its class, then its name, then how many places it has, and then each judge's
  cell from left to right.
- With `--class`, a mistake anywhere in the file is reported ahead of a missing or small class.
  Those two messages give NAME as it was typed.
- An option's number is refused as out of range if it doesn't fit in 64 bits.

What's printed:
- In the report, counts of entries and classes have commas, as in 2,000, and counts of judges don't.
- The table has eight judges' columns to a panel, and further panels go below.
- Two pairs are level if their scores are equal to nine places. Neither pairs nor averages are level
  just because they look equal at three.
- Level pairs, and judges who are equally far from the rest, are listed in the order of the
  scorecards' columns.
- In `tallies`, "First tied" and "Second tied" leave out the pairs that both tied, so a row's five
  counts add up to all the pairs. A missing score is an empty cell, and a name that a spreadsheet
  would run as a formula gets a `'` before it.
- An invented show has one contrary judge, and the same seed always gives the same show.
