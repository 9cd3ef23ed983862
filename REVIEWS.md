# Reviews

## 2027-01-06, after `--closest` (473a449)
**No bug found.** All of this was tried on the built program, on a processor with AVX-512:

- 6,000 generated shows, with the whole report (apart from its spacing) and `tallies` compared with a
  separate model in Python. They mixed classes, `--class`, `--closest`, many ties, the largest
  places, shuffled rows, quotes, byte-order marks, CR LF and names that aren't ASCII.
- 115 shows of 511 to 131,072 entries, around the sizes where the way of counting changes, with
  judges who tie nothing, nearly everything or everything. None crashed, and a sample of each one's
  tallies matched a count by sorting.
- Both of `invent`'s largest shows, piped into `report` (11 s and 118 s), 100,000 small classes (1 s),
  and 20 small classes of 1,000 judges (2 s).
- Odd names, places and values of `--closest`; a link, a named pipe, input a few bytes at a time, the
  same file twice, UTF-16, the program's own output as its input, and a full disk.

### For the owner to decide
Each of these could fairly be what you want, but could also hurt a user. The likeliest is first.

1. **In a small show, `--closest N` often names fewer than N pairs, or none.** This is the open
   question in NOTES.md. `report --closest 1 examples/spring-show.csv` names no pair, and doesn't say
   which pairs are level or what N would show them. It isn't rare. In 300 made-up shows of each size,
   whose judges broadly agreed and tied nothing:

   | Judges | Entries | N | Fewer than N named | None named |
   |-|-|-|-|-|
   | 6 | 8 | 1 | 31% | 31% |
   | 6 | 8 | 3 | 52% | 2% |
   | 30 | 10 | 10 | 91% | 0% |

   Should a tie-break fill the committee's sheet? Rule 5 in NOTES.md would have to allow it.

2. **Numbered classes in the second column are taken for a judge.**

       Entry,Class,Ann,Bob,Cy
       Peace,1,1,1,2
       Iceberg,1,2,2,1
       Alba,1,3,3,3
       Hart,2,1,1,1
       Lady,2,2,2,2

   The report has four judges, compares entries across the classes, and names "Class" as furthest
   from the rest. With the first two columns swapped, as README.md asks, it names Cy. Should a judge
   called "Class" be refused, as an entry called "Entry" is?

3. **One pair of entries is enough to make two judges the closest.** Say that Ann and Bob share a
   class of five and agree on 9 of its 10 pairs, while Ann and Cy share only a class of two and agree
   on it. `--closest 1` names Ann and Cy, at 1.000, and Bob is furthest from the rest. Should a score
   need more entries in common?

4. **A slip in a class's name makes another class.**

       Class,Entry,Ann,Bob
       Sweet peas,A,1,2
       Sweet peas,B,2,3
       Sweet  peas,C,3,1

   With the doubled space, Ann and Bob score 1.000 in place of -0.333. Turkish capitals do the same,
   as in `Kır` and `KIR`, since case follows Unicode's default rules. The report lists both classes,
   but `tallies` shows no sign of it. Should a class of one entry get a warning?

5. **A file that's cut short can be accepted.** Under `Entry,Ann,Bob`, the rows `Rose,10,10`,
   `Iris,11,11` and `Lily,12,12` score 1. With the last digit lost, they score -0.333. The only sign is
   a last line with no ending, which a good file can have too. Should that get a warning?

A row of totals is counted as an entry, as you've already decided. It took two opposite rankings of
three entries from -1 to 0.
