# Reviews
The second review's bug has since been mended, and the owner has decided cases 1, 2, 4, 6 and 9.
README.md has the rules as they are today.

## 2027-01-06, after `--closest` (473a449)
**No bug found.** All of this was tried on the built program, on a processor with AVX-512:

- 6,000 generated shows, with the whole report (apart from its spacing) and `tallies` compared with a
  separate model in Python. They mixed classes, `--class`, `--closest`, many ties, the largest
  places, shuffled rows, quotes, byte-order marks, CR LF and names that aren't ASCII.
- 115 shows of 511 to 131,072 entries, around the sizes where the way of counting changes, with
  judges who tie nothing, nearly everything or everything. None crashed, and a sample of each one's
  tallies matched a count by sorting.
- Both of `invent`'s largest shows, piped into `report` (11 s and 118 s), 100,000 small classes (1 s),
  and 20 small classes of 1,000 judges (2 s).
- Odd names, places and values of `--closest`; a link, a named pipe, input a few bytes at a time, the
  same file twice, UTF-16, the program's own output as its input, and a full disk.

### For the owner to decide
Each of these could fairly be what you want, but could also hurt a user. The likeliest is first.

1. **In a small show, `--closest N` often names fewer than N pairs, or none.** This is the open
   question in NOTES.md. `report --closest 1 examples/spring-show.csv` names no pair, and doesn't say
   which pairs are level or what N would show them. It isn't rare. In 300 made-up shows of each size,
   whose judges broadly agreed and tied nothing:

   | Judges | Entries | N | Fewer than N named | None named |
   |-|-|-|-|-|
   | 6 | 8 | 1 | 31% | 31% |
   | 6 | 8 | 3 | 52% | 2% |
   | 30 | 10 | 10 | 91% | 0% |

   Should a tie-break fill the committee's sheet? Rule 5 in NOTES.md would have to allow it.

2. **Numbered classes in the second column are taken for a judge.**

       Entry,Class,Ann,Bob,Cy
       Peace,1,1,1,2
       Iceberg,1,2,2,1
       Alba,1,3,3,3
       Hart,2,1,1,1
       Lady,2,2,2,2

   The report has four judges, compares entries across the classes, and names "Class" as furthest
   from the rest. With the first two columns swapped, as README.md asks, it names Cy. Should a judge
   called "Class" be refused, as an entry called "Entry" is?

3. **One pair of entries is enough to make two judges the closest.** Say that Ann and Bob share a
   class of five and agree on 9 of its 10 pairs, while Ann and Cy share only a class of two and agree
   on it. `--closest 1` names Ann and Cy, at 1.000, and Bob is furthest from the rest. Should a score
   need more entries in common?

4. **A slip in a class's name makes another class.**

       Class,Entry,Ann,Bob
       Sweet peas,A,1,2
       Sweet peas,B,2,3
       Sweet  peas,C,3,1

   With the doubled space, Ann and Bob score 1.000 in place of -0.333. Turkish capitals do the same,
   as in `Kır` and `KIR`, since case follows Unicode's default rules. The report lists both classes,
   but `tallies` shows no sign of it. Should a class of one entry get a warning?

5. **A file that's cut short can be accepted.** Under `Entry,Ann,Bob`, the rows `Rose,10,10`,
   `Iris,11,11` and `Lily,12,12` score 1. With the last digit lost, they score -0.333. The only sign is
   a last line with no ending, which a good file can have too. Should that get a warning?

A row of totals is counted as an entry, as you've already decided. It took two opposite rankings of
three entries from -1 to 0.

## 2027-01-07, where the last review didn't look (2c18509)
**One bug, which takes a very unlikely file. No wrong tally was found.** Tried on the built program:

- 252 generated shows, with every tally compared with a count by sorting. They had up to 97 judges
  or 140,000 entries, very large classes, and lopsided rankings. Of those, 122 ran with AVX2 and no
  AVX-512 (under Valgrind), and the rest with `STET_CORES` from 1 to 16. No ARM processor was tried.
- 30,000 small files with odd quotes, spaces, marks and numbers, each with its rows in four orders,
  so that a row met both the SIMD reader and the CSV one. The order never changed the answer.
- Names of up to 20 MB, an early mistake in a 38 MB file, millions of empty rows, and classes whose
  places are large numbers or whose panels are 3 of 1,000 judges.
- Odd file and class names as arguments, `invent`'s extreme values, typing at a terminal, and pipes
  that are closed or don't block.
- README.md's times and memory, apart from those for AVX2 and for 5,000,000 entries.

### Bug: a good file of 2 MB can run out of memory, if many empty rows come before its entries

    python3 -c "print('Entry,Ann,Bob' + '\n' * 1986550 + '\n'.join(f'Rose {i},{i},{i}' for i in range(1, 9)))" > gap.csv
    tmp/main report gap.csv

- **The right answer** is a report of 2 judges and 8 entries, with a score of 1.000, since NOTES.md
  says that empty rows are ignored. `cat gap.csv | tmp/main report -` prints that.
- **The program** prints "The program ran out of memory" and exits with 102, with 23 GB free.
  `tallies` does the same.

It depends on just where the entries begin: 1,986,600 in that command fails too, but 1,986,500 and
1,986,700 work. It also failed with about 1.66 million and 3.95 million empty lines, and with 1,033,554
rows of `,,` under `Entry,A,B`. I didn't see it with fewer than a million.

### For the owner to decide
These are in addition to the five above. The likeliest is first.

6. **A column of totals is taken for a judge,** just as a row of them is taken for an entry. But
   README.md only warns of the row.

       Entry,Ann,Bob,Cy,Total
       Peace,1,2,1,4
       Iceberg,2,1,4,7
       Alba,3,4,2,9
       Lady,4,3,3,10

   The closest pair is "Ann and Total", and every average includes Total. A column of exhibit numbers
   would be taken in the same way. Should README.md warn of it?

7. **A judge can be named as furthest because of whom they sat with.**

       Class,Entry,Ann,Bob,Cy,Di
       Roses,A,1,1,3,
       Roses,B,2,2,1,
       Roses,C,3,3,2,
       Ferns,D,,,3,1
       Ferns,E,,,2,2
       Ferns,F,,,1,3

   Cy disagrees with all three others, and Di was only compared with Cy. The report names Di, at
   -1.000 to Cy's -0.556. Should an average say how many judges it's over?

8. **A judge who only picks a winner can be named as furthest, without reversing any pair.** Ann gives
   six entries `1,2,3,4,5,6`, Bob `1,3,2,4,6,5`, Cy `1,2,4,3,6,5` and Di `1,2,2,2,2,2`. All four have
   the same winner, and the report names Di, at 0.577 to the others' 0.681. That's how tau-b treats
   ties. Should the report say when a low average comes from ties alone?

9. **An invisible character gets a repeated name accepted.** `Rose` and `Rose` with a zero-width space
   (U+200B) after it are two entries, so a row that was pasted twice in that way counts twice. With
   judges, the closest pair reads "Ann and Ann". Should such characters be ignored in names?

10. **One judge who ranks everything, among judges who give five grades, is slower than README.md
    suggests.** With 30 judges who broadly agree on 250,000 entries, the report took 84 s, against 6 s
    for an invented show. That's 14 times as long, where README.md says five to ten for tens of
    thousands of places. With 1,000 judges who don't agree on 10,000 entries it took 109 s, against
    29 s. At 30 by 2,000 it's still instant.
