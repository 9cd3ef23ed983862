# Flower show judge comparison

This command shows a flower show's organizers which judges rank the entries alike, and who stands
apart. You give it the scorecards as one CSV file. It scores how well each two judges agree, by
Kendall's tau, and then names the closest pairs and the judge who is furthest from the rest.

## Running it
From the top of this project, build the program and ask it for a report on the example show:

    stet build -o tmp/judges
    tmp/judges report examples/spring-show.csv

The second command prints this:

```text
6 judges, 8 entries

Agreement (Kendall's tau-b): 1 is the same order, 0 unrelated, -1 the opposite
                  1       2       3       4       5       6
  1  Alder        .   0.857   0.857   0.567  -0.571     n/a
  2  Birch    0.857       .   0.714   0.416  -0.429     n/a
  3  Chen     0.857   0.714       .   0.416  -0.571     n/a
  4  Dubois   0.567   0.416   0.416       .  -0.416     n/a
  5  Eze     -0.571  -0.429  -0.571  -0.416       .     n/a
  6  Flint      n/a     n/a     n/a     n/a     n/a       .

Flint tied every entry, so has no scores and is left out below.

Average agreement with the others
  Alder    0.427
  Birch    0.390
  Chen     0.354
  Dubois   0.246
  Eze     -0.497

Closest pairs
  Alder and Birch  0.857  2 of 28 pairs of entries reversed
  Alder and Chen   0.857  2 of 28 pairs of entries reversed
  Birch and Chen   0.714  4 of 28 pairs of entries reversed

Furthest from the rest
  Eze, with an average agreement of -0.497
```

There are two other commands. `tallies` prints the counts behind the scores, as CSV, and `invent`
prints the scorecards of a made-up show. In place of a file's name, `-` reads from a pipe.

    tmp/judges tallies examples/spring-show.csv
    tmp/judges invent | tmp/judges report -

An invented show has 30 judges and 2,000 entries, unless you pass `--judges` or `--entries`, and
`--seed` gives a different one. It needs 2 to 1,000 judges and at least two entries, and judges times
entries may be at most 10,000,000.

The exit code is 1 for a mistake in the scorecards, 2 for a wrong command, an unreadable file or a
`--class` that's missing or too small, and 3 if the output couldn't be written. It's 102 if memory
runs out, and 141 if the output's pipe is closed early.

## Scorecards
The scorecards are one CSV file, in UTF-8. The first row is `Entry` and the judges' names. Each other
row is an entry's name and its place from every judge. There have to be 2 to 1,000 judges, and at
least two entries.

```text
Entry,Alder,Birch,Chen
Peace rose,1,2,1
Bearded iris,2,1,1
Parrot tulip,3,3,3
```

A place is a whole number from 1 to 2,147,483,647, and equal places are a tie. Only their order
matters, so 1, 1, 3 means the same as 1, 1, 2. A place can't be left blank, except as "Classes"
describes.

Each row is one line. A cell may be quoted, but it's refused if the quote isn't closed on that line.
Empty rows are ignored. So is one byte-order mark at the start of any line, but a mark anywhere else
is part of its cell.

An entry can't be called `Entry`, however that's typed, since it's probably the first row repeated.
Nor can a judge be called `Class`, since classes go in the first column.

**Take out any other rows and columns first.** A row of totals can't be told from an entry, so it's
counted as one. A column of totals or exhibit numbers can't be told from a judge's, so it's counted
as a judge.

**Make sure that the file is whole.** A file that's cut short in the middle of its last place is
accepted, since a 12 that has lost its last digit looks like a 1.

## Names
No two judges may have the same name, and nor may two entries in one class. Wherever names are
compared, whether of judges, entries or classes, or for `--class`:
- Six invisible characters are dropped first: U+00AD (a soft hyphen), U+200B (a zero-width space),
  U+200E and U+200F (direction marks), U+2060 (a word joiner) and U+FEFF (a byte-order mark).
- Case doesn't matter, and nor does whether an accented letter is one character or two.
- Spaces around a name are ignored, and a run of spaces inside it counts as one. That goes for every
  kind, such as a tab or a no-break space.

**Any other difference makes another name,** as in `Sweet peas` and `Sweetpeas`, or even Turkish
`Kır` and `KIR`. A name with nothing left is refused as a missing one is. A name is shown as it was
first typed.

## Scores
Two judges put each pair of entries *alike*, or *reversed*, or one or both of them tied it. Their
score is tau-b, which corrects for ties:

    (alike - reversed) / sqrt(pairs the first didn't tie * pairs the second didn't tie)

- A judge who ties everything has no score. They're shown as `n/a`, and left out of the averages.
- The closest pairs are the top three, and any that are level with the third, unless you pass
  `--closest`.
- Furthest from the rest is whoever has the lowest average. If several share it, all are named, and
  if everyone does, nobody is.
- Scores are worked out to nine places and shown to three. Only a perfect score is shown as 1.000
  or -1.000.

## How many closest pairs
With `--closest N`, the report names the N closest pairs, and never more. N is a whole number, 1 or
more. It works with or without classes and `--class`, and changes nothing else in the report.

    tmp/judges invent | tmp/judges report --closest 10 -

It names fewer than N in two cases:
- Fewer than N pairs have a score.
- The Nth pair is level with the next. **Level pairs are named together or not at all,** so that no
  pair is passed over for one that agrees no better.

In the second case, the list ends with how many pairs are level at the cut, their score, and the
smallest N that names them. In the report at the top, two pairs share the best score, so
`--closest 1` says:

```text
Closest pairs
  Left out: 2 pairs level at 0.857. --closest 2 would name them.
```

## Classes
If the show is judged in classes, begin the first row with `Class`, and each other row with its
class. Entries in different classes are never compared.

```text
Class,Entry,Ann,Bob,Cy
Roses,Peace,1,1,3
Roses,Iceberg,2,3,2
Ferns,Maidenhair,1,,1
Roses,Albertine,3,2,1
Ferns,Hart's tongue,2,,2
```

- A class's rows needn't be together.
- An entry's name need only be unique in its class.
- A class's *panel* is the judges who placed its first entry. They have to place all its entries,
  and the others have to leave its cells blank.
- A class may have just one entry, or one judge.

Two judges' tallies are added up over the classes that both judged, and their score is tau-b of
those sums. **So larger classes weigh more:** one of 12 entries has 66 pairs, and one of 3 has only
three. Two judges with no pair of entries in common have no score, and the report says who has none
with anyone, whatever the reason. It also has a line for each class:

```text
Agreement by class
  Class  Entries  Judges  Agreement  Furthest
  Roses        3       3     -0.333  Cy
  Ferns        2       2      1.000
```

A class's agreement is the mean of the scores within it alone, and its furthest is whoever a report
of it alone would name. For that report, or its tallies, pass `--class`:

    tmp/judges report --class roses show.csv

The whole file is still checked, and the class needs at least two entries and two judges.

## Where a report can mislead
- Two judges who share very few entries can be the closest pair on almost no evidence. If they share
  just two entries and put them in the same order, they score 1.000. Look at the count of pairs
  beside their score.
- With classes, a judge can be furthest from the rest because of whom they sat with. A judge's
  average is only over those who shared a class with them, so it's low if their only partner was a
  contrary one.
- A judge who ties nearly everything can be furthest without reversing any pair. For example, a judge
  who only picks a winner gets low scores even if everyone chose the same one. `tallies` shows how
  many pairs were reversed, and how many were tied.

## Time and memory
This is what the whole report takes for an invented show of 30 judges, on four cores:

| Entries | With AVX-512 | With AVX2 | Memory |
|-|-|-|-|
| 2,000 | 3.2 ms | 4.8 ms | 3.6 MB |
| 80,000 | 0.5 s | 1.5 s | 13 MB |
| 250,000 | 6.6 s | | 28 MB |

The time grows with the square of the entries, and some large shows are slower than an invented one:
- A show takes up to four times as long if the judges don't agree and one of them uses more than
  65,535 different places.
- It can take five to ten times as long if one judge uses tens of thousands of places while the
  others have very large ties.
- One judge who ranks everything, among judges who give five grades, can be slower than that. It took
  about 15 times as long as an invented show, for 30 judges and 250,000 entries.

Memory grows with the square of the judges, to about 0.2 GB for 1,000. Each empty row above an entry
takes a byte or two. At `invent`'s limits, the report takes about 20 s for 1,000 judges and 10,000
entries, and 150 s for 2 and 5,000,000.

Classes are counted one after another. The report for 30 judges and 2,000 classes of 10 entries takes
0.2 s. A small class's time grows with the square of its panel, to about 0.3 s each for 1,000 judges.

## What's proved, and what's tested
What's proved holds for every input, and what's tested has only been tried on some. Reading a row,
counting, scoring and choosing the findings are each proved separately. Joining those steps together,
and printing the results, is only tested. The proofs are about runs that give an answer. An index or
a sum that the compiler couldn't prove safe is checked as the program runs.

**This is proved of the tallies,** given the places that were read:
- Every tally equals the plain pair-by-pair count, however large the show is. So no count is ever
  wrong because a sum overflowed.
- With classes, that count is over just the pairs of entries that share a class which both judged.
- Reordering the classes, or the entries within them, changes no tally.
- A pair counts as reversed exactly when each judge strictly prefers a different entry, so a tie
  never does.
- The tallies are the same whichever judge comes first, apart from whose ties are whose.

**This is proved of the score:**
- It's the formula above, cut to nine places, and is the same whichever judge comes first.
- Without ties, identical rankings score exactly 1, and opposite rankings exactly -1.
- Rounding it for the report moves it by less than 0.001, and never makes an imperfect score perfect.

**This is proved of the findings,** given the tallies:
- The table of scores has each two judges' score, both ways round.
- Every judge who has a score with another has an average, which is the mean of those scores, cut to
  nine places. Means within two billionths of each other, or a run of such means, all become the
  lowest of them, so that equal averages stay equal.
- The averages are listed from the highest down, and equal ones in the order of their columns.
- No pair is chosen twice as closest, and none that's left out scores as well as one that's chosen.
- Without `--closest`, the top three pairs are chosen, if there are that many, and any that are level
  with the third. No others are.
- With `--closest N`, at most N are chosen. A pair with a score is left out exactly if naming it, and
  all that score at least as well, would take more than N. No other finding changes.
- Level pairs are said to be left out exactly when fewer than N are chosen and a pair with a score
  isn't. Their count and score are those of the best pairs that weren't chosen, and the suggested N
  chooses just those and the ones already chosen.
- The judges chosen as furthest are exactly those with the lowest average, or nobody if all the
  averages are equal.
- The judges who can't be compared are exactly those who have no score with another.
- A class's agreement is the mean of the scores within it, cut to nine places, or is missing if there
  are none.

**This is proved of reading one entry's row:**
- A row that's accepted has one whole number from each judge. With classes, it has one from each
  judge on its class's panel, and blanks from the rest.
- Exactly those numbers are stored, in the row's own class if it has one. No earlier entry changes.
- A row is never accepted if it's called `Entry`, or has the name of an earlier entry in its class.
  Without classes, that's any earlier entry, and the refusal has the line that was noted for it.
- A row never comes from more than one line.
- A row that's refused adds no place, no name and no class.

Which spellings count as the same name or class, such as `Rose` and ` ROSE `, is only tested, on
generated spellings in each place where names are compared. So is splitting a row into cells, except
where that's done with SIMD, as it is for most rows of a file without classes.

**Two limits are proved.** Scorecards are never accepted with more than 1,000 judges, and `invent`
never starts on a show of more judges than that, or of more than 10,000,000 places. The proofs take
these two numbers from the code, as they do the three pairs and the two billionths above, so they
wouldn't notice if one were changed.

**The rest is only tested:**
- The program doesn't crash or hang, and gives the right exit codes.
- The whole file is cut into the right rows, and each is read once. Good scorecards are accepted, and
  reordering a file's rows changes neither that nor its tallies.
- Empty rows change only line numbers, and a file takes little more memory than a pipe.
- Byte-order marks, the first row's other rules and the other refusals are as described, with the
  right wording and line numbers. The tests compare the reader with a plain one, on generated and
  damaged scorecards that arrive in pieces of any size.
- Each step is handed the right input. `--class` picks the right class, the N of `--closest` reaches
  the findings, and each line of "Agreement by class" gets its own class's tallies.
- The report and `tallies` print the numbers that were worked out, beside the right judges' names,
  and the rest of their text is right. That includes the order of the closest pairs and of the
  furthest judges, and that `--closest` changes no other text.
- `invent` makes shows that `report` accepts. slow/largest_shows.sh tries that at `invent`'s limits,
  and has to be run by hand.

The tests also compare the count with the plain one, with the limits lowered so that small generated
shows are counted as large ones. Scripts check the built program against an independent count in
Python: every tally of the 30 by 2,000 show and of five larger or odder ones, five tallies of a 30 by
80,000 show, 40 generated shows of about 6,000 to 14,000 entries, and three shows with classes. One
of those checks that 2,000 classes take under two seconds of processor time.

## For programmers
SPEC.md is the owner's brief, and NOTES.md has the rules that a change has to keep. A change has to
pass both of these:

    stet prove --thorough
    stet test --thorough --scripts

The count is fast because each entry is compared with 512 others at a time, one in each bit of a
vector, under every judge. The reversals between two judges are then a count of the bits that differ.

| Module in src/ | Its part |
|-|-|
| main | The command line, the files and the exit codes |
| scorecards, mistakes | What the scorecards hold, and what can be wrong with them |
| parser, header | Cutting the file into rows as it arrives, and reading the first |
| contest_rows, class_rows, cells | Reading an entry's row without classes or with them, and the rules that both share |
| simple_names, simple_places | Reading the usual rows without classes by SIMD |
| spelling, entry_names | Which names are the same, and finding a repeated entry |
| one_class | Picking out the class that `--class` names |
| place_table, scale | Keeping each place in about two bytes |
| tally, tau | The plain count that the fast one is held to, and the score |
| counting, classes | Sharing a count among the cores, and adding up the classes' counts |
| tiles, shapes | Cutting the pairs of entries into bands |
| comparing, counter, bands, band_sums | The comparison and the count, with ties broken |
| ties, rare_ties, large_ties, tie_order, tie_counts | Putting the ties back |
| consensus, settling | In a large show, passing over a judge who has 16 entries all on one side of 512 others |
| findings, closest, averages | The table of scores, the closest pairs, and who is furthest from the rest |
| report, tally_sheet, invented | What `report`, `tallies` and `invent` print |
| table_pairs, pair_sums, proofs/ | Only for the proofs |

A module's tests are beside it, in a .tests file of the same name. Five other such files cut across
the modules:
- look_alikes.tests tries names that are typed in different ways, and empty_rows.tests tries empty
  rows.
- reading.tests has the helpers that feed the parser, and helpers.tests has the other shared ones.
- plain_scorecards.tests is the plain reader, which must share no code with the program's.

The scripts in test/ run the built program, and slow/ has the one that's too slow to run each time.
The proofs/ folder at the top has proofs that Stet saved to avoid a long search.
