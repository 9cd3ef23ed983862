# Flower show judge comparison

Shows a flower show's organizers which judges rank the entries alike and who stands apart, by
Kendall's tau for each pair of judges.

    stet build -o tmp/judges
    tmp/judges report examples/spring-show.csv     # the report below
    tmp/judges tallies examples/spring-show.csv    # the counts behind it, as CSV
    tmp/judges invent | tmp/judges report -        # a made-up show: 30 judges, 2,000 entries

```text
6 judges, 8 entries

Agreement (Kendall's tau-b): 1 is the same order, 0 unrelated, -1 the opposite
                  1       2       3       4       5       6
  1  Alder        .   0.857   0.857   0.567  -0.571     n/a
  2  Birch    0.857       .   0.714   0.416  -0.429     n/a
  3  Chen     0.857   0.714       .   0.416  -0.571     n/a
  4  Dubois   0.567   0.416   0.416       .  -0.416     n/a
  5  Eze     -0.571  -0.429  -0.571  -0.416       .     n/a
  6  Flint      n/a     n/a     n/a     n/a     n/a       .

Flint tied every entry, so has no scores and is left out below.

Average agreement with the others
  Alder    0.427
  Birch    0.390
  Chen     0.354
  Dubois   0.246
  Eze     -0.497

Closest pairs
  Alder and Birch  0.857  2 of 28 pairs of entries reversed
  Alder and Chen   0.857  2 of 28 pairs of entries reversed
  Birch and Chen   0.714  4 of 28 pairs of entries reversed

Furthest from the rest
  Eze, with an average agreement of -0.497
```

`invent` takes `--judges`, `--entries` and `--seed`. The exit code is 1 for a mistake in the
scorecards, 2 for a wrong command or an unreadable file, and 3 if the output couldn't be written.

## Scorecards
They're one CSV file, in UTF-8. The first row is `Entry` and the judges' names. Each other row is an
entry's name and its place from every judge. It takes at least two judges and two entries.

```text
Entry,Alder,Birch,Chen
Peace rose,1,2,1
Bearded iris,2,1,1
Parrot tulip,3,3,3
```

A place is a whole number from 1 to 2,147,483,647, and equal places are a tie. Only their order
matters, so 1, 1, 3 means the same as 1, 1, 2.

## Scores
Two judges put each pair of entries *alike*, or *reversed*, or one or both of them tied it. Their
score is tau-b, which corrects for ties:

    (alike - reversed) / sqrt(pairs the first didn't tie * pairs the second didn't tie)

- A judge who ties everything has no score. They're shown as `n/a`, and left out of the averages.
- The closest pairs are the top three, and any that are level with the third.
- Furthest from the rest is whoever has the lowest average. If several share it, all are named, and
  if everyone does, nobody is.
- Scores are worked out to nine places and shown to three. Only a perfect score is shown as 1.000
  or -1.000.

## Speed
Each entry is compared with 512 others at a time, one in each bit of a vector, under every judge.
The reversals between two judges are then a count of the bits that differ.

| File in src/ | Its part |
|-|-|
| scorecards, simple_places, entry_names | Reading the file as it arrives, with SIMD for the usual rows |
| place_table, scale | Keeping each place in about two bytes |
| counting | Sharing the work among the cores, and adding it up |
| tiles | The comparison and the count, with ties broken |
| ties | Putting the ties back |
| consensus, settling | In a large show, passing over a judge who has 16 entries all on one side of 512 others |

The whole report for an invented show of 30 judges, on four cores:

| Entries | With AVX-512 | With AVX2 | Memory |
|-|-|-|-|
| 2,000 | 3.2 ms | 4.8 ms | 3.6 MB |
| 80,000 | 0.5 s | 1.5 s | 13 MB |
| 250,000 | 6.6 s | | 28 MB |

The time grows with the square of the entries. A large show takes up to four times as long if the
judges don't agree and one of them uses more than 65,535 different places.

## What's proved, and what's tested
**Proved of the plain pair-by-pair count, and of the score:**
- A pair counts as reversed exactly when each judge strictly prefers a different entry, so a tie
  never does.
- The tallies and the score are the same whichever judge comes first, apart from whose ties are whose.
- Without ties, identical rankings score exactly 1, and opposite rankings exactly -1.
- A tally's score is the formula above, cut to nine places. Rounding it for the report moves it by
  less than 0.001, and never makes it perfect.

**The program runs the SIMD count, and that this equals the plain count is only tested.** The tests
compare them on generated shows and at the edges of the vector blocks. A script also checks the built
program against an independent count in Python: every tally of the 30 by 2,000 show and of five
larger or odder ones, and five tallies of a 30 by 80,000 show.

**Proved of the choices, given the scores and averages:**
- At least three pairs are chosen as closest, if there are that many. None has three pairs ahead of
  it, and no pair that's left out scores as well as one that's chosen.
- Whoever is chosen as furthest has the lowest average, to within two billionths, and nobody who is
  as far or further is left out. Someone is chosen unless all the averages are that close.

**Only tested:** reading and refusing scorecards, listing the pairs of judges and their scores,
working out the averages, the wording and layout of the output, and inventing shows. The tests hold
the reader and the table's layout to plain versions of each. Indexes and sums that the compiler
couldn't prove safe are checked as the program runs, apart from the sums in vector lanes. Those are
kept too small to wrap, which isn't proved.
