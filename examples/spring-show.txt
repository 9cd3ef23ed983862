6 judges, 8 entries

Agreement (Kendall's tau-b): 1 is the same order, 0 unrelated, -1 the opposite
                  1       2       3       4       5       6
  1  Alder        .   0.857   0.857   0.567  -0.571     n/a
  2  Birch    0.857       .   0.714   0.416  -0.429     n/a
  3  Chen     0.857   0.714       .   0.416  -0.571     n/a
  4  Dubois   0.567   0.416   0.416       .  -0.416     n/a
  5  Eze     -0.571  -0.429  -0.571  -0.416       .     n/a
  6  Flint      n/a     n/a     n/a     n/a     n/a       .

Flint tied every entry, so has no scores and is left out below.

Average agreement with the others
  Alder    0.427
  Birch    0.390
  Chen     0.354
  Dubois   0.246
  Eze     -0.497

Closest pairs
  Alder and Birch  0.857  2 of 28 pairs of entries reversed
  Alder and Chen   0.857  2 of 28 pairs of entries reversed
  Birch and Chen   0.714  4 of 28 pairs of entries reversed

Furthest from the rest
  Eze, with an average agreement of -0.497
