#!/usr/bin/env python3
# Runs thirty judges and two thousand entries through the built program. An optimized build has the
# vector instructions that the other tests only imitate. Every tally and score is checked by a
# different method, which sorts.
import csv
import random
from collections import Counter

from sorted_count import check_tallies, run


def closest_pairs(report):
    lines = report.split("Closest pairs\n")[1].split("\n\n")[0].splitlines()
    return [line.split("  ")[1] for line in lines]


cards = run("invent", "--judges", "30", "--entries", "2000")
scores = check_tallies(cards)
assert len(scores) == 435

report = run("report", "-", cards=cards)
best = [" and ".join(pair) for pair in sorted(scores, key=scores.get, reverse=True)]
assert closest_pairs(report) == best[:3], report
for limit in (1, 10, 435, 436):
    named = closest_pairs(run("report", "--closest", str(limit), "-", cards=cards))
    assert named == best[:limit], (limit, named)

totals = Counter()
for (first, second), score in scores.items():
    totals[first] += score
    totals[second] += score

furthest = min(totals, key=totals.get)
verdict = f"  {furthest}, with an average agreement of {totals[furthest] / 29:.3f}\n"
assert report.endswith("Furthest from the rest\n" + verdict), verdict

# This has more entries than 16 bits can count, and more pairs than 32 bits can.
check_tallies(run("invent", "--judges", "2", "--entries", "100001"))

# These judges use more different places than 16 bits can hold, with a few ties.
rng = random.Random(1)
rows = (f"E{entry},{rng.randint(1, 10**6)},{rng.randint(1, 2**31 - 1)}\n" for entry in range(70001))
check_tallies("Entry,A,B\n" + "".join(rows))

# These are large enough to be put in order first. One has more judges than fill a vector, and the
# other has very large ties.
check_tallies(run("invent", "--judges", "33", "--entries", "6001"))
header, *rows = csv.reader(run("invent", "--judges", "6", "--entries", "20000").splitlines())
coarse = ([name, *(str(1 + int(place) // 2000) for place in places)] for name, *places in rows)
check_tallies("".join(",".join(row) + "\n" for row in [header, *coarse]))

# One judge's tie has more entries than 16 bits can count.
rows = (f"E{entry},{1 + (entry == 9)},{rng.randint(1, 3)},{1 + (entry == 5)}\n" for entry in range(70001))
check_tallies("Entry,A,B,C\n" + "".join(rows))

# The largest show that the program is timed on. Checking all 435 tallies here would take minutes.
check_tallies(run("invent", "--judges", "30", "--entries", "80000"), step=87)
