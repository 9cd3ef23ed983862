#!/usr/bin/env python3
# Runs thirty judges and two thousand entries through the built program. An optimized build has the
# vector instructions that the other tests only imitate. Every tally and score is checked by a
# different method, which sorts.
import bisect
import csv
import itertools
import math
import os
import random
import subprocess
from collections import Counter


def run(*arguments, cards=None):
    command = [os.environ["PROGRAM"], *arguments]
    return subprocess.run(command, input=cards, stdout=subprocess.PIPE, text=True, check=True).stdout


def tied_pairs(places):
    return sum(math.comb(count, 2) for count in Counter(places).values())


def tally(first, second):
    # In the first judge's order, with ties in the second's, each fall in place is a reversal.
    seen, reversals = [], 0
    for _, place in sorted(zip(first, second)):
        at = bisect.bisect_right(seen, place)
        reversals += len(seen) - at
        seen.insert(at, place)

    both = tied_pairs(zip(first, second))
    ties = [tied_pairs(first) - both, tied_pairs(second) - both, both]
    return [math.comb(len(first), 2) - reversals - sum(ties), reversals, *ties]


def check_tallies(cards, step=1):
    """Checks every step-th pair of judges, and returns their scores."""
    _, *columns = zip(*csv.reader(cards.splitlines()))
    places = {name: [int(cell) for cell in cells] for name, *cells in columns}
    _, *rows = csv.reader(run("tallies", "-", cards=cards).splitlines())
    assert [tuple(row[:2]) for row in rows] == list(itertools.combinations(places, 2))

    scores = {}
    for first, second, *counts, printed_score in rows[::step]:
        expected = tally(places[first], places[second])
        assert [int(count) for count in counts] == expected, (first, second, counts, expected)
        alike, reversals, first_tied, second_tied, _ = expected
        untied = alike + reversals
        score = (alike - reversals) / math.sqrt((untied + first_tied) * (untied + second_tied))
        assert abs(float(printed_score) - score) < 1.01e-9, (first, second, printed_score, score)
        scores[first, second] = score

    return scores


cards = run("invent", "--judges", "30", "--entries", "2000")
scores = check_tallies(cards)
assert len(scores) == 435

report = run("report", "-", cards=cards)
closest = report.split("Closest pairs\n")[1].split("\n\n")[0].splitlines()
best = sorted(scores, key=scores.get, reverse=True)[:3]
assert [line.split("  ")[1] for line in closest] == [" and ".join(pair) for pair in best], closest

totals = Counter()
for (first, second), score in scores.items():
    totals[first] += score
    totals[second] += score

furthest = min(totals, key=totals.get)
verdict = f"  {furthest}, with an average agreement of {totals[furthest] / 29:.3f}\n"
assert report.endswith("Furthest from the rest\n" + verdict), verdict

# This has more entries than 16 bits can count, and more pairs than 32 bits can.
check_tallies(run("invent", "--judges", "2", "--entries", "100001"))

# These judges use more different places than 16 bits can hold, with a few ties.
rng = random.Random(1)
rows = (f"E{entry},{rng.randint(1, 10**6)},{rng.randint(1, 2**31 - 1)}\n" for entry in range(70001))
check_tallies("Entry,A,B\n" + "".join(rows))

# These are large enough to be put in order first. One has more judges than fill a vector, and the
# other has very large ties.
check_tallies(run("invent", "--judges", "33", "--entries", "6001"))
header, *rows = csv.reader(run("invent", "--judges", "6", "--entries", "20000").splitlines())
coarse = ([name, *(str(1 + int(place) // 2000) for place in places)] for name, *places in rows)
check_tallies("".join(",".join(row) + "\n" for row in [header, *coarse]))

# One judge's tie has more entries than 16 bits can count.
rows = (f"E{entry},{1 + (entry == 9)},{rng.randint(1, 3)},{1 + (entry == 5)}\n" for entry in range(70001))
check_tallies("Entry,A,B,C\n" + "".join(rows))

# The largest show that the program is timed on. Checking all 435 tallies here would take minutes.
check_tallies(run("invent", "--judges", "30", "--entries", "80000"), step=87)
