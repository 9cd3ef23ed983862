# Checks the built program's tallies and scores by a different method, which sorts.
import bisect
import csv
import itertools
import math
import os
import subprocess
from collections import Counter


def run(*arguments, cards=None):
    command = [os.environ["PROGRAM"], *arguments]
    return subprocess.run(command, input=cards, stdout=subprocess.PIPE, text=True, check=True).stdout


def tied_pairs(places):
    return sum(math.comb(count, 2) for count in Counter(places).values())


def tally(first, second):
    # In the first judge's order, with ties in the second's, each fall in place is a reversal.
    seen, reversals = [], 0
    for _, place in sorted(zip(first, second)):
        at = bisect.bisect_right(seen, place)
        reversals += len(seen) - at
        seen.insert(at, place)

    both = tied_pairs(zip(first, second))
    ties = [tied_pairs(first) - both, tied_pairs(second) - both, both]
    return [math.comb(len(first), 2) - reversals - sum(ties), reversals, *ties]


def check_tallies(cards, step=1):
    """Checks every step-th pair of judges, and returns their scores."""
    _, *columns = zip(*csv.reader(cards.splitlines()))
    places = {name: [int(cell) for cell in cells] for name, *cells in columns}
    _, *rows = csv.reader(run("tallies", "-", cards=cards).splitlines())
    assert [tuple(row[:2]) for row in rows] == list(itertools.combinations(places, 2))

    scores = {}
    for first, second, *counts, printed_score in rows[::step]:
        expected = tally(places[first], places[second])
        assert [int(count) for count in counts] == expected, (first, second, counts, expected)
        alike, reversals, first_tied, second_tied, _ = expected
        untied = alike + reversals
        score = (alike - reversals) / math.sqrt((untied + first_tied) * (untied + second_tied))
        assert abs(float(printed_score) - score) < 1.01e-9, (first, second, printed_score, score)
        scores[first, second] = score

    return scores
