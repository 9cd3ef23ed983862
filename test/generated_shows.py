#!/usr/bin/env python3
# Runs generated shows through the built program, at the sizes where it really puts them in order.
# For other shows than the gate's, pass the first seed and how many to try.
import random
import sys

from sorted_count import check_tallies


def any_ranking(rng, merits):
    """Follows the merits or goes against them, with some error, ties and gaps between places."""
    taste, error = rng.choice([1, 1, -1]), rng.choice([1, 100, 3000, 50000])
    coarseness, gap = rng.choice([1, 1, 7, 300, 5000]), rng.choice([1, 1, 3, 20000])
    marks = [(taste * merit + rng.randrange(error)) // coarseness for merit in merits]
    best = min(marks)
    places = [1 + (mark - best) * gap for mark in marks]

    # A judge who ties everything has no score to check.
    places[rng.randrange(len(places))] = max(places) + 1
    return places


def check_show(seed):
    rng = random.Random(seed)

    # The edges are those of a large show, of a tile, and of a tile's first and second window.
    edge = rng.choice([6000, 6144, 512 + 4096 + 1536, 512 + 2 * 4096, rng.randrange(6000, 14000)])
    entry_count = edge + rng.choice([-1, 0, 1, 15, 16, 17])
    judge_count = rng.choice([2, 3, 4, 7, 32, 33, 40])
    merits = [rng.randrange(20000) for _ in range(entry_count)]
    rankings = [any_ranking(rng, merits) for _ in range(judge_count)]

    rows = [["Entry", *(f"J{judge}" for judge in range(judge_count))]]
    rows += ([f"E{entry}", *map(str, places)] for entry, places in enumerate(zip(*rankings)))
    check_tallies("".join(",".join(row) + "\n" for row in rows), step=1 if judge_count < 8 else 31)


first_seed, count = map(int, sys.argv[1:] or (1, 40))
for seed in range(first_seed, first_seed + count):
    print("seed", seed)
    check_show(seed)
