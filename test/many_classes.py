#!/usr/bin/env python3
# Runs shows with classes through the built program, and checks their tallies by sorting.
import csv
import itertools
import random
import resource

from sorted_count import run, tally

rng = random.Random(1)


def any_class(judge_count, panel_size, entry_count, last_place):
    """Returns the places from each judge on the panel."""
    panel = rng.sample(range(judge_count), panel_size)
    return {judge: [rng.randint(1, last_place) for _ in range(entry_count)] for judge in panel}


def check_classes(judge_count, classes, step=1):
    """Checks every step-th pair of judges, and returns the scorecards, whose rows are shuffled."""
    judges = range(judge_count)
    rows = [
        [f"C{number}", f"E{entry}", *(str(places[j][entry]) if j in places else "" for j in judges)]
        for number, places in enumerate(classes)
        for entry in range(len(places[min(places)]))
    ]
    rng.shuffle(rows)
    header = ["Class", "Entry", *(f"J{judge}" for judge in judges)]
    cards = "".join(",".join(row) + "\n" for row in [header, *rows])

    _, *printed = csv.reader(run("tallies", "-", cards=cards).splitlines())
    pairs = list(itertools.combinations(judges, 2))
    assert [row[:2] for row in printed] == [[f"J{a}", f"J{b}"] for a, b in pairs]
    for (a, b), row in zip(pairs[::step], printed[::step]):
        shared = [tally(places[a], places[b]) for places in classes if a in places and b in places]
        expected = [sum(counts[kind] for counts in shared) for kind in range(5)]
        assert [int(count) for count in row[2:7]] == expected, (row, expected)

    return cards


def seconds_used():
    """Counts the program's time on the processor, which a busy machine hardly changes."""
    usage = resource.getrusage(resource.RUSAGE_CHILDREN)
    return usage.ru_utime + usage.ru_stime


# Thirty judges and 2,000 classes of 10 entries should take under two seconds.
cards = check_classes(30, [any_class(30, 30, 10, 10) for _ in range(2000)], step=11)
before = seconds_used()
assert run("report", "-", cards=cards).startswith("30 judges, 20,000 entries, 2,000 classes\n")
assert seconds_used() - before < 2, seconds_used() - before

# These have panels of every size, and places beyond 16 bits. The last is counted as a large show.
sizes = [1, 2, 3, 16, 17, 513]
mixed = [any_class(40, n, rng.choice(sizes), rng.choice([1, 5, 2**31 - 1])) for n in range(1, 41)]
check_classes(40, [*mixed, any_class(40, 5, 6001, 3000)])

# The most judges, few of whom share a class.
check_classes(1000, [any_class(1000, 40, 3, 3) for _ in range(200)], step=101)
