#!/usr/bin/env python3
# Times the search for more than 16 free judges. It has a fixed amount of work to spend, so no contest
# should take much longer than an ordinary one does on the same machine.
import random
import re

from contests import DOUZE, Ballot, run_contest, write_contest


# Each of these chooses the entries that a judge gives the marks to.
def at_random(rng, judge, entries, marks):
    return rng.sample(range(entries), len(marks))


def in_rotation(rng, judge, entries, marks):
    return [(judge + at) % entries for at in range(len(marks))]


def all_alike(rng, judge, entries, marks):
    return range(len(marks))


# Returns the processor time that the program took, and the script's lead changes.
def run(entries, judges, marks, ties, choose):
    rng = random.Random(1)
    names = [f"Song {entry}" for entry in range(entries)]
    ballots = []
    for judge in range(judges):
        chosen = [names[entry] for entry in choose(rng, judge, entries, marks)]
        ballots.append(Ballot(f"Judge {judge}", list(zip(marks, chosen))))
    write_contest("T", marks, ties, names, ballots)
    script, seconds = run_contest()
    return seconds, int(re.search(r"The lead changes (\d+)", script)[1])


ordinary_seconds, lead_changes = run(26, 40, DOUZE, "countback, most judges, performed first", at_random)
assert lead_changes >= 38


def expect_quick(*contest):
    seconds, lead_changes = run(*contest)
    assert seconds < 5 * ordinary_seconds, (contest, seconds, ordinary_seconds)
    return lead_changes


# Ties for the lead of every kind: among many entries or few, after many judges or few, and settled
# by the rule's first step or never.
rng = random.Random(0)
rules = ["countback, most judges, shared place", "most judges, countback, performed last", "shared place"]
for entries, judges in [(2, 600), (30, 30), (100, 300), (300, 17)]:
    for marks, choose in [
        ([1], in_rotation),
        ([1] * (entries - 1), all_alike),
        ([2, 1] * (entries // 2), at_random),
    ]:
        expect_quick(entries, judges, marks, rng.choice(rules), choose)

# The speed isn't bought with lead changes.
assert expect_quick(26, 40, [1], "countback, performed first", at_random) >= 34

expect_quick(500, 17, DOUZE, "countback, most judges, performed first", in_rotation)
expect_quick(17, 17, [1], "countback, performed first", in_rotation)
expect_quick(100, 100, [1], "countback, performed first", in_rotation)
