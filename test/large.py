#!/usr/bin/env python3
# Runs large contests through the built program. The SVG has to be well-formed XML, and the script
# has to read out every ballot once, keep the fixed slots, say DECIDED at the right mark and end
# with the right totals.
import json
import random
import re
from xml.etree import ElementTree

from contests import DOUZE, Ballot, run_contest, write_contest


# Counts the marks up to the one that makes the winner certain, which is all of them for a final tie.
# Each ballot maps a mark to its entry. They're in the order that they're revealed, and so are the
# sets of entries that each judge may vote for.
def marks_until_certain(entries, ballots, allowed):
    pools = [[0] * (len(names) - len(ballot)) + sorted(ballot) for ballot, names in zip(ballots, allowed)]
    points, count = dict.fromkeys(entries, 0), 0
    least = {it: sum(pool[0] for pool, names in zip(pools, allowed) if it in names) for it in entries}
    most = {it: sum(pool[-1] for pool, names in zip(pools, allowed) if it in names) for it in entries}
    for ballot, unread, names in zip(ballots, pools, allowed):
        unnamed = set(names)
        for name in names:
            least[name] -= unread[0]
            most[name] -= unread[-1]
        for mark, name in sorted(ballot.items()):
            count += 1
            points[name] += mark
            unread.remove(mark)
            unnamed.remove(name)
            worst = max(points[it] + least[it] + (unread[0] if it in unnamed else 0) for it in entries)
            bests = [points[it] + most[it] + (unread[-1] if it in unnamed else 0) for it in entries]
            if sum(best >= worst for best in bests) == 1:
                return count
    return count


# Returns the processor time that the program took, and the slot in which the result was decided.
def check(entry_count, judge_count, marks, fixed, own_counts=(0,)):
    rng = random.Random(entry_count)
    entries = [f'R&B <"Band"> №{n}' for n in range(entry_count)]
    ballots = {f"Jury {n}": dict(zip(marks, rng.sample(entries, len(marks)))) for n in range(judge_count)}
    own = {
        judge: rng.sample([it for it in entries if it not in ballot.values()], rng.choice(own_counts))
        for judge, ballot in ballots.items()
    }

    papers = [Ballot(judge, list(it.items()), fixed.get(judge), own[judge]) for judge, it in ballots.items()]
    write_contest("Odd \uffff title", marks, "countback, shared place", entries, papers)
    script, seconds = run_contest("--svg", "show.svg")
    assert ElementTree.parse("show.svg").getroot().tag == "{http://www.w3.org/2000/svg}svg"

    heard = []
    for slot, turn in enumerate(script.split("  JUDGE ")[1:], 1):
        judge = re.search(r"Jury \d+", turn)[0]
        assert fixed.get(judge, slot) == slot
        notes = re.findall(r"\[May not vote for (.*)\.\]", turn)
        assert [it for note in notes for it in re.split(", | and ", note)] == [it for it in entries if it in own[judge]]
        cues = re.findall(r"([\d,]+) points? to (.*)", turn)
        heard.append((judge, {int(mark.replace(",", "")): name for mark, name in cues}))
    assert len(heard) == judge_count and dict(heard) == ballots

    totals = dict.fromkeys(entries, 0)
    for ballot in ballots.values():
        for mark, name in ballot.items():
            totals[name] += mark
    table = re.findall(r"^ +\d+\.  (.*?) +(\d+)$", script, re.MULTILINE)
    assert {name: int(points) for name, points in table} == totals
    assert script.count("DECIDED") == 1
    marks_read = len(re.findall(r"points? to ", script.split("DECIDED")[0]))
    allowed = [set(entries) - set(own[judge]) for judge, _ in heard]
    assert marks_read == marks_until_certain(entries, [ballot for _, ballot in heard], allowed)
    return seconds, script.split("DECIDED")[0].count("  JUDGE ")


check(26, 18, DOUZE, {"Jury 0": 18, "Jury 1": 5})  # The most free judges that the exact search takes.
check(40, 200, DOUZE, {"Jury 0": 200, "Jury 1": 5})
check(5, 19, [4294967295, 4294967294, 1], {"Jury 0": 19, "Jury 1": 5})  # The largest marks.

# The judges rank every entry, so some points are sure.
check(3, 19, [4294967295, 4294967294, 4294967293], {"Jury 0": 19, "Jury 1": 5})
check(10, 1000, DOUZE, {"Jury 0": 1000, "Jury 1": 5})

# Judges have their own entries, and some have so many that they have to mark all the rest.
check(12, 18, DOUZE, {"Jury 0": 18, "Jury 1": 5}, own_counts=(0, 1, 2))
check(4, 19, [4294967295, 4294967294], {"Jury 0": 19, "Jury 1": 5}, own_counts=(0, 1, 2))
check(100, 1000, DOUZE, {"Jury 1": 5}, own_counts=(0, 1, 45, 90))

# The size that README.md gives a time for. Choosing the judge who decides the result once took most
# of half a minute. Fixing the last slots leaves no such choice, which gives a time to compare with
# on any machine.
free_seconds, slot = check(100, 1000, DOUZE, {})
fixed_seconds, _ = check(100, 1000, DOUZE, {f"Jury {n}": 1000 - n for n in range(50)})
assert slot > 990
assert free_seconds < 3 * fixed_seconds, (free_seconds, fixed_seconds)

# The same contest live, at the slowest pace. Its script and its animation count the same cues.
live_script, _ = run_contest("--svg", "show.svg", "--live", "--pace", "60s")
numbers = re.findall(r"^([ \d]{5}\d)  ", live_script, re.MULTILINE)
clips = json.loads(ElementTree.parse("show.svg").find(".//*[@id='clips']").text)
assert [int(it) for it in numbers] == list(range(1, 11_002)) and len(clips) == 11_002
assert all(start <= rest < next_start for (start, rest), (next_start, _) in zip(clips, clips[1:]))
