#!/usr/bin/env python3
# Runs large contests through the built program. The SVG has to be well-formed XML, and the script
# has to read out every ballot once, keep the fixed slots and end with the right totals.
import os
import random
import re
import subprocess
from xml.etree import ElementTree


# Returns the processor time that the program took, and the slot in which the result was decided.
def check(entry_count, judge_count, marks, fixed):
    rng = random.Random(entry_count)
    entries = [f'R&B <"Band"> №{n}' for n in range(entry_count)]
    ballots = {f"Jury {n}": dict(zip(marks, rng.sample(entries, len(marks)))) for n in range(judge_count)}

    lines = ["title: Odd \uffff title", f"points: {' '.join(map(str, marks))}", "ties: countback, shared place"]
    lines += [f"entry: {name}" for name in entries]
    for judge, ballot in ballots.items():
        lines.append(f"judge: {judge}")
        if judge in fixed:
            lines.append(f"slot: {fixed[judge]}")
        lines += [f"{mark} {name}" for mark, name in ballot.items()]
    with open("contest.txt", "w", encoding="utf-8") as file:
        file.write("\n".join(lines))

    command = [os.environ["PROGRAM"], "contest.txt", "--svg", "show.svg"]
    start = os.times().children_user
    script = subprocess.run(command, check=True, stdout=subprocess.PIPE, encoding="utf-8").stdout
    seconds = os.times().children_user - start
    assert ElementTree.parse("show.svg").getroot().tag == "{http://www.w3.org/2000/svg}svg"

    heard = []
    for slot, turn in enumerate(script.split("  JUDGE ")[1:], 1):
        judge = re.search(r"Jury \d+", turn)[0]
        assert fixed.get(judge, slot) == slot
        cues = re.findall(r"([\d,]+) points? to (.*)", turn)
        heard.append((judge, {int(mark.replace(",", "")): name for mark, name in cues}))
    assert len(heard) == judge_count and dict(heard) == ballots

    totals = dict.fromkeys(entries, 0)
    for ballot in ballots.values():
        for mark, name in ballot.items():
            totals[name] += mark
    table = re.findall(r"^ +\d+\.  (.*?) +(\d+)$", script, re.MULTILINE)
    assert {name: int(points) for name, points in table} == totals
    assert script.count("DECIDED") == 1
    return seconds, script.split("DECIDED")[0].count("  JUDGE ")


douze = [12, 10, 8, 7, 6, 5, 4, 3, 2, 1]
check(26, 18, douze, {"Jury 0": 18, "Jury 1": 5})  # The most free judges that the exact search takes.
check(40, 200, douze, {"Jury 0": 200, "Jury 1": 5})
check(5, 19, [4294967295, 4294967294, 1], {"Jury 0": 19, "Jury 1": 5})  # The largest marks.

# The size that README.md gives a time for. Choosing the judge who decides the result once took most
# of half a minute. Fixing the last slots leaves no such choice, which gives a time to compare with
# on any machine.
free_seconds, slot = check(100, 1000, douze, {})
fixed_seconds, _ = check(100, 1000, douze, {f"Jury {n}": 1000 - n for n in range(50)})
assert slot > 990
assert free_seconds < 3 * fixed_seconds, (free_seconds, fixed_seconds)
