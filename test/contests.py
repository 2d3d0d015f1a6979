# Writes contest files, and times the built program on them. This is a helper for large.py and speed.py.
import os
import subprocess
from dataclasses import dataclass

DOUZE = [12, 10, 8, 7, 6, 5, 4, 3, 2, 1]


# Each vote is a mark and the name of its entry. Slots count from 1.
@dataclass
class Ballot:
    judge: str
    votes: list
    slot: int = None
    own: list = ()


# Saves the contest as contest.txt.
def write_contest(title, marks, ties, entries, ballots):
    lines = [f"title: {title}", f"points: {' '.join(map(str, marks))}", f"ties: {ties}"]
    lines += [f"entry: {name}" for name in entries]
    for ballot in ballots:
        lines.append(f"judge: {ballot.judge}")
        if ballot.slot:
            lines.append(f"slot: {ballot.slot}")
        lines += [f"{mark} {name}" for mark, name in ballot.votes]
        lines += [f"own: {name}" for name in ballot.own]
    with open("contest.txt", "w", encoding="utf-8") as file:
        file.write("\n".join(lines))


# Runs the program on contest.txt. Returns the script, and the processor time that it took.
def run_contest(*options):
    start = os.times().children_user
    script = subprocess.check_output([os.environ["PROGRAM"], "contest.txt", *options], encoding="utf-8")
    return script, os.times().children_user - start
