# Suspenseful Scoreboard Reveal

Checks a song contest's ballots, and orders the judges to keep the result open for as long as it
can. It saves an animated SVG of the points flying in, and a private script for the host.

    stet build -o scoreboard
    ./scoreboard examples/village.txt --svg show.svg --script host.txt

Open show.svg in a browser, full screen. It plays at once, and reloading starts it again. The script
has a time for each cue, and marks **DECIDED** where the leader can no longer be caught. Without
`--script` it's printed. `--pace 3s` gives the host longer for each mark than the usual 2s.

The exit code is 1 if the contest file has mistakes, which are listed by line, 2 for a wrong option
or a file that can't be read, and 3 if an output couldn't be written.

## The contest file

    title: Harvest Songs
    points: 3 1
    ties: countback, performed first

    # In the order that they performed.
    entry: The Bell Ringers
    entry: Two Left Wellies
    entry: Zoë Appleyard

    judge: The Mayor
    slot: last
    3 Zoë Appleyard
    1 The Bell Ringers

    judge: The Red Lion
    3 Two Left Wellies
    1 Zoë Appleyard

Each judge gives every mark on the `points:` line, each to a different entry. `slot:` is optional,
and fixes a judge at `first`, `last` or a number. `ties:` lists the steps that settle level points,
and has to end with one of the last three:

| Step | Who is ahead |
|-|-|
| `countback` | the entry with more of the highest mark, then of the next, and so on |
| `most judges` | the entry that more judges gave points to |
| `performed first` | the earlier in the list of entries |
| `performed last` | the later in that list |
| `shared place` | neither, so there can be joint winners |

## The order
The search wants the latest decision, then the most lead changes, and then the closest race. With up
to 16 judges whose slots are free, it finds the best of all orders. With more, the decision is still
as late as it can be, but another order may have more lead changes. The same file always gives the
same show.

With `points: 12 10 8 7 6 5 4 3 2 1`, 26 entries and 40 judges take about two seconds, and 100
entries and 1,000 judges about five. Ties for the lead slow a large jury down: 1,000 judges with
`points: 1` take 10 to 15 seconds, and up to a minute if 100 entries keep drawing level.

## What's proved, and what's tested
The script and the SVG are both made from one list of frames. These are **proved** of that list,
whatever order the search chooses:
- Every ballot is revealed exactly once and unchanged, and the last frame has each entry's true
  total.
- Every frame has each entry once, in order of points.
- An entry that a frame calls uncatchable ends with more points than every other.

**Checked on every run:** a fixed judge is in their slot.

**Only tested,** against a slow model on generated contests:
- Ties follow the organizer's rule on every frame.
- The DECIDED mark comes at the first moment that it can, and depends on no unread ballot.
- The search's order is as good as is described above.
- The script and the SVG show what the frames hold, at the same times. The tests play the SVG from
  its markup, and check that it names the winner only after the last mark.

Reading the file and rejecting spoiled ballots are tested on examples and on damaged files.
