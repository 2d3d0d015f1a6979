# Suspenseful Scoreboard Reveal

This program is for the host of a song contest who has all the judges' ballots and wants an exciting
announcement. It checks the ballots, and orders the judges to keep the result open for as long as it
can. Then it makes an animated SVG of the points flying in, and a private script for the host.

## Making a show
Run these commands in this folder. They build the program, and make a show of the example contest.

    stet build -o scoreboard
    ./scoreboard examples/village.txt --svg show.svg --script host.txt

Open show.svg in a browser, full screen. It plays at once, and reloading starts it again. Read from
host.txt, which has a time for each thing that you announce, or *cue*. Here are a few of its lines:

      0:04  JUDGE 1 OF 9: The Vicar (fixed slot)
      0:08    1 point to The Bell Ringers
      ...
      0:20    12 points to Class 4 Recorders
            In the lead: Class 4 Recorders with 12 points, 2 ahead of Two Left Wellies.
            [Still open: with up to 96 more each, 7 entries could catch up.]
      ...
      3:00    12 points to Allotment Blues Band
            [*** DECIDED *** The lead now exceeds everything that a rival can still be awarded.]
            [Zoë Appleyard has 63, and nobody else can pass 59. You may name the winner.]

      3:04  THE WINNER: Zoë Appleyard with 63 points, 4 ahead of The Bell Ringers.

The notes in brackets are for you alone. **DECIDED** comes at the first mark after which one entry
would end with more points than every other, however the unread marks were cast on sound ballots.

Without `--script`, the script is printed. `--pace 3s` gives you longer for each mark than the usual
2s. If you would rather the show waited for you, see [Running a live show](#running-a-live-show).

The exit code is 1 if the contest file has mistakes, which are listed by line, 2 for a wrong option
or a file that can't be read, and 3 if an output couldn't be written. If the animation was saved and
the script then wasn't, a last line warns that an older script may not match it.

## The contest file
For your own contest, copy examples/village.txt and change it, or write a file like this one:

    title: Harvest Songs
    points: 3 1
    ties: countback, performed first

    # In the order that they performed.
    entry: The Bell Ringers
    entry: Two Left Wellies
    entry: Zoë Appleyard

    judge: The Mayor
    slot: last
    3 Zoë Appleyard
    1 The Bell Ringers

    judge: The Red Lion
    own: The Bell Ringers
    3 Two Left Wellies
    1 Zoë Appleyard

A *mark* is the points that one judge gives one entry. Each judge gives every mark on the `points:`
line, each to a different entry. A `slot:` line is optional, and fixes a judge's place in the order
at `first`, `last` or a number.

### Ties
The `ties:` line lists the steps that settle level points, and has to end with one of the last three:

| Step | Who is ahead |
|-|-|
| `countback` | the entry with more of the highest mark, then of the next, and so on |
| `most judges` | the entry that more judges gave points to |
| `performed first` | the earlier in the list of entries |
| `performed last` | the later in that list |
| `shared place` | neither, so there can be joint winners |

### A judge's own entries
An `own:` line is optional too, and names one entry that the judge may not vote for. A judge may have
several such lines, anywhere below their `judge:` line, and a vote for one of those entries spoils
the ballot. The judge still gives every mark. So where judges rank all the entries, none of them can
have an `own:` line. The script has a note such as `[May not vote for Cedar.]` below that judge's
heading, which isn't a cue and isn't on the screen. Since an entry can get nothing from such a
judge, `own:` lines can make the winner certain sooner. DECIDED and the order of the judges both
allow for that.

### Spelling
Judges, entries, votes and `own:` lines all match names by one rule, and no two judges or entries
may have names that match. A name is shown as it's written on its `judge:` or `entry:` line.
- Case, invisible characters, all spaces and accents don't count, so `Zoë` is `ZOE`, and
  `J. R. Hartley` is `J.R. Hartley`. An accent is a mark from U+0300 to U+036F, whether it's typed
  separately or built into its letter.
- `ı` is `i`, and ‘’“” match their straight forms.
- Any other difference counts. So `ハン` and `パン` are two judges, and so are `Søren` and `Soren`, or
  `J. R. Hartley` and `J R Hartley`. A ballot that's entered under both counts twice, with no warning.

### Blank lines and invisible characters
An `own:` or `slot:` line belongs to the judge above it. If nothing but such lines and comments lie
between a blank line and the next `judge:` line, they look like that judge's, so each is a mistake.
No other layout is caught. With no blank line above it, or with one below it too, a line that was
meant for the next judge still goes to the one before, with no warning.

Every line is read as it looks, so files can be joined even if each begins with a byte-order mark.
Invisible characters change nothing in a keyword, a number, a setting or a comment's `#`, and a line
with only those and spaces is blank.

## Running a live show
With `--live`, the show waits for you, and the script has a number for each cue in place of a time.

    ./scoreboard examples/village.txt --live --svg show.svg --script host.txt

Open show.svg itself in a browser, full screen. It needs no network. If it's put in a web page or a
slide as a picture, it can't take presses, and stays on the opening board. Press once at each number
in your script, and take as long as you like in between. The bottom right corner says which cue is
showing. The winner has a press of its own, and nothing on the screen hints at DECIDED.

| To | Press |
|-|-|
| play the next cue | Space, Enter, Right, Down or Page Down, or click anywhere |
| go back one cue | Left, Up, Page Up or Backspace |
| go back to the opening board | Home |

The address follows the show, as in `show.svg#17`. After an interruption, reload it, or type the
number that you want after the `#`. After a rehearsal, press Home or open plain `show.svg`. Here
`--pace` only sets how fast the marks fly and the rows slide.

A large show is slow in a browser, live or not. With 26 entries and 40 judges, Chromium drew 20 to 50
frames a second. With 1,000 judges it took most of a minute to open, and seconds for each press.

## The order of the judges
The search wants the latest decision, then the most lead changes, and then the closest race. With up
to 16 judges whose slots are free, it finds the best of all orders. With more, the decision is still
as late as it can be, but another order may have more lead changes, and far more if there are a
thousand judges. The same file always gives the same show.

With `points: 12 10 8 7 6 5 4 3 2 1`, 26 entries and 40 judges take one or two seconds, as do 500
entries and 17 judges, and 100 entries and 1,000 judges take three to five. Ties for the lead add a
second or so. Working out the boards takes longer in a huge contest: about 25 seconds for 3,000
entries, and up to a minute if 1,000 judges each rank all of 100 entries.

## What's proved, and what's tested
You can rely on the scores that the program works out. It's proved that each ballot in an accepted
file is counted once and as it was written, that every board has the right points and follows your
tie rule, and that the result counts as decided just when no rival can catch up. Every run also
checks that fixed judges are in their slots, and that no other order would keep the result open
longer.

Turning those scores into the script's words and the animation is only tested. So are cleaning up the
file's text, reading its `ties:` line, and telling whether two spellings are the same name. Read
through your script and watch the show before the night.

The rest of this section gives the details. The proofs cover runs that don't crash. src/rules.stet,
src/stated_ties.stet and src/contest_file_terms.stet define the words that they use.

### Reading the file
These things are proved of a file that's accepted:
- Each `judge:` line has a ballot, with just the votes, the slot and the own entries that are
  written below it.
- No two ballots have judges whose names match.
- Each ballot gives just the marks on the `points:` line, each to a different entry.
- No judge has a vote for an entry on one of their `own:` lines, and no ballot gives one any points.

If a file is rejected, it's proved that nothing is saved, no script is printed and the exit code
is 1. These parts of reading a file are only tested:
- Splitting it into lines, and dropping its comments and invisible characters.
- Telling whether two names match by the rule above.
- Refusing a repeated `own:` line, or an `own:` or `slot:` line that's set apart from its ballot.
- Reading the title and the `ties:` line.
- The messages, and that a sound file is accepted.

### The scores
A *frame* is the board as it stands after one mark. The program works them all out first, and then
makes the script and the SVG from them. These things are proved, whatever order the search chooses:
- Every ballot is revealed exactly once and unchanged, and the last frame has each entry's true
  total.
- The opening board and every frame have each entry once, with the points that have been read out so
  far. The order and the places follow those points and the organizer's tie rule.
- A frame counts the result as decided exactly when one entry is sure to end with more points than
  every other, however the unread marks were cast on sound ballots. A sound ballot gives nothing to
  its judge's own entries.
- The script and the SVG are given the same frames and the same timetable.

These things are checked in the frames on every run, before anything is made. If one failed, the
program would crash:
- A fixed judge is in their slot.
- No other order that keeps the fixed slots would be decided later. It's proved that the check would
  catch such an order, for a jury of any size. That the search always passes it is only tested, on
  juries of up to 1,000.
- A judge's frames go through just the marks on their ballot, lowest first.

### A live show's timetable
Two things are proved of the timetable, which says when each cue starts:
- Each number from 0 to the winner's belongs to exactly one cue, and has that cue's stretch of the
  animation.
- That stretch ends before any later cue starts, in any show that's shorter than 30,000 years.

### What's only tested
The proofs and the checks stop at the frames and the timetable. All that you read in the script or
see on the screen is only tested, including the marks, DECIDED and the winner's name. So are what a
press does, and that the timetable has a cue for every judge and mark.

These things are tested against slow, simple models on generated contests:
- Among the orders with the latest decision, a small jury gets the most lead changes and then the
  closest race. That's compared with every order for up to 6 judges.
- The script reads out each mark once, and names the right leader for the right reason. Its DECIDED
  notes and its "open until" are at the very mark that makes the winner certain, with the right
  figures, or at the first mark if the `own:` lines alone settle it. Until then, it says that a
  rival could catch up just if some ballots would do it, and gives the most that the rival can still
  get, or the largest such figure if it only counts the rivals.
- The script has a note of each judge's own entries, and the SVG is the same without them if the
  order is.
- The SVG shows what the frames hold, has each of the script's cues at its time, and names the
  winner only after the last mark. The tests play it from its markup, with up to 5 entries.
- A live script is the timed one with its cues numbered. Each cue rests on just what the script has
  read out by that number, with nothing still moving.

The keys, the clicks and the address are tested on two contests in Chromium, and in no other browser.
So is that a cue looks the same however it was reached, and that the show waits. test/live.py is
skipped if Chromium isn't installed.

It's also only tested that the script never ends up in the animation's file, that neither replaces
the ballots, that the host is warned of a new animation without its script, and that names fit their
space. Their widths are checked for the Latin, Greek and Cyrillic alphabets in Arial's sizes, so
look at the show first if it has another alphabet or font.
