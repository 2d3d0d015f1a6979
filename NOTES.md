# Notes

## Rules that must always hold
1. Every ballot is revealed exactly once and unchanged, so the final totals never depend on the
   order.
2. No entry is called the winner while the remaining points could still overturn its lead. The
   script says DECIDED at the very mark that makes the winner certain, never sooner and never later.
3. On every frame, the board is in order of points, and ties follow the organizer's stated rule.
4. A judge whose slot is fixed is revealed in that slot.
5. A spoiled ballot is never counted, repaired or skipped: the host is told, and nothing is made. So
   no show is ever made in which a judge gives points to their own entry.
6. No judge is counted twice under names that match by README.md's rule.
7. No other order that keeps the fixed slots would leave the winner in doubt for longer. So a faster
   search never decides the result sooner.
8. The animation and the host's script tell the same story at the same times. In a live show, they
   agree on every cue's number instead.
9. A live show never shows anything from a cue that the host hasn't reached, however long they wait.
10. A cue at rest looks the same however it was reached, so going back and forward never counts a
    mark twice or loses one.
11. Every figure in a "Still open" note is true of the rivals that it's given for.

## Other rules

### The contest file
- A contest has at least two entries and one judge. A mark is a whole number from 1 to 4,294,967,295.
- A line ends at LF, CR LF, a lone CR or any other of Unicode's line breaks, and so does a comment.
- The invisible characters are those that Unicode calls default ignorable. A title or a name keeps
  them when it's shown, but one that has nothing else is missing.
- An accent is built into a letter if Unicode takes the letter apart so, as with `й` but not `ø` or
  `ł`. Greek's iota subscript is an accent, so `ᾳ` matches `α` and not `ΑΙ`.
- Ballots are checked only once the rest of the file is right, and so are the names on `own:` lines.
- A judge with too few entries left for their marks has no message of their own: they're told of a
  missing mark, or of a vote that isn't allowed.

### The board and the order
- The board is reordered after each mark. Equal marks, as in `points: 3 1 1`, arrive together.
- The tie rule sees only the marks that have been read out. It also orders the opening board, where
  all have 0. Entries that share a place are listed in the order that they performed.
- The winner is certain once the least that it can end with is more than the most that any rival
  can. That's what the brief's "everything still to be awarded" is taken to mean.
  - At most, an entry gets the top mark from each judge who may vote for it and hasn't yet named it
    or finished.
  - At least, it gets the lowest unread mark from each of those judges who has just as many marks as
    entries that they may vote for. The board doesn't show such points, so the certain winner may be
    behind on it.
  - A rival that could draw level keeps the result open, even if the tie rule would go against it.
    So a final tie on points is decided only at the end.
- A lead change is a whole ballot, after the first, that puts an entry in first place or a share of
  it that wasn't there before.
- For a large jury, the search has a fixed amount of work to spend on lead changes, which covers
  settling ties. The times in README.md are fast enough.

### The script
- A "Still open" note names the rivals that could catch the leader, in the board's order, or counts
  them if there are more than three. If they can all get the same amount, above 0, it says "with up
  to 6 more each". Otherwise each has its figure, as in "Birch (6 more at most)", and a count has the
  largest. A figure of 0 reads "(level)".
- If the winner is bound to get more points, the DECIDED notes say what it's bound to reach.
- The script also notes when the margin exceeds all the unread points added up, which is never
  before DECIDED.
- The pace is from 100ms to 60s. The script's times have as many decimals as it needs, up to three.

### The screen
- A viewer that can't animate shows the opening board.
- A live mark flies at once, with no drumroll. Its row's flash fades as the rows slide, so that
  nothing changes once they rest. The judge and their marks stay until the next heading or the winner.
- A press during a movement completes it, and then does its own job. A held key is one press. Keys
  with Ctrl, Alt or Command are left to the browser, but Shift makes no difference.
- The winner at rest has no confetti. It falls only when Forward reaches that cue, and another
  Forward lets it go on falling.
- A live show's address names a cue by digits alone. Any other ending, or none, shows cue 0 and
  becomes `#0`. Presses add nothing to the browser's history.

### The outputs
- An output may not be the contest file or the other output, and that includes a printed script that
  is redirected there. Otherwise it replaces what's there.
- A saved script can be read only by its owner.
- The animation is saved first, so it may be new even though the exit code is 3, or 2 if only saving
  it showed that both outputs lead to one file. The warning about an older script is given in just
  those cases, whether the script was to be saved or printed.
