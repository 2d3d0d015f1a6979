# Notes

## Open questions
None.

## Rules that must always hold
1. Every ballot is revealed exactly once and unchanged, so the final totals never depend on the
   order.
2. No entry is called the winner while the remaining points could still overturn its lead.
3. On every frame, the board is in order of points, and ties follow the organizer's stated rule.
4. A judge whose slot is fixed is revealed in that slot.
5. A spoiled ballot is never counted, repaired or skipped: the host is told, and nothing is made.
6. No other order that keeps the fixed slots would leave the winner in doubt for longer. So a faster
   search never decides the result sooner.
7. The animation and the host's script tell the same story at the same times. In a live show, they
   agree on every cue's number instead.
8. The script says DECIDED at the very mark that makes the winner certain, never sooner and never
   later.
9. A live show never shows anything from a cue that the host hasn't reached, however long they wait.
10. A cue at rest looks the same however it was reached, so going back and forward never counts a
    mark twice or loses one.
11. No show is ever made in which a judge gives points to their own entry.
12. A sound file with no `own:` line, and at most 16 judges whose slots are free, gives exactly the
    script and the animation that it did before there were such lines.
13. No judge is counted twice under names that match by README.md's rule.
14. Every figure in a "Still open" note is true of the rivals that it's given for.

## Other rules
- A judge's marks are read out from the lowest to the highest, and the board is reordered after
  each. Equal marks, as in `points: 3 1 1`, arrive together.
- The brief's "everything still to be awarded" is what a rival can still get. The script also notes
  when the margin exceeds all the unread points added up, which is never earlier.
- A rival can still get the top mark from each unread ballot, and from the one that's being read
  unless it has had its mark from that judge. It can get nothing from a judge whose own entry it is,
  since that ballot wouldn't be sound. So `own:` lines can bring DECIDED forward, and change the
  order.
- A judge with just as many marks as entries that they may vote for has to mark all of those. Each
  is sure of the lowest mark if that ballot isn't yet begun, or of its lowest unread mark if it's
  being read and hasn't named it. The board shows only the points that have been read out, so the
  certain winner may be behind on it.
- Where `own:` lines alone settle a contest, DECIDED is at the first mark.
- A "Still open" note names the rivals that could catch the leader, in the board's order, or counts
  them if there are more than three. If they can all get the same amount, above 0, it says "with up
  to 6 more each". Otherwise each has its figure, as in "Birch (6 more at most)", and a count has the
  largest. A figure of 0 reads "(level)".
- If the winner is bound to get more points, the DECIDED notes say what it's bound to reach.
- If a rival could still draw level, the result is open, even if the tie rule would go against that
  rival. So a final tie on points is decided only at the end.
- The tie rule sees only the marks that have been read out. It also orders the opening board, where
  all have 0. Entries that share a place are listed in the order that they performed.
- A late decision comes before lead changes, which only choose among the orders that have it.
- A jury of hundreds needs the latest decision, but not the most lead changes. The search has a
  fixed amount of work to spend on those, which covers settling ties, and the times in README.md are
  fast enough.
- A lead change is a whole ballot, after the first, that puts an entry in first place or a share of
  it that wasn't there before.
- The animation names the winner only after the last mark, even if the result was decided sooner. A
  viewer that can't animate shows the opening board.
- `--live` changes neither the order of the judges nor the mark that decides the result. Nothing on
  the screen hints at DECIDED.
- A live mark flies at once, with no drumroll. Its row's flash fades as the rows slide, so that
  nothing changes once they rest. The judge and their marks stay until the next heading or the winner.
- A press during a movement completes it, and then does its own job. A held key is one press. Keys
  with Ctrl, Alt or Command are left to the browser, but Shift makes no difference.
- The winner at rest has no confetti. It falls only when Forward reaches that cue, and another
  Forward lets it go on falling.
- A live show's address names a cue by digits alone. Any other ending, or none, shows cue 0 and
  becomes `#0`. Presses add nothing to the browser's history.
- A saved script can be read only by its owner.
- A line ends at LF, CR LF, a lone CR or any other of Unicode's line breaks, and so does a comment.
- The invisible characters are those that Unicode calls default ignorable. A title or a name keeps
  them when it's shown, but one that has nothing else is missing.
- An accent is built into a letter if Unicode takes the letter apart so, as with `й` but not `ø` or
  `ł`. Greek's iota subscript is an accent, so `ᾳ` matches `α` and not `ΑΙ`.
- A contest has at least two entries and one judge. A mark is a whole number from 1 to 4,294,967,295.
- Ballots are checked only once the rest of the file is right, and so are the names on `own:` lines.
- An `own:` line covers the votes above it too. A judge with too few entries left for their marks has
  no message of their own: they're told of a missing mark, or of a vote that isn't allowed.
- The pace is from 100ms to 60s. The script's times have as many decimals as it needs, up to three.
- An output may not be the contest file or the other output, and that includes a printed script that
  is redirected there. Otherwise it replaces what's there.
- The animation is saved first, so it may be new even though the exit code is 3, or 2 if only saving
  it showed that both outputs lead to one file. Just when it's saved and the script then isn't saved
  or printed, a line after the error says that an older script may not match it.
