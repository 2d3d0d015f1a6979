# Notes

## Open questions
- **Do the points that the leader is bound to get count toward its lead?** If every ballot gives
  every entry a mark, as with two entries and `points: 2 1`, the result can be certain before the
  margin exceeds what a rival can still get. The brief speaks only of the margin, so they don't
  count, and "open" in rule 6 means "before the DECIDED mark". Only the script's note on who could
  catch up counts them. If they counted everywhere, DECIDED would come a judge or more sooner in
  about 1 in 7 random contests in which 9 judges rank 4 entries, and in 1 in 10 another order would
  keep the result in real doubt for longer.

## Rules that must always hold
1. Every ballot is revealed exactly once and unchanged, so the final totals never depend on the
   order.
2. No entry is called the winner while the remaining points could still overturn its lead.
3. On every frame, the board is in order of points, and ties follow the organizer's stated rule.
4. A judge whose slot is fixed is revealed in that slot.
5. A spoiled ballot is never counted, repaired or skipped: the host is told, and nothing is made.
6. No other order of the judges would have kept the result open longer.
7. The animation and the host's script tell the same story at the same times.

## Other rules
- A judge's marks are read out from the lowest to the highest, and the board is reordered after
  each. Equal marks, as in `points: 3 1 1`, arrive together.
- The brief's "everything still to be awarded" is what a rival can still get. The script also notes
  when the margin exceeds all the unread points added up, which is never earlier.
- A rival can still get the top mark from each unread ballot, and from the one that's being read
  unless it has had its mark from that judge.
- A lead that a rival could only equal is still open, even if the tie rule would favor the leader.
  So a final tie on points is decided only at the end.
- The tie rule sees only the marks that have been read out. It also orders the opening board, where
  all have 0. Entries that share a place are listed in the order that they performed.
- A late decision comes before lead changes, which only choose among the orders that have it.
- A jury of hundreds needs the latest decision, but not the most lead changes. The search has a
  fixed amount of work to spend on those, and the times in README.md are fast enough.
- A lead change is a whole ballot, after the first, that puts an entry in first place or a share of
  it that wasn't there before.
- The animation names the winner only after the last mark, even if the result was decided sooner. A
  viewer that can't animate shows the opening board.
- A saved script can be read only by its owner.
- A line ends at LF, CR LF, a lone CR or any other of Unicode's line breaks, and so does a comment.
- Names match whatever their case, spacing and invisible characters. No two entries, or two judges,
  may have the same one.
- A contest has at least two entries and one judge. A mark is a whole number from 1 to 4,294,967,295.
- Ballots are checked only once the rest of the file is right.
- The pace is from 100ms to 60s. The script's times have as many decimals as it needs, up to three.
- An output may not be the contest file or the other output, and that includes a printed script that
  is redirected there. Otherwise it replaces what's there.
- The animation is saved first, so it may be new even though the exit code is 3, or 2 if only saving
  it showed that both outputs lead to one file. Just when it's saved and the script then isn't saved
  or printed, a line after the error says that an older script may not match it.
