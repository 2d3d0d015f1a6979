# Notes

## Open questions
- **What is "everything still to be awarded"?** It could be all that a rival can still get, or
  every point on every unread ballot added up. The first is what can overturn a lead, so the
  script's DECIDED mark and the search use it. The script also marks the second, which is never
  earlier.
- **Which comes first, lead changes or a late decision?** The brief asks for both, and opens with
  "keep the result open as long as it can". So the latest decision wins, and lead changes choose
  among the orders that have it.

## Rules that must always hold
1. Every ballot is revealed exactly once and unchanged, so the final totals never depend on the
   order.
2. No entry is called the winner while the remaining points could still overturn its lead.
3. On every frame, the board is in order of points, and ties follow the organizer's stated rule.
4. A judge whose slot is fixed is revealed in that slot.
5. A spoiled ballot is never counted, repaired or skipped: the host is told, and nothing is made.
6. No other order of the judges would have kept the result open longer.
7. The animation and the host's script tell the same story at the same times.
