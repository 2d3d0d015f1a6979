# Reviews

## 2027-01-09, of 99d271d
Two bugs, and neither is likely in an English village. I found no fault in the totals, the ties, the
order, the mark that DECIDED comes at, or `own:` lines.

### Bugs
**1. A Turkish judge's name in capitals is counted as another judge, which can change the winner.**

    title: T
    points: 1
    ties: performed first
    entry: Ash
    entry: Birch
    judge: North
    1 Ash
    judge: Aydın
    1 Birch
    judge: AYDIN
    1 Birch

- Right: exit code 1, with `the judge "AYDIN" is already on line 8`, as for `Aydin` and `AYDIN`, or
  `Zoë` and `ZOË`. NOTES.md says that names match whatever their case, and that no two judges may
  have the same one. With the ballot counted once, Ash wins on the tie rule.
- Seen: no warning, and `THE WINNER: Birch with 2 points, 1 ahead of Ash.` `Ali` and `ALİ` do the
  same. It also refuses a sound ballot: a vote for `IŞIK` "isn't an entry" below `entry: Işık`.

**2. With many entries, a 17th judge makes a run some 50 times slower, and it can take minutes.**
`python3 make.py 500 17 > big.txt` makes the input, which I ran with `--svg` and `--script`:

    import sys
    entries, judges = map(int, sys.argv[1:])
    marks = [12, 10, 8, 7, 6, 5, 4, 3, 2, 1]
    print("title: T\npoints:", *marks, "\nties: countback, most judges, performed first")
    for entry in range(entries): print(f"entry: Song {entry}")
    for judge in range(judges):
        print(f"judge: Judge {judge}")
        for at, mark in enumerate(marks): print(mark, f"Song {(judge + at) % entries}")

| Entries | 16 judges | 17 judges |
|-|-|-|
| 100 | 0.3 s | 14 s |
| 300 | 0.8 s | 46 s |
| 500 | 1.4 s | 79 s |
| 1,000 | 2.9 s | 125 s |

- Right: a few seconds. README.md gives three to five for 100 entries and 1,000 judges, and warns
  only of large juries. NOTES.md says that the search has a fixed amount of work. Nothing limits the
  number of entries.
- Seen: the times above, with nothing printed meanwhile. Random ballots are as slow (15 s, 45 s, 85 s
  and 183 s), so it doesn't take a contrived contest, though minutes take hundreds of entries.

### For the owner to decide
- Should ' and ’ be the same in a name? `The Women's Institute` and `The Women’s Institute` are two
  judges, so in bug 1's file that ballot counts twice too, with no warning. A phone or a word
  processor makes this change by itself. A vote that's spelled the other way is refused.
- Should DECIDED always give the reason "No way of casting the unread marks can change the winner"?
  Its other reason can be untrue as it stands. With `points: 3 1`, let Ash have 7, Birch 5 and two
  others 0 before a last judge who has `own: Birch`. The script says "The lead now exceeds everything
  that a rival can still be awarded" and "2 ahead of Birch", and then another entry gets 3. The mark
  and the winner are right.
- On the first open question in NOTES.md: the note can also read "with up to 0 more each, Birch
  could catch up", when Birch is level with the leader and is the last judge's own.
- Should a file be able to say how many judges there are? The village example, cut off just above its
  last `judge:` line, gives a show with no warning. The only sign is "OF 8" in the headings.
- Should `#` start a comment in the middle of a line? `judge: South # late` is accepted, and the
  remark becomes part of the name that the hall sees.
- Should a name without spaces wrap? An 18-character Japanese winner is 17 units high on the gold
  panel, where a short name gets 84, and so about half the size of its own row on the board.

### What I tried
- 3,240 random contests against a brute force of my own over every sound ballot, with `own:` lines,
  fixed slots, repeated marks and every tie rule. Totals, places, lead changes and DECIDED all
  matched. The 3,000 with up to 6 judges also had the best of all orders. The 240 with 17 to 26
  judges all passed the program's own check of the order.
- Odd text: markup, `]]>`, U+FFFF, right-to-left and invisible names, names like `12 Monkeys` and
  `judge: X`, a 3,000-letter name, a byte-order mark, UTF-16, the largest mark, a file given twice or
  cut short, and the script piped back in. Every SVG that was made was well-formed.
- Outputs that reach the ballots or each other by links and redirects, a full disk, a folder, and
  four runs at once. No ballots were lost, and the script never reached the animation.
- A live show in Chromium, cue by cue against its script at four paces from 100ms to 60s, some odd
  addresses, and stills of three shows. I tried no other browser.
