# Reviews

## 2027-01-09, of 99d271d
Two bugs, and neither is likely in an English village. I found no fault in the totals, the ties, the
order, the mark that DECIDED comes at, or `own:` lines.

### Bugs
**1. A Turkish judge's name in capitals is counted as another judge, which can change the winner.**

    title: T
    points: 1
    ties: performed first
    entry: Ash
    entry: Birch
    judge: North
    1 Ash
    judge: Aydın
    1 Birch
    judge: AYDIN
    1 Birch

- Right: exit code 1, with `the judge "AYDIN" is already on line 8`, as for `Aydin` and `AYDIN`, or
  `Zoë` and `ZOË`. NOTES.md says that names match whatever their case, and that no two judges may
  have the same one. With the ballot counted once, Ash wins on the tie rule.
- Seen: no warning, and `THE WINNER: Birch with 2 points, 1 ahead of Ash.` `Ali` and `ALİ` do the
  same. It also refuses a sound ballot: a vote for `IŞIK` "isn't an entry" below `entry: Işık`.

**2. With many entries, a 17th judge makes a run some 50 times slower, and it can take minutes.**
`python3 make.py 500 17 > big.txt` makes the input, which I ran with `--svg` and `--script`:

    import sys
    entries, judges = map(int, sys.argv[1:])
    marks = [12, 10, 8, 7, 6, 5, 4, 3, 2, 1]
    print("title: T\npoints:", *marks, "\nties: countback, most judges, performed first")
    for entry in range(entries): print(f"entry: Song {entry}")
    for judge in range(judges):
        print(f"judge: Judge {judge}")
        for at, mark in enumerate(marks): print(mark, f"Song {(judge + at) % entries}")

| Entries | 16 judges | 17 judges |
|-|-|-|
| 100 | 0.3 s | 14 s |
| 300 | 0.8 s | 46 s |
| 500 | 1.4 s | 79 s |
| 1,000 | 2.9 s | 125 s |

- Right: a few seconds. README.md gives three to five for 100 entries and 1,000 judges, and warns
  only of large juries. NOTES.md says that the search has a fixed amount of work. Nothing limits the
  number of entries.
- Seen: the times above, with nothing printed meanwhile. Random ballots are as slow (15 s, 45 s, 85 s
  and 183 s), so it doesn't take a contrived contest, though minutes take hundreds of entries.

### For the owner to decide
- Should ' and ’ be the same in a name? `The Women's Institute` and `The Women’s Institute` are two
  judges, so in bug 1's file that ballot counts twice too, with no warning. A phone or a word
  processor makes this change by itself. A vote that's spelled the other way is refused.
- Should DECIDED always give the reason "No way of casting the unread marks can change the winner"?
  Its other reason can be untrue as it stands. With `points: 3 1`, let Ash have 7, Birch 5 and two
  others 0 before a last judge who has `own: Birch`. The script says "The lead now exceeds everything
  that a rival can still be awarded" and "2 ahead of Birch", and then another entry gets 3. The mark
  and the winner are right.
- On the first open question in NOTES.md: the note can also read "with up to 0 more each, Birch
  could catch up", when Birch is level with the leader and is the last judge's own.
- Should a file be able to say how many judges there are? The village example, cut off just above its
  last `judge:` line, gives a show with no warning. The only sign is "OF 8" in the headings.
- Should `#` start a comment in the middle of a line? `judge: South # late` is accepted, and the
  remark becomes part of the name that the hall sees.
- Should a name without spaces wrap? An 18-character Japanese winner is 17 units high on the gold
  panel, where a short name gets 84, and so about half the size of its own row on the board.

### What I tried
- 3,240 random contests against a brute force of my own over every sound ballot, with `own:` lines,
  fixed slots, repeated marks and every tie rule. Totals, places, lead changes and DECIDED all
  matched. The 3,000 with up to 6 judges also had the best of all orders. The 240 with 17 to 26
  judges all passed the program's own check of the order.
- Odd text: markup, `]]>`, U+FFFF, right-to-left and invisible names, names like `12 Monkeys` and
  `judge: X`, a 3,000-letter name, a byte-order mark, UTF-16, the largest mark, a file given twice or
  cut short, and the script piped back in. Every SVG that was made was well-formed.
- Outputs that reach the ballots or each other by links and redirects, a full disk, a folder, and
  four runs at once. No ballots were lost, and the script never reached the animation.
- A live show in Chromium, cue by cue against its script at four paces from 100ms to 60s, some odd
  addresses, and stills of three shows. I tried no other browser.

## 2027-01-09, a second review, of c5ee125
Two small bugs, both in reading the file. The code hasn't changed since the review above, so its two
are still open. I found no fault in the order, the totals, the ties or the board on the screen.

### Bugs
**1. A judge's name with a space left out is counted as another judge, which can change the winner.**

    title: T
    points: 1
    ties: performed first
    entry: Ash
    entry: Birch
    judge: North
    1 Ash
    judge: J. R. Hartley
    1 Birch
    judge: J.R. Hartley
    1 Birch

- Right: exit code 1, with `the judge "J.R. Hartley" is already on line 8`. NOTES.md says that names
  match "whatever their case, spacing and invisible characters", and these differ only in spacing.
  With the ballot counted once, Ash wins on the tie rule. If the owner wants `Jo Ann` and `Joann` to
  be two judges, then it's that line of NOTES.md that's wrong.
- Seen: no warning, and `THE WINNER: Birch with 2 points, 1 ahead of Ash.` `山田 太郎` and `山田太郎`
  do the same. A vote for `J.R. Hartley` "isn't an entry" below `entry: J. R. Hartley`.

**2. Joining ballots that were saved with a byte-order mark gives errors that are untrue.** Some
Windows editors put that invisible mark at the start of a file.

    printf 'title: T\npoints: 1\nties: performed first\nentry: Ash\nentry: Birch\n' > top.txt
    printf '\357\273\277judge: North\n1 Ash\n' > north.txt
    cat top.txt north.txt > all.txt

- Right: a show that Ash wins, as with `cat north.txt top.txt`, or else a message that names the
  invisible character. The file looks sound, and the host can't tell from these what to mend.
- Seen: exit code 1, so nothing wrong is made, and:

      scoreboard: there's no `judge:` line
      scoreboard: line 6: `judge:` isn't one of title, points, ties, entry, judge, slot and own
      scoreboard: line 7: a vote needs a `judge:` above it

  A vote that starts with a left-to-right mark (U+200E), or a line with only a zero-width space, gets
  ``expected a line such as `entry: NAME` or `12 NAME` ``.

### More inputs for the first review's bugs
- Its bug 1 happens in Greek too, where capitals drop their accents: `Νίκος` and `ΝΙΚΟΣ` are two judges.
- Its bug 2 doesn't need many entries if the lead is often tied. With `points: 1` and
  `ties: countback, performed first`, 30 entries and random ballots took 0.2 s with 16 judges and 9 s
  with 17. With as many entries as judges, and one vote for each, 16 took 0.2 s, 17 took 14 s, 40 took
  36 s and 100 took 105 s. README.md gives "up to a minute" for 100 level entries and 1,000 judges.

### For the owner to decide
- Should an `own:` line that's set apart from one ballot, and sits just above the next `judge:` line,
  be queried? It goes to the judge above, as README.md says. So a blank line and then `own: Birch`,
  `judge: South`, `1 Birch` makes a show in which South votes for Birch, unless the judge above did
  too. The only sign is that the script's note is under the other judge.
- Should the flags of England, Scotland and Wales tell names apart? As emoji they differ only in
  invisible characters, so `Choir` with England's and `Choir` with Scotland's are refused as one entry.

### What I tried
- The order, for juries that the first review didn't compare. 400 contests with 7 to 12 judges,
  `own:` lines and fixed slots matched a search of my own in lateness, lead changes and closeness, and
  gave the same script twice. In 40 with 17 judges, fixing any one judge first never gave a later
  decision or more lead changes. 554 with 17 to 45 judges kept their slots and totals, and none crashed.
- Rule 12 of NOTES.md: on 300 files with no `own:` line, timed and live, the script and the SVG were
  byte for byte those of a build of b0c82bb.
- The board in Chromium, with up to 40 entries, against places and totals that I worked out from the
  script. 600 jumps among the cues of 40 live shows matched, and so did the ends of 12 timed shows
  that played on the real clock through a stall. I tried no other browser.
- A live show that was frozen, printed, left and returned to, pressed 520 times in a rush, and put in
  `<img>`, `<object>` and a sandboxed frame. It never ran on. After the rush, its address was out of
  date for some seconds.
- Odd paces, a Latin-1 file, devices as outputs, `..` through a link, and a script saved over a file
  that all could read.
- Times for 3,000 entries, 10,000 judges and ballots that rank 300 entries, each under 10 s. The
  slowest without ties was 46 s, for 26 entries and 1,000 judges with only the first and last 8 free.
