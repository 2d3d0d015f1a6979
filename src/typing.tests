// Contest files as people really type, paste and join them, run through the real main.
import server/scenarios
import ./command { expect_refusal, expect_script }
import ./sample_files { harvest, harvest_header, trees }

test "a judge who is entered under two spellings is refused" with scenarios {
  (first, second) = each(
    ("The Women's Institute", "The Women’s Institute"),
    ("J. R. Hartley", "J.R. Hartley"),
    ("Aydın", "AYDIN"),
    ("Νίκος", "ΝΙΚΟΣ"),
    ("Zoë", "Zoe"),
  )
  source = harvest(
    "1",
    trees(2),
    ["judge: North; 1 Ash", "judge: {first}; 1 Birch", "judge: {second}; 1 Birch"],
    ties: "performed first",
  )
  expect_refusal(source, "line 10: the judge \"{second}\" is already on line 8")
}

test "a vote may spell its entry another way, and names are shown as they were entered"
    with scenarios {
  source = harvest(
    "3 1",
    ["Zoë Appleyard", "Işık", "Νίκος", "J. R. Hartley", `Tom's "Big" Band`, "Ali"],
    [
      "judge: ハン; slot: 1; own: ALİ; 3 ZOE APPLEYARD; 1 IŞIK",
      "judge: パン; slot: 2; 3 ΝΙΚΟΣ; 1 J.R.Hartley",
      "judge: South; slot: 3; 3 Tom’s “Big” Band; 1 Zoe\u{308} Appleyard",
    ],
  )
  expect_script("", source, """
    PRIVATE: THE HOST'S SCRIPT GIVES AWAY THE RESULT

    Harvest Songs
    Ties: more of the highest marks, then performed first.
    The lead changes 0 times, and the result is open until 0:36.
    Times count from the start of the animation. Notes in brackets are for you alone.

      0:04  JUDGE 1 OF 3: ハン (fixed slot)
            [May not vote for Ali.]
      0:08    1 point to Işık
      0:12    3 points to Zoë Appleyard
            In the lead: Zoë Appleyard with 3 points, 2 ahead of Işık.
            [Still open: with up to 6 more each, 5 entries could catch up.]

      0:16  JUDGE 2 OF 3: パン (fixed slot)
      0:20    1 point to J. R. Hartley
      0:24    3 points to Νίκος
            In the lead: Zoë Appleyard with 3 points, level with Νίκος but ahead by the tie rule (performed first).
            [Still open: with up to 3 more each, 5 entries could catch up.]

      0:28  JUDGE 3 OF 3: South (fixed slot)
      0:32    1 point to Zoë Appleyard
      0:36    3 points to Tom's "Big" Band
            [*** DECIDED *** The lead now exceeds everything that a rival can still be awarded.]
            [Zoë Appleyard has 4, and nobody else can pass 3. You may name the winner.]

      0:40  THE WINNER: Zoë Appleyard with 4 points, 1 ahead of Νίκος.

            1.  Zoë Appleyard     4
            2.  Νίκος             3
            3.  Tom's "Big" Band  3
            4.  Işık              1
            5.  J. R. Hartley     1
            6.  Ali               0

    """)
}

test "joined files and pasted lines are read as they look" with scenarios {
  source = """
    \u{feff}title: Harvest Songs
    points: \u{200e}12 1
    ties: \u{200e}countback, performed first
    entry: Ash
    entry: Birch
    entry: Cedar
    \u{feff}judge: North
    slot: \u{200e}first
    \u{200e}1 Ash
    1\u{200b}2 Birch
    \u{200b}
    \u{feff}# East's ballot
    judge\u{200e}: East
    slot: 2
    12 Ash
    1 Cedar
    """
  expect_script("", source, """
    PRIVATE: THE HOST'S SCRIPT GIVES AWAY THE RESULT

    Harvest Songs
    Ties: more of the highest marks, then performed first.
    The lead changes 1 time, and the result is open until 0:24.
    Times count from the start of the animation. Notes in brackets are for you alone.

      0:04  JUDGE 1 OF 2: North (fixed slot)
      0:08    1 point to Ash
      0:12    12 points to Birch
            In the lead: Birch with 12 points, 11 ahead of Ash.
            [Still open: with up to 12 more each, Ash and Cedar could catch up.]

      0:16  JUDGE 2 OF 2: East (fixed slot)
      0:20    1 point to Cedar
      0:24    12 points to Ash
            [*** DECIDED *** The lead now exceeds everything that a rival can still be awarded.]
            [Ash has 13, and nobody else can pass 12. You may name the winner.]

      0:28  THE WINNER: Ash with 13 points, 1 ahead of Birch.

            1.  Ash    13
            2.  Birch  12
            3.  Cedar   1

    """)
}

test "an `own:` or `slot:` line just above its judge doesn't go to the judge before"
    with scenarios {
  stray = each("own: Birch", "slot: last")
  source = harvest_header("1", trees(2), ties: "performed first") + """

    judge: North
    1 Ash

    {stray}
    judge: South
    1 Birch

    judge: East
    1 Birch
    """
  expect_refusal(
    source,
    "line 10: this is set apart from North's ballot: put it below the `judge:` line that it's for",
  )
}

test "in any other layout, those lines belong to the judge above" with scenarios {
  source = harvest_header("3 1", trees(4)) + """

    judge: North
    1 Ash
    3 Birch

    own: Cedar
    slot: first

    # East's ballot
    judge: East

    slot: 2
    1 Ash
    3 Cedar
    own: Birch
    judge: South
    3 Ash
    1 Cedar

    slot: last
    """
  expect_script("", source, """
    PRIVATE: THE HOST'S SCRIPT GIVES AWAY THE RESULT

    Harvest Songs
    Ties: more of the highest marks, then performed first.
    The lead changes 1 time, and the result is open until 0:36.
    Times count from the start of the animation. Notes in brackets are for you alone.

      0:04  JUDGE 1 OF 3: North (fixed slot)
            [May not vote for Cedar.]
      0:08    1 point to Ash
      0:12    3 points to Birch
            In the lead: Birch with 3 points, 2 ahead of Ash.
            [Still open: with up to 6 more each, Ash, Cedar and Damson could catch up.]

      0:16  JUDGE 2 OF 3: East (fixed slot)
            [May not vote for Birch.]
      0:20    1 point to Ash
      0:24    3 points to Cedar
            In the lead: Birch with 3 points, level with Cedar but ahead by the tie rule (performed first).
            [Still open: with up to 3 more each, Cedar, Ash and Damson could catch up.]

      0:28  JUDGE 3 OF 3: South (fixed slot)
      0:32    1 point to Cedar
      0:36    3 points to Ash
            [*** DECIDED *** The lead now exceeds everything that a rival can still be awarded.]
            [Ash has 5, and nobody else can pass 4. You may name the winner.]

      0:40  THE WINNER: Ash with 5 points, 1 ahead of Cedar.

            1.  Ash     5
            2.  Cedar   4
            3.  Birch   3
            4.  Damson  0

    """)
}
