// Whole scripts, word for word.
import server/scenarios
import ./command { expect_script }
import ./contest_file
import ./sample_files { harvest, harvest_header, trees }
import ./staging { script_in_file_order }

// Timed shows.

test "a whole script" {
  source = harvest("3 1", trees(3), [
    "judge: J1; 3 Birch; 1 Ash",
    "judge: J2; 3 Ash; 1 Cedar",
    "judge: J3; 3 Ash; 1 Cedar",
    "judge: J4; 3 Cedar; 1 Ash",
  ])
  expect script_in_file_order(contest_file.parse(source)) == """
    PRIVATE: THE HOST'S SCRIPT GIVES AWAY THE RESULT

    Harvest Songs
    Ties: more of the highest marks, then performed first.
    The lead changes 1 time, and the result is open until 0:18.
    Times count from the start of the animation. Notes in brackets are for you alone.

      0:02  JUDGE 1 OF 4: J1
      0:04    1 point to Ash
      0:06    3 points to Birch
            In the lead: Birch with 3 points, 2 ahead of Ash.
            [Still open: with up to 9 more each, Ash and Cedar could catch up.]

      0:08  JUDGE 2 OF 4: J2
      0:10    1 point to Cedar
      0:12    3 points to Ash
            NEW LEADER: Ash with 4 points, 1 ahead of Birch.
            [Still open: with up to 6 more each, Birch and Cedar could catch up.]

      0:14  JUDGE 3 OF 4: J3
      0:16    1 point to Cedar
      0:18    3 points to Ash
            [*** DECIDED *** The lead now exceeds everything that a rival can still be awarded.]
            [Ash has 7, and nobody else can pass 6. You may name the winner.]
            In the lead: Ash with 7 points, 4 ahead of Birch.

      0:20  JUDGE 4 OF 4: J4
      0:22    1 point to Ash
            [The margin of 5 now exceeds the 3 points left for all entries together.]
      0:24    3 points to Cedar

      0:26  THE WINNER: Ash with 8 points, 3 ahead of Cedar.

            1.  Ash    8
            2.  Cedar  5
            3.  Birch  3

    """
}

test "the lead may change at every turn, and by either step of the tie rule" with scenarios {
  ballots = [
    "judge: North; slot: 1; 2 Ash; 1 Birch",
    "judge: East; slot: 2; 1 Birch; 2 Cedar",
    "judge: South; slot: 3; 1 Ash; 2 Damson",
    "judge: West; slot: 4; 1 Cedar; 2 Damson",
    "judge: Mill; slot: 5; 1 Ash; 2 Birch",
  ]
  source = harvest("2 1", trees(4), ballots, ties: "most judges, performed last")
  expect_script("", source, """
    PRIVATE: THE HOST'S SCRIPT GIVES AWAY THE RESULT

    Harvest Songs
    Ties: points from more judges, then performed last.
    The lead changes 4 times, and the result is open until 1:04.
    Times count from the start of the animation. Notes in brackets are for you alone.

      0:04  JUDGE 1 OF 5: North (fixed slot)
      0:08    1 point to Birch
      0:12    2 points to Ash
            In the lead: Ash with 2 points, 1 ahead of Birch.
            [Still open: with up to 8 more each, Birch, Damson and Cedar could catch up.]

      0:16  JUDGE 2 OF 5: East (fixed slot)
      0:20    1 point to Birch
      0:24    2 points to Cedar
            NEW LEADER: Birch with 2 points, level with Cedar but ahead by the tie rule (points from more judges).
            [Still open: with up to 6 more each, Cedar, Ash and Damson could catch up.]

      0:28  JUDGE 3 OF 5: South (fixed slot)
      0:32    1 point to Ash
      0:36    2 points to Damson
            NEW LEADER: Ash with 3 points, 1 ahead of Birch.
            [Still open: with up to 4 more each, Birch, Damson and Cedar could catch up.]

      0:40  JUDGE 4 OF 5: West (fixed slot)
      0:44    1 point to Cedar
      0:48    2 points to Damson
            NEW LEADER: Damson with 4 points, 1 ahead of Cedar.
            [Still open: with up to 2 more each, Cedar, Ash and Birch could catch up.]

      0:52  JUDGE 5 OF 5: Mill (fixed slot)
      0:56    1 point to Ash
      1:00    2 points to Birch

      1:04  THE WINNER: Birch with 4 points, level with Ash but ahead by the tie rule (performed last).
            [*** DECIDED *** only now, by the tie rule.]

            1.  Birch   4
            2.  Ash     4
            3.  Damson  4
            4.  Cedar   3

    """)
}

test "drawing level in a shared place makes new leaders, and times may need decimals"
    with scenarios {
  ballots = [
    "judge: North; slot: 1; 3 Ash; 1 Birch",
    "judge: East; slot: 2; 1 Ash; 3 Birch",
    "judge: South; slot: 3; 3 Birch; 1 Cedar",
    "judge: West; slot: 4; 1 Ash; 3 Cedar",
  ]
  source = harvest("3, 1", trees(5), ballots, ties: "shared place").replace("\n", "\r\n")
  expect_script("--pace 1250ms", source, """
    PRIVATE: THE HOST'S SCRIPT GIVES AWAY THE RESULT

    Harvest Songs
    Ties: the place is shared.
    The lead changes 1 time, and the result is open until 0:27.50.
    Times count from the start of the animation. Notes in brackets are for you alone.

      0:02.50  JUDGE 1 OF 4: North (fixed slot)
      0:05.00    1 point to Birch
      0:07.50    3 points to Ash
               In the lead: Ash with 3 points, 2 ahead of Birch.
               [Still open: with up to 9 more each, 4 entries could catch up.]

      0:10.00  JUDGE 2 OF 4: East (fixed slot)
      0:12.50    1 point to Ash
      0:15.00    3 points to Birch
               NEW LEADER: Ash and Birch with 4 points each, sharing first place.
               [Still open: with up to 6 more each, 4 entries could catch up.]

      0:17.50  JUDGE 3 OF 4: South (fixed slot)
      0:20.00    1 point to Cedar
      0:22.50    3 points to Birch
               In the lead: Birch with 7 points, 3 ahead of Ash.
               [Still open: with up to 3 more each, Ash could catch up.]

      0:25.00  JUDGE 4 OF 4: West (fixed slot)
      0:27.50    1 point to Ash
               [*** DECIDED *** The lead now exceeds everything that a rival can still be awarded.]
               [Birch has 7, and nobody else can pass 5. You may name the winner.]
      0:30.00    3 points to Cedar

      0:32.50  THE WINNER: Birch with 7 points, 2 ahead of Ash.

               1.  Birch   7
               2.  Ash     5
               3.  Cedar   4
               4.  Damson  0
               4.  Elm     0

    """)
}

// Live shows.

test "each cue has a number in place of its time" with scenarios {
  source = harvest("3 1", trees(3), [
    "judge: North; slot: 1; 1 Ash; 3 Birch",
    "judge: East; slot: 2; 1 Ash; 3 Cedar",
    "judge: South; slot: 3; 3 Ash; 1 Cedar",
  ])
  expect_script("--live --svg show.svg", source, """
    PRIVATE: THE HOST'S SCRIPT GIVES AWAY THE RESULT

    Harvest Songs
    Ties: more of the highest marks, then performed first.
    The lead changes 1 time, and the result is open until cue 9.
    Press Space once at each number, or Left to go back. Notes in brackets are for you alone.

         1  JUDGE 1 OF 3: North (fixed slot)
         2    1 point to Ash
         3    3 points to Birch
            In the lead: Birch with 3 points, 2 ahead of Ash.
            [Still open: with up to 6 more each, Ash and Cedar could catch up.]

         4  JUDGE 2 OF 3: East (fixed slot)
         5    1 point to Ash
         6    3 points to Cedar
            In the lead: Birch with 3 points, level with Cedar but ahead by the tie rule (performed first).
            [Still open: with up to 3 more each, Cedar and Ash could catch up.]

         7  JUDGE 3 OF 3: South (fixed slot)
         8    1 point to Cedar
         9    3 points to Ash
            [*** DECIDED *** The lead now exceeds everything that a rival can still be awarded.]
            [Ash has 5, and nobody else can pass 4. You may name the winner.]

        10  THE WINNER: Ash with 5 points, 1 ahead of Cedar.

            1.  Ash    5
            2.  Cedar  4
            3.  Birch  3

    """)
}

test "the order and the deciding mark count sure points, as without --live" with scenarios {
  source = harvest("3 2 1", trees(3), [
    "judge: North; slot: 1; 2 Ash; 1 Birch; 3 Cedar",
    "judge: South; 1 Ash; 2 Birch; 3 Cedar",
    "judge: East; 2 Ash; 1 Birch; 3 Cedar",
  ])
  expect_script("--live", source, """
    PRIVATE: THE HOST'S SCRIPT GIVES AWAY THE RESULT

    Harvest Songs
    Ties: more of the highest marks, then performed first.
    The lead changes 0 times, and the result is open until cue 10.
    Press Space once at each number, or Left to go back. Notes in brackets are for you alone.

         1  JUDGE 1 OF 3: North (fixed slot)
         2    1 point to Birch
         3    2 points to Ash
         4    3 points to Cedar
            In the lead: Cedar with 3 points, 1 ahead of Ash.
            [Still open: with up to 6 more each, Ash and Birch could catch up.]

         5  JUDGE 2 OF 3: East
         6    1 point to Birch
         7    2 points to Ash
         8    3 points to Cedar
            In the lead: Cedar with 6 points, 2 ahead of Ash.
            [Still open: with up to 3 more each, Ash could catch up.]

         9  JUDGE 3 OF 3: South
        10    1 point to Ash
            [*** DECIDED *** No way of casting the unread marks can change the winner.]
            [Cedar has 6 and is bound to reach 8, and nobody else can pass 5. You may name the winner.]
        11    2 points to Birch
        12    3 points to Cedar

        13  THE WINNER: Cedar with 9 points, 4 ahead of Ash.

            1.  Cedar  9
            2.  Ash    5
            3.  Birch  4

    """)
}

test "equal marks are one cue" with scenarios {
  source = harvest("5 2 2 1", trees(4), [
    "judge: North; 1 Ash; 5 Birch; 2 Cedar; 2 Damson",
    "judge: South; 2 Ash; 1 Birch; 2 Cedar; 5 Damson",
    "judge: East; 1 Ash; 2 Birch; 2 Cedar; 5 Damson",
    "judge: West; slot: 4; 2 Ash; 5 Birch; 1 Cedar; 2 Damson",
  ])
  expect_script("--live", source, """
    PRIVATE: THE HOST'S SCRIPT GIVES AWAY THE RESULT

    Harvest Songs
    Ties: more of the highest marks, then performed first.
    The lead changes 2 times, and the result is open until cue 14.
    Press Space once at each number, or Left to go back. Notes in brackets are for you alone.

         1  JUDGE 1 OF 4: East
         2    1 point to Ash
         3    2 points to Birch and Cedar
         4    5 points to Damson
            In the lead: Damson with 5 points, 3 ahead of Birch.
            [Still open: with up to 15 more each, Birch, Cedar and Ash could catch up.]

         5  JUDGE 2 OF 4: North
         6    1 point to Ash
         7    2 points to Cedar and Damson
         8    5 points to Birch
            NEW LEADER: Birch with 7 points, level with Damson but ahead by the tie rule (performed first).
            [Still open: with up to 10 more each, Damson, Cedar and Ash could catch up.]

         9  JUDGE 3 OF 4: South
        10    1 point to Birch
        11    2 points to Ash and Cedar
        12    5 points to Damson
            NEW LEADER: Damson with 12 points, 4 ahead of Birch.
            [Still open: with up to 5 more each, Birch could catch up.]

        13  JUDGE 4 OF 4: West (fixed slot)
        14    1 point to Cedar
            [*** DECIDED *** No way of casting the unread marks can change the winner.]
            [Damson has 12 and is bound to reach 14, and nobody else can pass 13. You may name the winner.]
        15    2 points to Ash and Damson
            [The margin of 6 now exceeds the 5 points left for all entries together.]
        16    5 points to Birch

        17  THE WINNER: Damson with 14 points, 1 ahead of Birch.

            1.  Damson  14
            2.  Birch   13
            3.  Cedar    7
            4.  Ash      6

    """)
}

test "a tie at the end is open until the winner's cue" with scenarios {
  source = harvest(
    "3 1",
    trees(3),
    ["judge: North; slot: 1; 3 Ash; 1 Birch", "judge: South; slot: 2; 1 Ash; 3 Birch"],
    ties: "countback, shared place",
  )
  expect_script("--live", source, """
    PRIVATE: THE HOST'S SCRIPT GIVES AWAY THE RESULT

    Harvest Songs
    Ties: more of the highest marks, then the place is shared.
    The lead changes 1 time, and the result is open until cue 7.
    Press Space once at each number, or Left to go back. Notes in brackets are for you alone.

         1  JUDGE 1 OF 2: North (fixed slot)
         2    1 point to Birch
         3    3 points to Ash
            In the lead: Ash with 3 points, 2 ahead of Birch.
            [Still open: with up to 3 more each, Birch and Cedar could catch up.]

         4  JUDGE 2 OF 2: South (fixed slot)
         5    1 point to Ash
         6    3 points to Birch

         7  THE WINNERS: Ash and Birch with 4 points each, sharing first place.
            [*** DECIDED *** only now, by the tie rule.]

            1.  Ash    4
            1.  Birch  4
            3.  Cedar  0

    """)
}

test "the numbers take six columns, whatever the pace" with scenarios {
  source = harvest("3 1", trees(3), [
    "judge: North; slot: 1; 3 Ash; 1 Birch",
    "judge: South; slot: 2; 3 Ash; 1 Cedar",
    "judge: East; slot: 3; 3 Ash; 1 Birch",
    "judge: West; slot: 4; 3 Birch; 1 Cedar",
  ])
  expect_script("--live --pace 1250ms", source, """
    PRIVATE: THE HOST'S SCRIPT GIVES AWAY THE RESULT

    Harvest Songs
    Ties: more of the highest marks, then performed first.
    The lead changes 0 times, and the result is open until cue 9.
    Press Space once at each number, or Left to go back. Notes in brackets are for you alone.

         1  JUDGE 1 OF 4: North (fixed slot)
         2    1 point to Birch
         3    3 points to Ash
            In the lead: Ash with 3 points, 2 ahead of Birch.
            [Still open: with up to 9 more each, Birch and Cedar could catch up.]

         4  JUDGE 2 OF 4: South (fixed slot)
         5    1 point to Cedar
         6    3 points to Ash
            In the lead: Ash with 6 points, 5 ahead of Birch.
            [Still open: with up to 6 more each, Birch and Cedar could catch up.]

         7  JUDGE 3 OF 4: East (fixed slot)
         8    1 point to Birch
         9    3 points to Ash
            [*** DECIDED *** The lead now exceeds everything that a rival can still be awarded.]
            [Ash has 9, and nobody else can pass 5. You may name the winner.]
            [The margin of 7 now exceeds the 4 points left for all entries together.]
            In the lead: Ash with 9 points, 7 ahead of Birch.

        10  JUDGE 4 OF 4: West (fixed slot)
        11    1 point to Cedar
        12    3 points to Birch

        13  THE WINNER: Ash with 9 points, 4 ahead of Birch.

            1.  Ash    9
            2.  Birch  5
            3.  Cedar  2

    """)
}

test "the smallest contest has three cues" with scenarios {
  source = harvest("1", trees(2), ["judge: The Mayor; 1 Birch"])
  expect_script("--live", source, """
    PRIVATE: THE HOST'S SCRIPT GIVES AWAY THE RESULT

    Harvest Songs
    Ties: more of the highest marks, then performed first.
    The lead changes 0 times, and the result is open until cue 2.
    Press Space once at each number, or Left to go back. Notes in brackets are for you alone.

         1  JUDGE 1 OF 1: The Mayor
         2    1 point to Birch
            [*** DECIDED *** The lead now exceeds everything that a rival can still be awarded.]
            [Birch has 1, and nobody else can pass 0. You may name the winner.]

         3  THE WINNER: Birch with 1 point, 1 ahead of Ash.

            1.  Birch  1
            2.  Ash    0

    """)
}

// Contests in which an entry may be bound to get more points.

test "the judge who would settle it is kept for last" with scenarios {
  source = harvest("3 2 1", trees(3), [
    "judge: North; slot: 1; 2 Ash; 1 Birch; 3 Cedar",
    "judge: South; 1 Ash; 2 Birch; 3 Cedar",
    "judge: East; 2 Ash; 1 Birch; 3 Cedar",
  ])
  expect_script("", source, """
    PRIVATE: THE HOST'S SCRIPT GIVES AWAY THE RESULT

    Harvest Songs
    Ties: more of the highest marks, then performed first.
    The lead changes 0 times, and the result is open until 0:36.
    Times count from the start of the animation. Notes in brackets are for you alone.

      0:04  JUDGE 1 OF 3: North (fixed slot)
      0:08    1 point to Birch
      0:10    2 points to Ash
      0:14    3 points to Cedar
            In the lead: Cedar with 3 points, 1 ahead of Ash.
            [Still open: with up to 6 more each, Ash and Birch could catch up.]

      0:18  JUDGE 2 OF 3: East
      0:22    1 point to Birch
      0:24    2 points to Ash
      0:28    3 points to Cedar
            In the lead: Cedar with 6 points, 2 ahead of Ash.
            [Still open: with up to 3 more each, Ash could catch up.]

      0:32  JUDGE 3 OF 3: South
      0:36    1 point to Ash
            [*** DECIDED *** No way of casting the unread marks can change the winner.]
            [Cedar has 6 and is bound to reach 8, and nobody else can pass 5. You may name the winner.]
      0:38    2 points to Birch
      0:42    3 points to Cedar

      0:46  THE WINNER: Cedar with 9 points, 4 ahead of Ash.

            1.  Cedar  9
            2.  Ash    5
            3.  Birch  4

    """)
}

test "sure points can decide the result with judges still to come" with scenarios {
  source = harvest("2 1", trees(2), [
    "judge: North; slot: 1; 2 Ash; 1 Birch",
    "judge: South; slot: 2; 2 Ash; 1 Birch",
    "judge: East; slot: 3; 2 Ash; 1 Birch",
    "judge: West; slot: 4; 2 Ash; 1 Birch",
    "judge: Mill; slot: 5; 1 Ash; 2 Birch",
  ])
  expect_script("", source, """
    PRIVATE: THE HOST'S SCRIPT GIVES AWAY THE RESULT

    Harvest Songs
    Ties: more of the highest marks, then performed first.
    The lead changes 0 times, and the result is open until 0:32.
    Times count from the start of the animation. Notes in brackets are for you alone.

      0:04  JUDGE 1 OF 5: North (fixed slot)
      0:08    1 point to Birch
      0:12    2 points to Ash
            In the lead: Ash with 2 points, 1 ahead of Birch.
            [Still open: with up to 8 more each, Birch could catch up.]

      0:16  JUDGE 2 OF 5: South (fixed slot)
      0:20    1 point to Birch
      0:24    2 points to Ash
            In the lead: Ash with 4 points, 2 ahead of Birch.
            [Still open: with up to 6 more each, Birch could catch up.]

      0:28  JUDGE 3 OF 5: East (fixed slot)
      0:32    1 point to Birch
            [*** DECIDED *** No way of casting the unread marks can change the winner.]
            [Ash has 4 and is bound to reach 8, and nobody else can pass 7. You may name the winner.]
      0:36    2 points to Ash
            In the lead: Ash with 6 points, 3 ahead of Birch.

      0:40  JUDGE 4 OF 5: West (fixed slot)
      0:44    1 point to Birch
      0:48    2 points to Ash
            [The margin of 4 now exceeds the 3 points left for all entries together.]
            In the lead: Ash with 8 points, 4 ahead of Birch.

      0:52  JUDGE 5 OF 5: Mill (fixed slot)
      0:56    1 point to Ash
      1:00    2 points to Birch

      1:04  THE WINNER: Ash with 9 points, 3 ahead of Birch.

            1.  Ash    9
            2.  Birch  6

    """)
}

test "the certain winner may be behind on the board" with scenarios {
  source = harvest("3 2 1", trees(3), [
    "judge: North; slot: 1; 3 Ash; 2 Birch; 1 Cedar",
    "judge: South; slot: 2; 2 Ash; 3 Birch; 1 Cedar",
    "judge: East; slot: 3; 2 Ash; 3 Birch; 1 Cedar",
  ])
  expect_script("", source, """
    PRIVATE: THE HOST'S SCRIPT GIVES AWAY THE RESULT

    Harvest Songs
    Ties: more of the highest marks, then performed first.
    The lead changes 1 time, and the result is open until 0:38.
    Times count from the start of the animation. Notes in brackets are for you alone.

      0:04  JUDGE 1 OF 3: North (fixed slot)
      0:08    1 point to Cedar
      0:10    2 points to Birch
      0:14    3 points to Ash
            In the lead: Ash with 3 points, 1 ahead of Birch.
            [Still open: with up to 6 more each, Birch and Cedar could catch up.]

      0:18  JUDGE 2 OF 3: South (fixed slot)
      0:22    1 point to Cedar
      0:24    2 points to Ash
      0:28    3 points to Birch
            In the lead: Ash with 5 points, level with Birch but ahead by the tie rule (performed first).
            [Still open: with up to 3 more each, Birch could catch up.]

      0:32  JUDGE 3 OF 3: East (fixed slot)
      0:36    1 point to Cedar
      0:38    2 points to Ash
            [*** DECIDED *** No way of casting the unread marks can change the winner.]
            [Birch has 5 and is bound to reach 8, and nobody else can pass 7. You may name the winner.]
      0:42    3 points to Birch

      0:46  THE WINNER: Birch with 8 points, 1 ahead of Ash.

            1.  Birch  8
            2.  Ash    7
            3.  Cedar  3

    """)
}

test "a winner who has had their last mark isn't said to be bound to get more" with scenarios {
  source = harvest("3 2 1", trees(3), [
    "judge: North; slot: 1; 3 Ash; 2 Birch; 1 Cedar",
    "judge: South; slot: 2; 3 Ash; 2 Birch; 1 Cedar",
    "judge: East; slot: 3; 1 Ash; 2 Birch; 3 Cedar",
  ])
  expect_script("", source, """
    PRIVATE: THE HOST'S SCRIPT GIVES AWAY THE RESULT

    Harvest Songs
    Ties: more of the highest marks, then performed first.
    The lead changes 0 times, and the result is open until 0:38.
    Times count from the start of the animation. Notes in brackets are for you alone.

      0:04  JUDGE 1 OF 3: North (fixed slot)
      0:08    1 point to Cedar
      0:10    2 points to Birch
      0:14    3 points to Ash
            In the lead: Ash with 3 points, 1 ahead of Birch.
            [Still open: with up to 6 more each, Birch and Cedar could catch up.]

      0:18  JUDGE 2 OF 3: South (fixed slot)
      0:22    1 point to Cedar
      0:24    2 points to Birch
      0:28    3 points to Ash
            In the lead: Ash with 6 points, 2 ahead of Birch.
            [Still open: with up to 3 more each, Birch could catch up.]

      0:32  JUDGE 3 OF 3: East (fixed slot)
      0:36    1 point to Ash
      0:38    2 points to Birch
            [*** DECIDED *** The lead now exceeds everything that a rival can still be awarded.]
            [Ash has 7, and nobody else can pass 6. You may name the winner.]
      0:42    3 points to Cedar

      0:46  THE WINNER: Ash with 7 points, 1 ahead of Birch.

            1.  Ash    7
            2.  Birch  6
            3.  Cedar  5

    """)
}

test "a rival who could draw level keeps the result open" with scenarios {
  source = harvest("3 2 1", trees(3), [
    "judge: North; slot: 1; 3 Ash; 2 Birch; 1 Cedar",
    "judge: South; slot: 2; 3 Ash; 2 Birch; 1 Cedar",
    "judge: East; slot: 3; 1 Ash; 3 Birch; 2 Cedar",
  ])
  expect_script("", source, """
    PRIVATE: THE HOST'S SCRIPT GIVES AWAY THE RESULT

    Harvest Songs
    Ties: more of the highest marks, then performed first.
    The lead changes 0 times, and the result is open until 0:46.
    Times count from the start of the animation. Notes in brackets are for you alone.

      0:04  JUDGE 1 OF 3: North (fixed slot)
      0:08    1 point to Cedar
      0:10    2 points to Birch
      0:14    3 points to Ash
            In the lead: Ash with 3 points, 1 ahead of Birch.
            [Still open: with up to 6 more each, Birch and Cedar could catch up.]

      0:18  JUDGE 2 OF 3: South (fixed slot)
      0:22    1 point to Cedar
      0:24    2 points to Birch
      0:28    3 points to Ash
            In the lead: Ash with 6 points, 2 ahead of Birch.
            [Still open: with up to 3 more each, Birch could catch up.]

      0:32  JUDGE 3 OF 3: East (fixed slot)
      0:36    1 point to Ash
      0:38    2 points to Cedar
      0:42    3 points to Birch

      0:46  THE WINNER: Ash with 7 points, level with Birch but ahead by the tie rule (more of the highest marks).
            [*** DECIDED *** only now, by the tie rule.]

            1.  Ash    7
            2.  Birch  7
            3.  Cedar  4

    """)
}

test "the lowest unread mark is sure, even if it's repeated" with scenarios {
  source = harvest("5 2 2 1", trees(4), [
    "judge: North; 1 Ash; 5 Birch; 2 Cedar; 2 Damson",
    "judge: South; 2 Ash; 1 Birch; 2 Cedar; 5 Damson",
    "judge: East; 1 Ash; 2 Birch; 2 Cedar; 5 Damson",
    "judge: West; slot: 4; 2 Ash; 5 Birch; 1 Cedar; 2 Damson",
  ])
  expect_script("", source, """
    PRIVATE: THE HOST'S SCRIPT GIVES AWAY THE RESULT

    Harvest Songs
    Ties: more of the highest marks, then performed first.
    The lead changes 2 times, and the result is open until 0:50.
    Times count from the start of the animation. Notes in brackets are for you alone.

      0:04  JUDGE 1 OF 4: East
      0:08    1 point to Ash
      0:10    2 points to Birch and Cedar
      0:14    5 points to Damson
            In the lead: Damson with 5 points, 3 ahead of Birch.
            [Still open: with up to 15 more each, Birch, Cedar and Ash could catch up.]

      0:18  JUDGE 2 OF 4: North
      0:22    1 point to Ash
      0:24    2 points to Cedar and Damson
      0:28    5 points to Birch
            NEW LEADER: Birch with 7 points, level with Damson but ahead by the tie rule (performed first).
            [Still open: with up to 10 more each, Damson, Cedar and Ash could catch up.]

      0:32  JUDGE 3 OF 4: South
      0:36    1 point to Birch
      0:38    2 points to Ash and Cedar
      0:42    5 points to Damson
            NEW LEADER: Damson with 12 points, 4 ahead of Birch.
            [Still open: with up to 5 more each, Birch could catch up.]

      0:46  JUDGE 4 OF 4: West (fixed slot)
      0:50    1 point to Cedar
            [*** DECIDED *** No way of casting the unread marks can change the winner.]
            [Damson has 12 and is bound to reach 14, and nobody else can pass 13. You may name the winner.]
      0:52    2 points to Ash and Damson
            [The margin of 6 now exceeds the 5 points left for all entries together.]
      0:56    5 points to Birch

      1:00  THE WINNER: Damson with 14 points, 1 ahead of Birch.

            1.  Damson  14
            2.  Birch   13
            3.  Cedar    7
            4.  Ash      6

    """)
}

test "no points are sure if a ballot passes an entry over" with scenarios {
  source = harvest("3 2", trees(3), [
    "judge: North; slot: 1; 3 Ash; 2 Birch",
    "judge: South; slot: 2; 3 Ash; 2 Birch",
    "judge: East; slot: 3; 3 Ash; 2 Cedar",
  ])
  expect_script("", source, """
    PRIVATE: THE HOST'S SCRIPT GIVES AWAY THE RESULT

    Harvest Songs
    Ties: more of the highest marks, then performed first.
    The lead changes 0 times, and the result is open until 0:36.
    Times count from the start of the animation. Notes in brackets are for you alone.

      0:04  JUDGE 1 OF 3: North (fixed slot)
      0:08    2 points to Birch
      0:12    3 points to Ash
            In the lead: Ash with 3 points, 1 ahead of Birch.
            [Still open: with up to 6 more each, Birch and Cedar could catch up.]

      0:16  JUDGE 2 OF 3: South (fixed slot)
      0:20    2 points to Birch
      0:24    3 points to Ash
            In the lead: Ash with 6 points, 2 ahead of Birch.
            [Still open: with up to 3 more each, Birch could catch up.]

      0:28  JUDGE 3 OF 3: East (fixed slot)
      0:32    2 points to Cedar
      0:36    3 points to Ash
            [*** DECIDED *** The lead now exceeds everything that a rival can still be awarded.]
            [Ash has 9, and nobody else can pass 4. You may name the winner.]

      0:40  THE WINNER: Ash with 9 points, 5 ahead of Birch.

            1.  Ash    9
            2.  Birch  4
            3.  Cedar  2

    """)
}

// Judges who have entries of their own.

test "a note follows the heading of a judge who has an entry of their own" with scenarios {
  source = harvest("3 1", trees(4), [
    "judge: North; slot: 1; own: Cedar; 1 Ash; 3 Birch",
    "judge: East; slot: 2; 1 Ash; 3 Cedar",
    "judge: South; slot: 3; 3 Ash; 1 Cedar",
  ])
  expect_script("--svg show.svg", source, """
    PRIVATE: THE HOST'S SCRIPT GIVES AWAY THE RESULT

    Harvest Songs
    Ties: more of the highest marks, then performed first.
    The lead changes 1 time, and the result is open until 0:36.
    Times count from the start of the animation. Notes in brackets are for you alone.

      0:04  JUDGE 1 OF 3: North (fixed slot)
            [May not vote for Cedar.]
      0:08    1 point to Ash
      0:12    3 points to Birch
            In the lead: Birch with 3 points, 2 ahead of Ash.
            [Still open: with up to 6 more each, Ash, Cedar and Damson could catch up.]

      0:16  JUDGE 2 OF 3: East (fixed slot)
      0:20    1 point to Ash
      0:24    3 points to Cedar
            In the lead: Birch with 3 points, level with Cedar but ahead by the tie rule (performed first).
            [Still open: with up to 3 more each, Cedar, Ash and Damson could catch up.]

      0:28  JUDGE 3 OF 3: South (fixed slot)
      0:32    1 point to Cedar
      0:36    3 points to Ash
            [*** DECIDED *** The lead now exceeds everything that a rival can still be awarded.]
            [Ash has 5, and nobody else can pass 4. You may name the winner.]

      0:40  THE WINNER: Ash with 5 points, 1 ahead of Cedar.

            1.  Ash     5
            2.  Cedar   4
            3.  Birch   3
            4.  Damson  0

    """)
}

test "a live script has the note too, with the entries in the order that they performed"
    with scenarios {
  source = harvest(
    "3 1",
    ["Ash", "Birch", "Cedar", "Damson", "Old Elm", "Fir"],
    [
      "judge: North; Own:  old   ELM; slot: 1; 3 Birch; own: ash; 1 Damson; own: Cedar",
      "judge: East; slot: 2; 3 Ash; 1 Damson",
      "judge: South; slot: 3; 1 Ash; 3 Damson",
    ],
  )
  expect_script("--live", source, """
    PRIVATE: THE HOST'S SCRIPT GIVES AWAY THE RESULT

    Harvest Songs
    Ties: more of the highest marks, then performed first.
    The lead changes 2 times, and the result is open until cue 9.
    Press Space once at each number, or Left to go back. Notes in brackets are for you alone.

         1  JUDGE 1 OF 3: North (fixed slot)
            [May not vote for Ash, Cedar and Old Elm.]
         2    1 point to Damson
         3    3 points to Birch
            In the lead: Birch with 3 points, 2 ahead of Damson.
            [Still open: with up to 6 more each, 5 entries could catch up.]

         4  JUDGE 2 OF 3: East (fixed slot)
         5    1 point to Damson
         6    3 points to Ash
            NEW LEADER: Ash with 3 points, level with Birch but ahead by the tie rule (performed first).
            [Still open: with up to 3 more each, 5 entries could catch up.]

         7  JUDGE 3 OF 3: South (fixed slot)
         8    1 point to Ash
         9    3 points to Damson
            [*** DECIDED *** The lead now exceeds everything that a rival can still be awarded.]
            [Damson has 5, and nobody else can pass 4. You may name the winner.]

        10  THE WINNER: Damson with 5 points, 1 ahead of Ash.

            1.  Damson   5
            2.  Ash      4
            3.  Birch    3
            4.  Cedar    0
            5.  Old Elm  0
            6.  Fir      0

    """)
}

test "each judge has their own note" with scenarios {
  source = harvest("3 1", trees(4), [
    "judge: North; slot: 1; own: Damson; 1 Ash; 3 Birch",
    "judge: East; slot: 2; own: Birch; 3 Cedar; 1 Damson",
    "judge: South; slot: 3; 1 Ash; 3 Birch",
  ])
  expect_script("", source, """
    PRIVATE: THE HOST'S SCRIPT GIVES AWAY THE RESULT

    Harvest Songs
    Ties: more of the highest marks, then performed first.
    The lead changes 0 times, and the result is open until 0:36.
    Times count from the start of the animation. Notes in brackets are for you alone.

      0:04  JUDGE 1 OF 3: North (fixed slot)
            [May not vote for Damson.]
      0:08    1 point to Ash
      0:12    3 points to Birch
            In the lead: Birch with 3 points, 2 ahead of Ash.
            [Still open: with up to 6 more each, Ash, Cedar and Damson could catch up.]

      0:16  JUDGE 2 OF 3: East (fixed slot)
            [May not vote for Birch.]
      0:20    1 point to Damson
      0:24    3 points to Cedar
            In the lead: Birch with 3 points, level with Cedar but ahead by the tie rule (performed first).
            [Still open: with up to 3 more each, Cedar, Ash and Damson could catch up.]

      0:28  JUDGE 3 OF 3: South (fixed slot)
      0:32    1 point to Ash
      0:36    3 points to Birch
            [*** DECIDED *** The lead now exceeds everything that a rival can still be awarded.]
            [Birch has 6, and nobody else can pass 3. You may name the winner.]

      0:40  THE WINNER: Birch with 6 points, 3 ahead of Cedar.

            1.  Birch   6
            2.  Cedar   3
            3.  Ash     2
            4.  Damson  1

    """)
}

test "the search moves a judge who has entries of their own" with scenarios {
  source = harvest("3 1", trees(4), [
    "judge: North; 3 Birch; 1 Damson",
    "judge: East; 1 Ash; 3 Damson",
    "judge: South; 3 Ash; 1 Damson",
    "judge: West; own: Damson; own: Birch; 3 Ash; 1 Cedar",
  ])
  expect_script("", source, """
    PRIVATE: THE HOST'S SCRIPT GIVES AWAY THE RESULT

    Harvest Songs
    Ties: more of the highest marks, then performed first.
    The lead changes 2 times, and the result is open until 0:48.
    Times count from the start of the animation. Notes in brackets are for you alone.

      0:04  JUDGE 1 OF 4: North
      0:08    1 point to Damson
      0:12    3 points to Birch
            In the lead: Birch with 3 points, 2 ahead of Damson.
            [Still open for Damson (6 more at most), Ash (9 more at most) and Cedar (9 more at most).]

      0:16  JUDGE 2 OF 4: East
      0:20    1 point to Ash
      0:24    3 points to Damson
            NEW LEADER: Damson with 4 points, 1 ahead of Birch.
            [Still open for Birch (3 more at most), Ash (6 more at most) and Cedar (6 more at most).]

      0:28  JUDGE 3 OF 4: West
            [May not vote for Birch and Damson.]
      0:32    1 point to Cedar
      0:36    3 points to Ash
            NEW LEADER: Ash with 4 points, level with Damson but ahead by the tie rule (performed first).
            [Still open: with up to 3 more each, Damson, Birch and Cedar could catch up.]

      0:40  JUDGE 4 OF 4: South
      0:44    1 point to Damson
      0:48    3 points to Ash
            [*** DECIDED *** The lead now exceeds everything that a rival can still be awarded.]
            [Ash has 7, and nobody else can pass 5. You may name the winner.]

      0:52  THE WINNER: Ash with 7 points, 2 ahead of Damson.

            1.  Ash     7
            2.  Damson  5
            3.  Birch   3
            4.  Cedar   1

    """)
}

test "four entries end level, though the last judge may not vote for one of them" with scenarios {
  source = harvest("3 1", trees(4), [
    "judge: North; slot: 1; 3 Ash; 1 Birch",
    "judge: East; slot: 2; 1 Ash; 3 Birch",
    "judge: South; slot: 3; 1 Cedar; 3 Damson",
    "judge: West; slot: 4; own: Birch; 3 Cedar; 1 Damson",
  ])
  expect_script("", source, """
    PRIVATE: THE HOST'S SCRIPT GIVES AWAY THE RESULT

    Harvest Songs
    Ties: more of the highest marks, then performed first.
    The lead changes 0 times, and the result is open until 0:52.
    Times count from the start of the animation. Notes in brackets are for you alone.

      0:04  JUDGE 1 OF 4: North (fixed slot)
      0:08    1 point to Birch
      0:12    3 points to Ash
            In the lead: Ash with 3 points, 2 ahead of Birch.
            [Still open for Birch (6 more at most), Cedar (9 more at most) and Damson (9 more at most).]

      0:16  JUDGE 2 OF 4: East (fixed slot)
      0:20    1 point to Ash
      0:24    3 points to Birch
            In the lead: Ash with 4 points, level with Birch but ahead by the tie rule (performed first).
            [Still open for Birch (3 more at most), Cedar (6 more at most) and Damson (6 more at most).]

      0:28  JUDGE 3 OF 4: South (fixed slot)
      0:32    1 point to Cedar
      0:36    3 points to Damson
            In the lead: Ash with 4 points, level with Birch but ahead by the tie rule (performed first).
            [Still open for Birch (level), Damson (3 more at most) and Cedar (3 more at most).]

      0:40  JUDGE 4 OF 4: West (fixed slot)
            [May not vote for Birch.]
      0:44    1 point to Damson
      0:48    3 points to Cedar

      0:52  THE WINNER: Ash with 4 points, level with Birch but ahead by the tie rule (performed first).
            [*** DECIDED *** only now, by the tie rule.]

            1.  Ash     4
            2.  Birch   4
            3.  Cedar   4
            4.  Damson  4

    """)
}

test "one point decides it, if the last judge may not vote for the only rival" with scenarios {
  source = harvest("3 1", trees(5), [
    "judge: North; slot: 1; 3 Ash; 1 Birch",
    "judge: East; slot: 2; 1 Ash; 3 Birch",
    "judge: South; slot: 3; own: Birch; 1 Ash; 3 Elm",
  ])
  expect_script("--live", source, """
    PRIVATE: THE HOST'S SCRIPT GIVES AWAY THE RESULT

    Harvest Songs
    Ties: more of the highest marks, then performed first.
    The lead changes 0 times, and the result is open until cue 8.
    Press Space once at each number, or Left to go back. Notes in brackets are for you alone.

         1  JUDGE 1 OF 3: North (fixed slot)
         2    1 point to Birch
         3    3 points to Ash
            In the lead: Ash with 3 points, 2 ahead of Birch.
            [Still open for 4 entries (6 more at most).]

         4  JUDGE 2 OF 3: East (fixed slot)
         5    1 point to Ash
         6    3 points to Birch
            In the lead: Ash with 4 points, level with Birch but ahead by the tie rule (performed first).
            [Still open for Birch (level).]

         7  JUDGE 3 OF 3: South (fixed slot)
            [May not vote for Birch.]
         8    1 point to Ash
            [*** DECIDED *** The lead now exceeds everything that a rival can still be awarded.]
            [Ash has 5, and nobody else can pass 4. You may name the winner.]
         9    3 points to Elm

        10  THE WINNER: Ash with 5 points, 1 ahead of Birch.

            1.  Ash     5
            2.  Birch   4
            3.  Elm     3
            4.  Cedar   0
            5.  Damson  0

    """)
}

// Files as people really type, paste and join them.

test "a vote may spell its entry another way, and names are shown as they were entered"
    with scenarios {
  source = harvest(
    "3 1",
    ["Zoë Appleyard", "Işık", "Νίκος", "J. R. Hartley", `Tom's "Big" Band`, "Ali"],
    [
      "judge: ハン; slot: 1; own: ALİ; 3 ZOE APPLEYARD; 1 IŞIK",
      "judge: パン; slot: 2; 3 ΝΙΚΟΣ; 1 J.R.Hartley",
      "judge: South; slot: 3; 3 Tom’s “Big” Band; 1 Zoe\u{308} Appleyard",
    ],
  )
  expect_script("", source, """
    PRIVATE: THE HOST'S SCRIPT GIVES AWAY THE RESULT

    Harvest Songs
    Ties: more of the highest marks, then performed first.
    The lead changes 0 times, and the result is open until 0:36.
    Times count from the start of the animation. Notes in brackets are for you alone.

      0:04  JUDGE 1 OF 3: ハン (fixed slot)
            [May not vote for Ali.]
      0:08    1 point to Işık
      0:12    3 points to Zoë Appleyard
            In the lead: Zoë Appleyard with 3 points, 2 ahead of Işık.
            [Still open: with up to 6 more each, 5 entries could catch up.]

      0:16  JUDGE 2 OF 3: パン (fixed slot)
      0:20    1 point to J. R. Hartley
      0:24    3 points to Νίκος
            In the lead: Zoë Appleyard with 3 points, level with Νίκος but ahead by the tie rule (performed first).
            [Still open: with up to 3 more each, 5 entries could catch up.]

      0:28  JUDGE 3 OF 3: South (fixed slot)
      0:32    1 point to Zoë Appleyard
      0:36    3 points to Tom's "Big" Band
            [*** DECIDED *** The lead now exceeds everything that a rival can still be awarded.]
            [Zoë Appleyard has 4, and nobody else can pass 3. You may name the winner.]

      0:40  THE WINNER: Zoë Appleyard with 4 points, 1 ahead of Νίκος.

            1.  Zoë Appleyard     4
            2.  Νίκος             3
            3.  Tom's "Big" Band  3
            4.  Işık              1
            5.  J. R. Hartley     1
            6.  Ali               0

    """)
}

test "joined files and pasted lines are read as they look" with scenarios {
  source = """
    \u{feff}title: Harvest Songs
    points: \u{200e}12 1
    ties: \u{200e}countback, performed first
    entry: Ash
    entry: Birch
    entry: Cedar
    \u{feff}judge: North
    slot: \u{200e}first
    \u{200e}1 Ash
    1\u{200b}2 Birch
    \u{200b}
    \u{feff}# East's ballot
    judge\u{200e}: East
    slot: 2
    12 Ash
    1 Cedar
    """
  expect_script("", source, """
    PRIVATE: THE HOST'S SCRIPT GIVES AWAY THE RESULT

    Harvest Songs
    Ties: more of the highest marks, then performed first.
    The lead changes 1 time, and the result is open until 0:24.
    Times count from the start of the animation. Notes in brackets are for you alone.

      0:04  JUDGE 1 OF 2: North (fixed slot)
      0:08    1 point to Ash
      0:12    12 points to Birch
            In the lead: Birch with 12 points, 11 ahead of Ash.
            [Still open: with up to 12 more each, Ash and Cedar could catch up.]

      0:16  JUDGE 2 OF 2: East (fixed slot)
      0:20    1 point to Cedar
      0:24    12 points to Ash
            [*** DECIDED *** The lead now exceeds everything that a rival can still be awarded.]
            [Ash has 13, and nobody else can pass 12. You may name the winner.]

      0:28  THE WINNER: Ash with 13 points, 1 ahead of Birch.

            1.  Ash    13
            2.  Birch  12
            3.  Cedar   1

    """)
}

test "in any other layout, those lines belong to the judge above" with scenarios {
  source = harvest_header("3 1", trees(4)) + """

    judge: North
    1 Ash
    3 Birch

    own: Cedar
    slot: first

    # East's ballot
    judge: East

    slot: 2
    1 Ash
    3 Cedar
    own: Birch
    judge: South
    3 Ash
    1 Cedar

    slot: last
    """
  expect_script("", source, """
    PRIVATE: THE HOST'S SCRIPT GIVES AWAY THE RESULT

    Harvest Songs
    Ties: more of the highest marks, then performed first.
    The lead changes 1 time, and the result is open until 0:36.
    Times count from the start of the animation. Notes in brackets are for you alone.

      0:04  JUDGE 1 OF 3: North (fixed slot)
            [May not vote for Cedar.]
      0:08    1 point to Ash
      0:12    3 points to Birch
            In the lead: Birch with 3 points, 2 ahead of Ash.
            [Still open: with up to 6 more each, Ash, Cedar and Damson could catch up.]

      0:16  JUDGE 2 OF 3: East (fixed slot)
            [May not vote for Birch.]
      0:20    1 point to Ash
      0:24    3 points to Cedar
            In the lead: Birch with 3 points, level with Cedar but ahead by the tie rule (performed first).
            [Still open: with up to 3 more each, Cedar, Ash and Damson could catch up.]

      0:28  JUDGE 3 OF 3: South (fixed slot)
      0:32    1 point to Cedar
      0:36    3 points to Ash
            [*** DECIDED *** The lead now exceeds everything that a rival can still be awarded.]
            [Ash has 5, and nobody else can pass 4. You may name the winner.]

      0:40  THE WINNER: Ash with 5 points, 1 ahead of Cedar.

            1.  Ash     5
            2.  Cedar   4
            3.  Birch   3
            4.  Damson  0

    """)
}
