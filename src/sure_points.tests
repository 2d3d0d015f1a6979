// Whole scripts for contests in which an entry may be bound to get more points.
import server/scenarios
import ./command { expect_script }
import ./sample_files { harvest, trees }

test "the judge who would settle it is kept for last" with scenarios {
  source = harvest("3 2 1", trees(3), [
    "judge: North; slot: 1; 2 Ash; 1 Birch; 3 Cedar",
    "judge: South; 1 Ash; 2 Birch; 3 Cedar",
    "judge: East; 2 Ash; 1 Birch; 3 Cedar",
  ])
  expect_script("", source, """
    PRIVATE: THE HOST'S SCRIPT GIVES AWAY THE RESULT

    Harvest Songs
    Ties: more of the highest marks, then performed first.
    The lead changes 0 times, and the result is open until 0:36.
    Times count from the start of the animation. Notes in brackets are for you alone.

      0:04  JUDGE 1 OF 3: North (fixed slot)
      0:08    1 point to Birch
      0:10    2 points to Ash
      0:14    3 points to Cedar
            In the lead: Cedar with 3 points, 1 ahead of Ash.
            [Still open: with up to 6 more each, Ash and Birch could catch up.]

      0:18  JUDGE 2 OF 3: East
      0:22    1 point to Birch
      0:24    2 points to Ash
      0:28    3 points to Cedar
            In the lead: Cedar with 6 points, 2 ahead of Ash.
            [Still open: with up to 3 more each, Ash could catch up.]

      0:32  JUDGE 3 OF 3: South
      0:36    1 point to Ash
            [*** DECIDED *** No way of casting the unread marks can change the winner.]
            [Cedar has 6 and is bound to reach 8, and nobody else can pass 5. You may name the winner.]
      0:38    2 points to Birch
      0:42    3 points to Cedar

      0:46  THE WINNER: Cedar with 9 points, 4 ahead of Ash.

            1.  Cedar  9
            2.  Ash    5
            3.  Birch  4

    """)
}

test "sure points can decide the result with judges still to come" with scenarios {
  source = harvest("2 1", trees(2), [
    "judge: North; slot: 1; 2 Ash; 1 Birch",
    "judge: South; slot: 2; 2 Ash; 1 Birch",
    "judge: East; slot: 3; 2 Ash; 1 Birch",
    "judge: West; slot: 4; 2 Ash; 1 Birch",
    "judge: Mill; slot: 5; 1 Ash; 2 Birch",
  ])
  expect_script("", source, """
    PRIVATE: THE HOST'S SCRIPT GIVES AWAY THE RESULT

    Harvest Songs
    Ties: more of the highest marks, then performed first.
    The lead changes 0 times, and the result is open until 0:32.
    Times count from the start of the animation. Notes in brackets are for you alone.

      0:04  JUDGE 1 OF 5: North (fixed slot)
      0:08    1 point to Birch
      0:12    2 points to Ash
            In the lead: Ash with 2 points, 1 ahead of Birch.
            [Still open: with up to 8 more each, Birch could catch up.]

      0:16  JUDGE 2 OF 5: South (fixed slot)
      0:20    1 point to Birch
      0:24    2 points to Ash
            In the lead: Ash with 4 points, 2 ahead of Birch.
            [Still open: with up to 6 more each, Birch could catch up.]

      0:28  JUDGE 3 OF 5: East (fixed slot)
      0:32    1 point to Birch
            [*** DECIDED *** No way of casting the unread marks can change the winner.]
            [Ash has 4 and is bound to reach 8, and nobody else can pass 7. You may name the winner.]
      0:36    2 points to Ash
            In the lead: Ash with 6 points, 3 ahead of Birch.

      0:40  JUDGE 4 OF 5: West (fixed slot)
      0:44    1 point to Birch
      0:48    2 points to Ash
            [The margin of 4 now exceeds the 3 points left for all entries together.]
            In the lead: Ash with 8 points, 4 ahead of Birch.

      0:52  JUDGE 5 OF 5: Mill (fixed slot)
      0:56    1 point to Ash
      1:00    2 points to Birch

      1:04  THE WINNER: Ash with 9 points, 3 ahead of Birch.

            1.  Ash    9
            2.  Birch  6

    """)
}

test "the certain winner may be behind on the board" with scenarios {
  source = harvest("3 2 1", trees(3), [
    "judge: North; slot: 1; 3 Ash; 2 Birch; 1 Cedar",
    "judge: South; slot: 2; 2 Ash; 3 Birch; 1 Cedar",
    "judge: East; slot: 3; 2 Ash; 3 Birch; 1 Cedar",
  ])
  expect_script("", source, """
    PRIVATE: THE HOST'S SCRIPT GIVES AWAY THE RESULT

    Harvest Songs
    Ties: more of the highest marks, then performed first.
    The lead changes 1 time, and the result is open until 0:38.
    Times count from the start of the animation. Notes in brackets are for you alone.

      0:04  JUDGE 1 OF 3: North (fixed slot)
      0:08    1 point to Cedar
      0:10    2 points to Birch
      0:14    3 points to Ash
            In the lead: Ash with 3 points, 1 ahead of Birch.
            [Still open: with up to 6 more each, Birch and Cedar could catch up.]

      0:18  JUDGE 2 OF 3: South (fixed slot)
      0:22    1 point to Cedar
      0:24    2 points to Ash
      0:28    3 points to Birch
            In the lead: Ash with 5 points, level with Birch but ahead by the tie rule (performed first).
            [Still open: with up to 3 more each, Birch could catch up.]

      0:32  JUDGE 3 OF 3: East (fixed slot)
      0:36    1 point to Cedar
      0:38    2 points to Ash
            [*** DECIDED *** No way of casting the unread marks can change the winner.]
            [Birch has 5 and is bound to reach 8, and nobody else can pass 7. You may name the winner.]
      0:42    3 points to Birch

      0:46  THE WINNER: Birch with 8 points, 1 ahead of Ash.

            1.  Birch  8
            2.  Ash    7
            3.  Cedar  3

    """)
}

test "a winner who has had their last mark isn't said to be bound to get more" with scenarios {
  source = harvest("3 2 1", trees(3), [
    "judge: North; slot: 1; 3 Ash; 2 Birch; 1 Cedar",
    "judge: South; slot: 2; 3 Ash; 2 Birch; 1 Cedar",
    "judge: East; slot: 3; 1 Ash; 2 Birch; 3 Cedar",
  ])
  expect_script("", source, """
    PRIVATE: THE HOST'S SCRIPT GIVES AWAY THE RESULT

    Harvest Songs
    Ties: more of the highest marks, then performed first.
    The lead changes 0 times, and the result is open until 0:38.
    Times count from the start of the animation. Notes in brackets are for you alone.

      0:04  JUDGE 1 OF 3: North (fixed slot)
      0:08    1 point to Cedar
      0:10    2 points to Birch
      0:14    3 points to Ash
            In the lead: Ash with 3 points, 1 ahead of Birch.
            [Still open: with up to 6 more each, Birch and Cedar could catch up.]

      0:18  JUDGE 2 OF 3: South (fixed slot)
      0:22    1 point to Cedar
      0:24    2 points to Birch
      0:28    3 points to Ash
            In the lead: Ash with 6 points, 2 ahead of Birch.
            [Still open: with up to 3 more each, Birch could catch up.]

      0:32  JUDGE 3 OF 3: East (fixed slot)
      0:36    1 point to Ash
      0:38    2 points to Birch
            [*** DECIDED *** The lead now exceeds everything that a rival can still be awarded.]
            [Ash has 7, and nobody else can pass 6. You may name the winner.]
      0:42    3 points to Cedar

      0:46  THE WINNER: Ash with 7 points, 1 ahead of Birch.

            1.  Ash    7
            2.  Birch  6
            3.  Cedar  5

    """)
}

test "a rival who could draw level keeps the result open" with scenarios {
  source = harvest("3 2 1", trees(3), [
    "judge: North; slot: 1; 3 Ash; 2 Birch; 1 Cedar",
    "judge: South; slot: 2; 3 Ash; 2 Birch; 1 Cedar",
    "judge: East; slot: 3; 1 Ash; 3 Birch; 2 Cedar",
  ])
  expect_script("", source, """
    PRIVATE: THE HOST'S SCRIPT GIVES AWAY THE RESULT

    Harvest Songs
    Ties: more of the highest marks, then performed first.
    The lead changes 0 times, and the result is open until 0:46.
    Times count from the start of the animation. Notes in brackets are for you alone.

      0:04  JUDGE 1 OF 3: North (fixed slot)
      0:08    1 point to Cedar
      0:10    2 points to Birch
      0:14    3 points to Ash
            In the lead: Ash with 3 points, 1 ahead of Birch.
            [Still open: with up to 6 more each, Birch and Cedar could catch up.]

      0:18  JUDGE 2 OF 3: South (fixed slot)
      0:22    1 point to Cedar
      0:24    2 points to Birch
      0:28    3 points to Ash
            In the lead: Ash with 6 points, 2 ahead of Birch.
            [Still open: with up to 3 more each, Birch could catch up.]

      0:32  JUDGE 3 OF 3: East (fixed slot)
      0:36    1 point to Ash
      0:38    2 points to Cedar
      0:42    3 points to Birch

      0:46  THE WINNER: Ash with 7 points, level with Birch but ahead by the tie rule (more of the highest marks).
            [*** DECIDED *** only now, by the tie rule.]

            1.  Ash    7
            2.  Birch  7
            3.  Cedar  4

    """)
}

test "the lowest unread mark is sure, even if it's repeated" with scenarios {
  source = harvest("5 2 2 1", trees(4), [
    "judge: North; 1 Ash; 5 Birch; 2 Cedar; 2 Damson",
    "judge: South; 2 Ash; 1 Birch; 2 Cedar; 5 Damson",
    "judge: East; 1 Ash; 2 Birch; 2 Cedar; 5 Damson",
    "judge: West; slot: 4; 2 Ash; 5 Birch; 1 Cedar; 2 Damson",
  ])
  expect_script("", source, """
    PRIVATE: THE HOST'S SCRIPT GIVES AWAY THE RESULT

    Harvest Songs
    Ties: more of the highest marks, then performed first.
    The lead changes 2 times, and the result is open until 0:50.
    Times count from the start of the animation. Notes in brackets are for you alone.

      0:04  JUDGE 1 OF 4: East
      0:08    1 point to Ash
      0:10    2 points to Birch and Cedar
      0:14    5 points to Damson
            In the lead: Damson with 5 points, 3 ahead of Birch.
            [Still open: with up to 15 more each, Birch, Cedar and Ash could catch up.]

      0:18  JUDGE 2 OF 4: North
      0:22    1 point to Ash
      0:24    2 points to Cedar and Damson
      0:28    5 points to Birch
            NEW LEADER: Birch with 7 points, level with Damson but ahead by the tie rule (performed first).
            [Still open: with up to 10 more each, Damson, Cedar and Ash could catch up.]

      0:32  JUDGE 3 OF 4: South
      0:36    1 point to Birch
      0:38    2 points to Ash and Cedar
      0:42    5 points to Damson
            NEW LEADER: Damson with 12 points, 4 ahead of Birch.
            [Still open: with up to 5 more each, Birch could catch up.]

      0:46  JUDGE 4 OF 4: West (fixed slot)
      0:50    1 point to Cedar
            [*** DECIDED *** No way of casting the unread marks can change the winner.]
            [Damson has 12 and is bound to reach 14, and nobody else can pass 13. You may name the winner.]
      0:52    2 points to Ash and Damson
            [The margin of 6 now exceeds the 5 points left for all entries together.]
      0:56    5 points to Birch

      1:00  THE WINNER: Damson with 14 points, 1 ahead of Birch.

            1.  Damson  14
            2.  Birch   13
            3.  Cedar    7
            4.  Ash      6

    """)
}

test "no points are sure if a ballot passes an entry over" with scenarios {
  source = harvest("3 2", trees(3), [
    "judge: North; slot: 1; 3 Ash; 2 Birch",
    "judge: South; slot: 2; 3 Ash; 2 Birch",
    "judge: East; slot: 3; 3 Ash; 2 Cedar",
  ])
  expect_script("", source, """
    PRIVATE: THE HOST'S SCRIPT GIVES AWAY THE RESULT

    Harvest Songs
    Ties: more of the highest marks, then performed first.
    The lead changes 0 times, and the result is open until 0:36.
    Times count from the start of the animation. Notes in brackets are for you alone.

      0:04  JUDGE 1 OF 3: North (fixed slot)
      0:08    2 points to Birch
      0:12    3 points to Ash
            In the lead: Ash with 3 points, 1 ahead of Birch.
            [Still open: with up to 6 more each, Birch and Cedar could catch up.]

      0:16  JUDGE 2 OF 3: South (fixed slot)
      0:20    2 points to Birch
      0:24    3 points to Ash
            In the lead: Ash with 6 points, 2 ahead of Birch.
            [Still open: with up to 3 more each, Birch could catch up.]

      0:28  JUDGE 3 OF 3: East (fixed slot)
      0:32    2 points to Cedar
      0:36    3 points to Ash
            [*** DECIDED *** The lead now exceeds everything that a rival can still be awarded.]
            [Ash has 9, and nobody else can pass 4. You may name the winner.]

      0:40  THE WINNER: Ash with 9 points, 5 ahead of Birch.

            1.  Ash    9
            2.  Birch  4
            3.  Cedar  2

    """)
}
