// Whole scripts for live shows, from the real main.
import server/scenarios { CommandResult, read_file, run_command }
import ./command { expect_script, with_contest }
import ./sample_files { harvest, trees }
import ./samples { Sample }
import ./timeline { Pace }

test "each cue has a number in place of its time" with scenarios {
  source = harvest("3 1", trees(3), [
    "judge: North; slot: 1; 1 Ash; 3 Birch",
    "judge: East; slot: 2; 1 Ash; 3 Cedar",
    "judge: South; slot: 3; 3 Ash; 1 Cedar",
  ])
  expect_script("--live --svg show.svg", source, """
    PRIVATE: THE HOST'S SCRIPT GIVES AWAY THE RESULT

    Harvest Songs
    Ties: more of the highest marks, then performed first.
    The lead changes 1 time, and the result is open until cue 9.
    Press Space once at each number, or Left to go back. Notes in brackets are for you alone.

         1  JUDGE 1 OF 3: North (fixed slot)
         2    1 point to Ash
         3    3 points to Birch
            In the lead: Birch with 3 points, 2 ahead of Ash.
            [Still open: with up to 6 more each, Ash and Cedar could catch up.]

         4  JUDGE 2 OF 3: East (fixed slot)
         5    1 point to Ash
         6    3 points to Cedar
            In the lead: Birch with 3 points, level with Cedar but ahead by the tie rule (performed first).
            [Still open: with up to 3 more each, Cedar and Ash could catch up.]

         7  JUDGE 3 OF 3: South (fixed slot)
         8    1 point to Cedar
         9    3 points to Ash
            [*** DECIDED *** The lead now exceeds everything that a rival can still be awarded.]
            [Ash has 5, and nobody else can pass 4. You may name the winner.]

        10  THE WINNER: Ash with 5 points, 1 ahead of Cedar.

            1.  Ash    5
            2.  Cedar  4
            3.  Birch  3

    """)
}

test "the order and the deciding mark count sure points, as without --live" with scenarios {
  source = harvest("3 2 1", trees(3), [
    "judge: North; slot: 1; 2 Ash; 1 Birch; 3 Cedar",
    "judge: South; 1 Ash; 2 Birch; 3 Cedar",
    "judge: East; 2 Ash; 1 Birch; 3 Cedar",
  ])
  expect_script("--live", source, """
    PRIVATE: THE HOST'S SCRIPT GIVES AWAY THE RESULT

    Harvest Songs
    Ties: more of the highest marks, then performed first.
    The lead changes 0 times, and the result is open until cue 10.
    Press Space once at each number, or Left to go back. Notes in brackets are for you alone.

         1  JUDGE 1 OF 3: North (fixed slot)
         2    1 point to Birch
         3    2 points to Ash
         4    3 points to Cedar
            In the lead: Cedar with 3 points, 1 ahead of Ash.
            [Still open: with up to 6 more each, Ash and Birch could catch up.]

         5  JUDGE 2 OF 3: East
         6    1 point to Birch
         7    2 points to Ash
         8    3 points to Cedar
            In the lead: Cedar with 6 points, 2 ahead of Ash.
            [Still open: with up to 3 more each, Ash could catch up.]

         9  JUDGE 3 OF 3: South
        10    1 point to Ash
            [*** DECIDED *** No way of casting the unread marks can change the winner.]
            [Cedar has 6 and is bound to reach 8, and nobody else can pass 5. You may name the winner.]
        11    2 points to Birch
        12    3 points to Cedar

        13  THE WINNER: Cedar with 9 points, 4 ahead of Ash.

            1.  Cedar  9
            2.  Ash    5
            3.  Birch  4

    """)
}

test "equal marks are one cue" with scenarios {
  source = harvest("5 2 2 1", trees(4), [
    "judge: North; 1 Ash; 5 Birch; 2 Cedar; 2 Damson",
    "judge: South; 2 Ash; 1 Birch; 2 Cedar; 5 Damson",
    "judge: East; 1 Ash; 2 Birch; 2 Cedar; 5 Damson",
    "judge: West; slot: 4; 2 Ash; 5 Birch; 1 Cedar; 2 Damson",
  ])
  expect_script("--live", source, """
    PRIVATE: THE HOST'S SCRIPT GIVES AWAY THE RESULT

    Harvest Songs
    Ties: more of the highest marks, then performed first.
    The lead changes 2 times, and the result is open until cue 14.
    Press Space once at each number, or Left to go back. Notes in brackets are for you alone.

         1  JUDGE 1 OF 4: East
         2    1 point to Ash
         3    2 points to Birch and Cedar
         4    5 points to Damson
            In the lead: Damson with 5 points, 3 ahead of Birch.
            [Still open: with up to 15 more each, Birch, Cedar and Ash could catch up.]

         5  JUDGE 2 OF 4: North
         6    1 point to Ash
         7    2 points to Cedar and Damson
         8    5 points to Birch
            NEW LEADER: Birch with 7 points, level with Damson but ahead by the tie rule (performed first).
            [Still open: with up to 10 more each, Damson, Cedar and Ash could catch up.]

         9  JUDGE 3 OF 4: South
        10    1 point to Birch
        11    2 points to Ash and Cedar
        12    5 points to Damson
            NEW LEADER: Damson with 12 points, 4 ahead of Birch.
            [Still open: with up to 5 more each, Birch could catch up.]

        13  JUDGE 4 OF 4: West (fixed slot)
        14    1 point to Cedar
            [*** DECIDED *** No way of casting the unread marks can change the winner.]
            [Damson has 12 and is bound to reach 14, and nobody else can pass 13. You may name the winner.]
        15    2 points to Ash and Damson
            [The margin of 6 now exceeds the 5 points left for all entries together.]
        16    5 points to Birch

        17  THE WINNER: Damson with 14 points, 1 ahead of Birch.

            1.  Damson  14
            2.  Birch   13
            3.  Cedar    7
            4.  Ash      6

    """)
}

test "a tie at the end is open until the winner's cue" with scenarios {
  source = harvest(
    "3 1",
    trees(3),
    ["judge: North; slot: 1; 3 Ash; 1 Birch", "judge: South; slot: 2; 1 Ash; 3 Birch"],
    ties: "countback, shared place",
  )
  expect_script("--live", source, """
    PRIVATE: THE HOST'S SCRIPT GIVES AWAY THE RESULT

    Harvest Songs
    Ties: more of the highest marks, then the place is shared.
    The lead changes 1 time, and the result is open until cue 7.
    Press Space once at each number, or Left to go back. Notes in brackets are for you alone.

         1  JUDGE 1 OF 2: North (fixed slot)
         2    1 point to Birch
         3    3 points to Ash
            In the lead: Ash with 3 points, 2 ahead of Birch.
            [Still open: with up to 3 more each, Birch and Cedar could catch up.]

         4  JUDGE 2 OF 2: South (fixed slot)
         5    1 point to Ash
         6    3 points to Birch

         7  THE WINNERS: Ash and Birch with 4 points each, sharing first place.
            [*** DECIDED *** only now, by the tie rule.]

            1.  Ash    4
            1.  Birch  4
            3.  Cedar  0

    """)
}

test "the numbers take six columns, whatever the pace" with scenarios {
  source = harvest("3 1", trees(3), [
    "judge: North; slot: 1; 3 Ash; 1 Birch",
    "judge: South; slot: 2; 3 Ash; 1 Cedar",
    "judge: East; slot: 3; 3 Ash; 1 Birch",
    "judge: West; slot: 4; 3 Birch; 1 Cedar",
  ])
  expect_script("--live --pace 1250ms", source, """
    PRIVATE: THE HOST'S SCRIPT GIVES AWAY THE RESULT

    Harvest Songs
    Ties: more of the highest marks, then performed first.
    The lead changes 0 times, and the result is open until cue 9.
    Press Space once at each number, or Left to go back. Notes in brackets are for you alone.

         1  JUDGE 1 OF 4: North (fixed slot)
         2    1 point to Birch
         3    3 points to Ash
            In the lead: Ash with 3 points, 2 ahead of Birch.
            [Still open: with up to 9 more each, Birch and Cedar could catch up.]

         4  JUDGE 2 OF 4: South (fixed slot)
         5    1 point to Cedar
         6    3 points to Ash
            In the lead: Ash with 6 points, 5 ahead of Birch.
            [Still open: with up to 6 more each, Birch and Cedar could catch up.]

         7  JUDGE 3 OF 4: East (fixed slot)
         8    1 point to Birch
         9    3 points to Ash
            [*** DECIDED *** The lead now exceeds everything that a rival can still be awarded.]
            [Ash has 9, and nobody else can pass 5. You may name the winner.]
            [The margin of 7 now exceeds the 4 points left for all entries together.]
            In the lead: Ash with 9 points, 7 ahead of Birch.

        10  JUDGE 4 OF 4: West (fixed slot)
        11    1 point to Cedar
        12    3 points to Birch

        13  THE WINNER: Ash with 9 points, 4 ahead of Birch.

            1.  Ash    9
            2.  Birch  5
            3.  Cedar  2

    """)
}

test "the smallest contest has three cues" with scenarios {
  source = harvest("1", trees(2), ["judge: The Mayor; 1 Birch"])
  expect_script("--live", source, """
    PRIVATE: THE HOST'S SCRIPT GIVES AWAY THE RESULT

    Harvest Songs
    Ties: more of the highest marks, then performed first.
    The lead changes 0 times, and the result is open until cue 2.
    Press Space once at each number, or Left to go back. Notes in brackets are for you alone.

         1  JUDGE 1 OF 1: The Mayor
         2    1 point to Birch
            [*** DECIDED *** The lead now exceeds everything that a rival can still be awarded.]
            [Birch has 1, and nobody else can pass 0. You may name the winner.]

         3  THE WINNER: Birch with 1 point, 1 ahead of Ash.

            1.  Birch  1
            2.  Ash    0

    """)
}

test "a spoiled ballot still stops everything" with scenarios {
  source = harvest("3 1", trees(3), [
    "judge: North; slot: 1; 1 Ash; 3 Birch",
    "judge: East; slot: 2; 1 Ash; 3 Damson",
    "judge: South; slot: 3; 3 Ash; 1 Cedar",
  ])
  with_contest(source, () => {
    refused = run_command("contest --live --svg show.svg")
    expect refused.exit_code == 1 and refused.stdout == "" and refused.stderr.contains("Damson")
    expect read_file("show.svg") is none
  })
}

// Rewrites a sample's timed script as the ticket says, by counting the lines that have a time.
fn numbered(timed: Str) -> Text {
  var text = "", count = 0
  for line in timed.lines() {
    if line.starts_with("  0:") {
      count += 1
      text.add("{count}".pad_start(6) + "{line[6..]}\n")
      text = text.replace("open until {line[2..6]}.", "open until cue {count}.")
    } else {
      text.add("{line}\n")
    }
  }

  text.replace(
    "Times count from the start of the animation.",
    "Press Space once at each number, or Left to go back.",
  )
}

test "a live script is the timed one with its cues numbered" (sample: Sample, pace: Pace)
    with scenarios {
  source = samples.file_text(sample.contest())
  with_contest(source, () => {
    timed = run_command("contest --pace 1s").stdout
    expect run_command("contest --live --pace {pace.micros()}us")
      == CommandResult { stdout: numbered(timed) }
  })
}
