// Contests in which judges have entries of their own, run through the real main.
import server/scenarios { read_file, run_command, write_file }
import ./command { expect_refusal, expect_script, unindented_script, with_contest }
import ./contest { Ballot, Contest }
import ./sample_files { harvest, harvest_header, trees }
import ./samples { Sample }

test "nothing is made if a judge votes for their own entry" with scenarios {
  ballots = ["judge: North; 1 Ash; 3 Birch", "judge: East; 3 Ash; 1 Cedar; own: Cedar"]
  expect_refusal(
    harvest("3 1", trees(4), ballots),
    `line 13: East votes for "Cedar", which is their own entry`,
  )
}

test "nothing is made if an `own:` line names no entry, or repeats one" with scenarios {
  expect_refusal(
    harvest("3 1", trees(4), ["judge: North; own: Rowan; 1 Ash; 3 Birch"]),
    `line 9: North calls "Rowan" their own, but it isn't an entry`,
  )
  expect_refusal(
    harvest("3 1", trees(4), ["judge: North; own: Damson; own: Damson; 1 Ash; 3 Birch"]),
    `line 10: North calls "Damson" their own again`,
  )
}

test "a judge who has to rank every entry can't have one of their own" with scenarios {
  source = harvest("4 3 2 1", trees(4), ["judge: North; own: Damson; 4 Ash; 3 Birch; 2 Cedar"])
  expect_refusal(source, "line 8: North hasn't given every mark. Missing: 1")
  expect_refusal(
    source + "\n1 Damson",
    `line 13: North votes for "Damson", which is their own entry`,
  )
}

test "a note follows the heading of a judge who has an entry of their own" with scenarios {
  source = harvest("3 1", trees(4), [
    "judge: North; slot: 1; own: Cedar; 1 Ash; 3 Birch",
    "judge: East; slot: 2; 1 Ash; 3 Cedar",
    "judge: South; slot: 3; 3 Ash; 1 Cedar",
  ])
  expect_script("--svg show.svg", source, """
    PRIVATE: THE HOST'S SCRIPT GIVES AWAY THE RESULT

    Harvest Songs
    Ties: more of the highest marks, then performed first.
    The lead changes 1 time, and the result is open until 0:36.
    Times count from the start of the animation. Notes in brackets are for you alone.

      0:04  JUDGE 1 OF 3: North (fixed slot)
            [May not vote for Cedar.]
      0:08    1 point to Ash
      0:12    3 points to Birch
            In the lead: Birch with 3 points, 2 ahead of Ash.
            [Still open: with up to 6 more each, Ash, Cedar and Damson could catch up.]

      0:16  JUDGE 2 OF 3: East (fixed slot)
      0:20    1 point to Ash
      0:24    3 points to Cedar
            In the lead: Birch with 3 points, level with Cedar but ahead by the tie rule (performed first).
            [Still open: with up to 3 more each, Cedar, Ash and Damson could catch up.]

      0:28  JUDGE 3 OF 3: South (fixed slot)
      0:32    1 point to Cedar
      0:36    3 points to Ash
            [*** DECIDED *** The lead now exceeds everything that a rival can still be awarded.]
            [Ash has 5, and nobody else can pass 4. You may name the winner.]

      0:40  THE WINNER: Ash with 5 points, 1 ahead of Cedar.

            1.  Ash     5
            2.  Cedar   4
            3.  Birch   3
            4.  Damson  0

    """)
}

test "a live script has the note too, with the entries in the order that they performed"
    with scenarios {
  source = harvest(
    "3 1",
    ["Ash", "Birch", "Cedar", "Damson", "Old Elm", "Fir"],
    [
      "judge: North; Own:  old   ELM; slot: 1; 3 Birch; own: ash; 1 Damson; own: Cedar",
      "judge: East; slot: 2; 3 Ash; 1 Damson",
      "judge: South; slot: 3; 1 Ash; 3 Damson",
    ],
  )
  expect_script("--live", source, """
    PRIVATE: THE HOST'S SCRIPT GIVES AWAY THE RESULT

    Harvest Songs
    Ties: more of the highest marks, then performed first.
    The lead changes 2 times, and the result is open until cue 9.
    Press Space once at each number, or Left to go back. Notes in brackets are for you alone.

         1  JUDGE 1 OF 3: North (fixed slot)
            [May not vote for Ash, Cedar and Old Elm.]
         2    1 point to Damson
         3    3 points to Birch
            In the lead: Birch with 3 points, 2 ahead of Damson.
            [Still open: with up to 6 more each, 5 entries could catch up.]

         4  JUDGE 2 OF 3: East (fixed slot)
         5    1 point to Damson
         6    3 points to Ash
            NEW LEADER: Ash with 3 points, level with Birch but ahead by the tie rule (performed first).
            [Still open: with up to 3 more each, 5 entries could catch up.]

         7  JUDGE 3 OF 3: South (fixed slot)
         8    1 point to Ash
         9    3 points to Damson
            [*** DECIDED *** The lead now exceeds everything that a rival can still be awarded.]
            [Damson has 5, and nobody else can pass 4. You may name the winner.]

        10  THE WINNER: Damson with 5 points, 1 ahead of Ash.

            1.  Damson   5
            2.  Ash      4
            3.  Birch    3
            4.  Cedar    0
            5.  Old Elm  0
            6.  Fir      0

    """)
}

test "each judge has their own note" with scenarios {
  source = harvest("3 1", trees(4), [
    "judge: North; slot: 1; own: Damson; 1 Ash; 3 Birch",
    "judge: East; slot: 2; own: Birch; 3 Cedar; 1 Damson",
    "judge: South; slot: 3; 1 Ash; 3 Birch",
  ])
  expect_script("", source, """
    PRIVATE: THE HOST'S SCRIPT GIVES AWAY THE RESULT

    Harvest Songs
    Ties: more of the highest marks, then performed first.
    The lead changes 0 times, and the result is open until 0:36.
    Times count from the start of the animation. Notes in brackets are for you alone.

      0:04  JUDGE 1 OF 3: North (fixed slot)
            [May not vote for Damson.]
      0:08    1 point to Ash
      0:12    3 points to Birch
            In the lead: Birch with 3 points, 2 ahead of Ash.
            [Still open: with up to 6 more each, Ash, Cedar and Damson could catch up.]

      0:16  JUDGE 2 OF 3: East (fixed slot)
            [May not vote for Birch.]
      0:20    1 point to Damson
      0:24    3 points to Cedar
            In the lead: Birch with 3 points, level with Cedar but ahead by the tie rule (performed first).
            [Still open: with up to 3 more each, Cedar, Ash and Damson could catch up.]

      0:28  JUDGE 3 OF 3: South (fixed slot)
      0:32    1 point to Ash
      0:36    3 points to Birch
            [*** DECIDED *** The lead now exceeds everything that a rival can still be awarded.]
            [Birch has 6, and nobody else can pass 3. You may name the winner.]

      0:40  THE WINNER: Birch with 6 points, 3 ahead of Cedar.

            1.  Birch   6
            2.  Cedar   3
            3.  Ash     2
            4.  Damson  1

    """)
}

test "the note is in just the right turns, and isn't a cue or on the screen" (sample: Sample)
    with scenarios {
  drawn = sample.contest()
  contest = Contest {
    ..drawn,
    ballots: List.filled_by(sample.judges, slot => Ballot {
      ..drawn.ballots[slot],
      fixed_slot: slot,
    }),
  }

  source = samples.file_text(contest)
  with_contest(source, () => {
    write_file("plain", source.replace("own:", "# own:"))
    live = each("", "--live")
    script = run_command("contest --svg show {live}").stdout
    expect run_command("plain --svg plain-show {live}").exit_code == 0
    expect read_file("show") is some(svg) and read_file("plain-show") == svg

    turns = script.split_text("  JUDGE ").list()[1..]
    for slot, ballot in contest.ballots {
      expect turns[slot].count("May not vote") == Int(ballot.own.size > 0)
      if ballot.own.size > 0 {
        expect turns[slot].lines()[1] == "        [May not vote for {contest.names(ballot.own)}.]"
      }
    }
  })
}

test "a rival can't catch up by the points of a judge whose own it is" with scenarios {
  source = harvest("3 1", trees(4), [
    "judge: North; slot: 1; 3 Ash; 1 Birch",
    "judge: East; slot: 2; 3 Ash; 1 Birch",
    "judge: South; own: Birch; 3 Cedar; 1 Damson",
  ])
  script = unindented_script(source)
  expect script.contains("""
    0:24    3 points to Ash
    [*** DECIDED *** The lead now exceeds everything that a rival can still be awarded.]
    [Ash has 6, and nobody else can pass 3. You may name the winner.]
    """)

  duel = ["judge: North; slot: 1; 3 Ash; 1 Birch", "judge: East; own: Birch; 3 Ash; 1 Cedar"]
  expect unindented_script(harvest("3 1", trees(4), duel))
    .contains("[Still open: with up to 3 more each, Cedar and Damson could catch up.]")
}

test "a judge who has to mark all the other entries makes some points sure" with scenarios {
  source = harvest("3 2 1", trees(4), [
    "judge: North; slot: 1; 3 Ash; 2 Birch; 1 Cedar",
    "judge: East; slot: 2; 3 Ash; 2 Damson; 1 Birch",
    "judge: South; own: Damson; 3 Birch; 2 Ash; 1 Cedar",
  ])
  script = unindented_script(source)
  expect script.contains("""
    0:28    3 points to Ash
    [*** DECIDED *** No way of casting the unread marks can change the winner.]
    [Ash has 6 and is bound to reach 7, and nobody else can pass 6. You may name the winner.]
    """)
}

test "a judge whose marks are foregone isn't kept for last" with scenarios {
  source = harvest("1", trees(4), [
    "judge: North; 1 Ash",
    "judge: East; own: Birch; own: Cedar; own: Damson; 1 Ash",
  ])
  script = unindented_script(source)
  expect script.contains("JUDGE 1 OF 2: East") and script.contains("open until 0:20")
}

test "a result that the `own:` lines settle is DECIDED at the first mark" with scenarios {
  source = harvest("1", trees(4), [
    "judge: North; own: Birch; own: Cedar; own: Damson; 1 Ash",
    "judge: East; own: Birch; own: Cedar; own: Damson; 1 Ash",
  ])
  expect unindented_script(source).contains("""
    0:10    1 point to Ash
    [*** DECIDED *** No way of casting the unread marks can change the winner.]
    [Ash has 1 and is bound to reach 2, and nobody else can pass 0. You may name the winner.]
    """)
}

test "the leader may already have lost, and then nobody is said to be chasing" with scenarios {
  source = harvest("1", trees(4), [
    "judge: North; slot: 1; 1 Ash",
    "judge: East; own: Ash; own: Cedar; own: Damson; 1 Birch",
    "judge: South; own: Ash; own: Cedar; own: Damson; 1 Birch",
  ])
  script = unindented_script(source)
  expect script.contains("""
    [Birch has 0 and is bound to reach 2, and nobody else can pass 1. You may name the winner.]
    In the lead: Ash with 1 point, 1 ahead of Birch.
    """)
  expect not script.contains("Still open")
}

test "rivals who can get different amounts each have their own figure" with scenarios {
  source = harvest("3 1", trees(4), [
    "judge: North; slot: 1; 3 Ash; 1 Birch",
    "judge: East; slot: 2; 1 Ash; 3 Birch",
    "judge: South; slot: 3; 1 Cedar; 3 Damson",
    "judge: West; slot: 4; own: Birch; 3 Cedar; 1 Damson",
  ])
  expect_script("", source, """
    PRIVATE: THE HOST'S SCRIPT GIVES AWAY THE RESULT

    Harvest Songs
    Ties: more of the highest marks, then performed first.
    The lead changes 0 times, and the result is open until 0:52.
    Times count from the start of the animation. Notes in brackets are for you alone.

      0:04  JUDGE 1 OF 4: North (fixed slot)
      0:08    1 point to Birch
      0:12    3 points to Ash
            In the lead: Ash with 3 points, 2 ahead of Birch.
            [Still open for Birch (6 more at most), Cedar (9 more at most) and Damson (9 more at most).]

      0:16  JUDGE 2 OF 4: East (fixed slot)
      0:20    1 point to Ash
      0:24    3 points to Birch
            In the lead: Ash with 4 points, level with Birch but ahead by the tie rule (performed first).
            [Still open for Birch (3 more at most), Cedar (6 more at most) and Damson (6 more at most).]

      0:28  JUDGE 3 OF 4: South (fixed slot)
      0:32    1 point to Cedar
      0:36    3 points to Damson
            In the lead: Ash with 4 points, level with Birch but ahead by the tie rule (performed first).
            [Still open for Birch (level), Damson (3 more at most) and Cedar (3 more at most).]

      0:40  JUDGE 4 OF 4: West (fixed slot)
            [May not vote for Birch.]
      0:44    1 point to Damson
      0:48    3 points to Cedar

      0:52  THE WINNER: Ash with 4 points, level with Birch but ahead by the tie rule (performed first).
            [*** DECIDED *** only now, by the tie rule.]

            1.  Ash     4
            2.  Birch   4
            3.  Cedar   4
            4.  Damson  4

    """)
}

test "rivals are still counted with their largest figure, and one that can get nothing is level"
    with scenarios {
  source = harvest("3 1", trees(5), [
    "judge: North; slot: 1; 3 Ash; 1 Birch",
    "judge: East; slot: 2; 1 Ash; 3 Birch",
    "judge: South; slot: 3; own: Birch; 1 Ash; 3 Elm",
  ])
  expect_script("--live", source, """
    PRIVATE: THE HOST'S SCRIPT GIVES AWAY THE RESULT

    Harvest Songs
    Ties: more of the highest marks, then performed first.
    The lead changes 0 times, and the result is open until cue 8.
    Press Space once at each number, or Left to go back. Notes in brackets are for you alone.

         1  JUDGE 1 OF 3: North (fixed slot)
         2    1 point to Birch
         3    3 points to Ash
            In the lead: Ash with 3 points, 2 ahead of Birch.
            [Still open for 4 entries (6 more at most).]

         4  JUDGE 2 OF 3: East (fixed slot)
         5    1 point to Ash
         6    3 points to Birch
            In the lead: Ash with 4 points, level with Birch but ahead by the tie rule (performed first).
            [Still open for Birch (level).]

         7  JUDGE 3 OF 3: South (fixed slot)
            [May not vote for Birch.]
         8    1 point to Ash
            [*** DECIDED *** The lead now exceeds everything that a rival can still be awarded.]
            [Ash has 5, and nobody else can pass 4. You may name the winner.]
         9    3 points to Elm

        10  THE WINNER: Ash with 5 points, 1 ahead of Birch.

            1.  Ash     5
            2.  Birch   4
            3.  Elm     3
            4.  Cedar   0
            5.  Damson  0

    """)
}

test "rivals who are counted may all be level" with scenarios {
  level = trees(5)
  var source = harvest_header("1", trees(6)) + "judge: Last\nslot: last\n1 Fir\n"
  for name in level { source.add("own: {name}\n") }
  for judge in 0..10 { source.add("judge: J{judge}\n1 {level[judge % 5]}\n") }
  expect unindented_script(source).contains("[Still open for 4 entries (level).]")
}
