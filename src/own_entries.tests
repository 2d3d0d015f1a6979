// Contests in which judges have entries of their own, run through the real main.
import server/scenarios { read_file, run_command, write_file }
import ./command { expect_refusal, unindented_script, with_contest }
import ./contest { Ballot, Contest }
import ./sample_files { harvest, trees }
import ./samples { Sample }

test "nothing is made if a judge votes for their own entry" with scenarios {
  ballots = ["judge: North; 1 Ash; 3 Birch", "judge: East; 3 Ash; 1 Cedar; own: Cedar"]
  expect_refusal(
    harvest("3 1", trees(4), ballots),
    `line 13: East votes for "Cedar", which is their own entry`,
  )
}

test "nothing is made if an `own:` line names no entry, or repeats one" with scenarios {
  expect_refusal(
    harvest("3 1", trees(4), ["judge: North; own: Rowan; 1 Ash; 3 Birch"]),
    `line 9: North calls "Rowan" their own, but it isn't an entry`,
  )
  expect_refusal(
    harvest("3 1", trees(4), ["judge: North; own: Damson; own: Damson; 1 Ash; 3 Birch"]),
    `line 10: North calls "Damson" their own again`,
  )
}

test "a judge who has to rank every entry can't have one of their own" with scenarios {
  source = harvest("4 3 2 1", trees(4), ["judge: North; own: Damson; 4 Ash; 3 Birch; 2 Cedar"])
  expect_refusal(source, "line 8: North hasn't given every mark. Missing: 1")
  expect_refusal(
    source + "\n1 Damson",
    `line 13: North votes for "Damson", which is their own entry`,
  )
}

test "the note is in just the right turns, and isn't a cue or on the screen" (sample: Sample)
    with scenarios {
  drawn = sample.contest()
  contest = Contest {
    ..drawn,
    ballots: List.filled_by(sample.judges, slot => Ballot {
      ..drawn.ballots[slot],
      fixed_slot: slot,
    }),
  }

  source = samples.file_text(contest)
  with_contest(source, () => {
    write_file("plain", source.replace("own:", "# own:"))
    live = each("", "--live")
    script = run_command("contest --svg show {live}").stdout
    expect run_command("plain --svg plain-show {live}").exit_code == 0
    expect read_file("show") is some(svg) and read_file("plain-show") == svg

    turns = script.split_text("  JUDGE ").list()[1..]
    for slot, ballot in contest.ballots {
      expect turns[slot].count("May not vote") == Int(ballot.own.size > 0)
      if ballot.own.size > 0 {
        expect turns[slot].lines()[1] == "        [May not vote for {contest.names(ballot.own)}.]"
      }
    }
  })
}

test "a rival's best doesn't count the points of a judge whose own it is" with scenarios {
  source = harvest("3 1", trees(4), [
    "judge: North; slot: 1; 3 Ash; 1 Birch",
    "judge: East; slot: 2; 3 Ash; 1 Birch",
    "judge: South; own: Birch; 3 Cedar; 1 Damson",
  ])
  script = unindented_script(source)
  expect script.contains("""
    0:24    3 points to Ash
    [*** DECIDED *** The lead now exceeds everything that a rival can still be awarded.]
    [Ash has 6, and nobody else can pass 3. You may name the winner.]
    """)
}

test "a judge who has to mark all the other entries makes some points sure" with scenarios {
  source = harvest("3 2 1", trees(4), [
    "judge: North; slot: 1; 3 Ash; 2 Birch; 1 Cedar",
    "judge: East; slot: 2; 3 Ash; 2 Damson; 1 Birch",
    "judge: South; own: Damson; 3 Birch; 2 Ash; 1 Cedar",
  ])
  script = unindented_script(source)
  expect script.contains("""
    0:28    3 points to Ash
    [*** DECIDED *** No way of casting the unread marks can change the winner.]
    [Ash has 6 and is bound to reach 7, and nobody else can pass 6. You may name the winner.]
    """)
}

test "a judge whose marks are foregone isn't kept for last" with scenarios {
  source = harvest("1", trees(4), [
    "judge: North; 1 Ash",
    "judge: East; own: Birch; own: Cedar; own: Damson; 1 Ash",
  ])
  script = unindented_script(source)
  expect script.contains("JUDGE 1 OF 2: East") and script.contains("open until 0:20")
}

test "a result that the `own:` lines settle is DECIDED at the first mark" with scenarios {
  source = harvest("1", trees(4), [
    "judge: North; own: Birch; own: Cedar; own: Damson; 1 Ash",
    "judge: East; own: Birch; own: Cedar; own: Damson; 1 Ash",
  ])
  expect unindented_script(source).contains("""
    0:10    1 point to Ash
    [*** DECIDED *** No way of casting the unread marks can change the winner.]
    [Ash has 1 and is bound to reach 2, and nobody else can pass 0. You may name the winner.]
    """)
}
