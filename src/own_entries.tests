// Contests in which judges have entries of their own, run through the real main.
import server/scenarios { CommandResult, read_file, run_command }
import ./main

// The first judge's line is line 8.
fn harvest(points: Str, ballots: Str) -> Text {
  """
    title: Harvest Songs
    points: {points}
    ties: countback, performed first
    entry: Ash
    entry: Birch
    entry: Cedar
    entry: Damson
    {ballots}
    """
}

fn expect_refusal(source: Str, problem: Str) {
  scenarios.run(main.main, autostart: false, files: [("contest", source)], () => {
    expect run_command("contest --svg show")
      == CommandResult { exit_code: 1, stderr: "scoreboard: {problem}\n" }
    expect read_file("show") is none
  })
}

test "nothing is made if a judge votes for their own entry" with scenarios {
  expect_refusal(
    harvest("3 1", "judge: North\n1 Ash\n3 Birch\njudge: East\n3 Ash\n1 Cedar\nown: Cedar"),
    `line 13: East votes for "Cedar", which is their own entry`,
  )
}

test "nothing is made if an `own:` line names no entry, or repeats one" with scenarios {
  expect_refusal(
    harvest("3 1", "judge: North\nown: Rowan\n1 Ash\n3 Birch"),
    `line 9: North calls "Rowan" their own, but it isn't an entry`,
  )
  expect_refusal(
    harvest("3 1", "judge: North\nown: Damson\nown: Damson\n1 Ash\n3 Birch"),
    `line 10: North calls "Damson" their own again`,
  )
}

test "a judge who has to rank every entry can't have one of their own" with scenarios {
  ballot = "judge: North\nown: Damson\n4 Ash\n3 Birch\n2 Cedar"
  expect_refusal(harvest("4 3 2 1", ballot), "line 8: North hasn't given every mark. Missing: 1")
  expect_refusal(
    harvest("4 3 2 1", ballot + "\n1 Damson"),
    `line 13: North votes for "Damson", which is their own entry`,
  )
}
