// These tests run the real main on a simulated machine.
import server/scenarios { CommandResult, run_command }

const village: Str = embed "../examples/village.txt"

fn with_tool(scene: fn()) {
  spoiled = village.replace("judge: The Vicar\n", "judge: The Vicar\n7 Nobody\n")
  scenarios.run(main, autostart: false, files: [("village", village), ("spoiled", spoiled)], scene)
}

test "the example's ballots are accepted" with scenarios {
  with_tool(() => {
    expect run_command("village") == CommandResult { stdout: "9 ballots checked\n" }
  })
}

test "a spoiled ballot is reported" with scenarios {
  with_tool(() => {
    expect run_command("spoiled") == CommandResult {
      exit_code: 1,
      stderr: """
        scoreboard: line 17: The Vicar gives the mark 7, which isn't on the `points:` line
        scoreboard: line 17: The Vicar votes for "Nobody", which isn't an entry

        """,
    }
  })
}

test "a missing file is reported" with scenarios {
  with_tool(() => {
    expect run_command("x")
      == CommandResult { exit_code: 2, stderr: "scoreboard: \"x\": no such file or folder\n" }
  })
}
