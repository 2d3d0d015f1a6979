// Runs the real main on a simulated machine. A test that uses these has to say `with scenarios`.
import server/scenarios { CommandResult, read_file, run_command }
import ./main

// The machine starts with one file, which is called "contest".
pub fn with_contest(source: Str, scene: fn()) {
  scenarios.run(main.main, autostart: false, files: [("contest", source)], scene)
}

pub fn expect_script(options: Str, source: Str, script: Str) {
  with_contest(source, () => {
    expect run_command("contest {options}") == CommandResult { stdout: script }
  })
}

// The file has just this mistake, and so nothing is made.
pub fn expect_refusal(source: Str, problem: Str) {
  with_contest(source, () => {
    expect run_command("contest --svg show")
      == CommandResult { exit_code: 1, stderr: "scoreboard: {problem}\n" }
    expect read_file("show") is none
  })
}

// The script that's printed, with each line's indent removed.
pub fn unindented_script(source: Str) -> Text {
  var script = ""
  with_contest(source, () => { script = run_command("contest").stdout })
  script.lines().map(line => line.trim()).join("\n")
}
