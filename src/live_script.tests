// Scripts for live shows, from the real main.
import server/scenarios { CommandResult, read_file, run_command }
import ./command { with_contest }
import ./sample_files { harvest, trees }
import ./samples { Sample }
import ./timeline { Pace }

test "a spoiled ballot still stops everything" with scenarios {
  source = harvest("3 1", trees(3), [
    "judge: North; slot: 1; 1 Ash; 3 Birch",
    "judge: East; slot: 2; 1 Ash; 3 Damson",
    "judge: South; slot: 3; 3 Ash; 1 Cedar",
  ])
  with_contest(source, () => {
    refused = run_command("contest --live --svg show.svg")
    expect refused.exit_code == 1 and refused.stdout == "" and refused.stderr.contains("Damson")
    expect read_file("show.svg") is none
  })
}

// Rewrites a sample's timed script as the ticket says, by counting the lines that have a time.
fn numbered(timed: Str) -> Text {
  var text = "", count = 0
  for line in timed.lines() {
    if line.starts_with("  0:") {
      count += 1
      text.add("{count}".pad_start(6) + "{line[6..]}\n")
      text = text.replace("open until {line[2..6]}.", "open until cue {count}.")
    } else {
      text.add("{line}\n")
    }
  }

  text.replace(
    "Times count from the start of the animation.",
    "Press Space once at each number, or Left to go back.",
  )
}

test "a live script is the timed one with its cues numbered" (sample: Sample, pace: Pace)
    with scenarios {
  source = samples.file_text(sample.contest())
  with_contest(source, () => {
    timed = run_command("contest --pace 1s").stdout
    expect run_command("contest --live --pace {pace.micros()}us")
      == CommandResult { stdout: numbered(timed) }
  })
}
