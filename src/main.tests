// These tests run the real main on a simulated machine.
import html
import server/scenarios { CommandResult, read_file, run_command }
import ./command { expect_refusal, with_contest }
import ./contest { Contest }
import ./player
import ./sample_files { harvest, trees }
import ./samples { Award, Sample, model_rows }

const village: Str = embed "../examples/village.txt"

test "the script is printed, or else saved" with scenarios {
  with_contest(village, () => {
    printed = run_command("contest")
    expect printed.exit_code == 0 and printed.stdout.contains("the result is open until 3:00")
    expect printed.stdout.contains("JUDGE 1 OF 9: The Vicar (fixed slot)")
    expect printed.stdout.contains("JUDGE 9 OF 9: The Mayor (fixed slot)")

    expect run_command("contest --script host") == CommandResult {}
    expect read_file("host") == printed.stdout
  })
}

test "the animation is saved, and is the same each time" with scenarios {
  with_contest(village, () => {
    expect run_command("contest --svg one --script host") == CommandResult {}
    expect run_command("contest --svg two").stdout == read_file("host")
    expect read_file("one") is some(svg) and svg.starts_with("<svg") and read_file("two") == svg
  })
}

test "the script never takes the animation's place" with scenarios {
  with_contest(village, () => {
    expect run_command("contest --svg out --script ./out") == CommandResult {
      exit_code: 2,
      stderr: "scoreboard: --script and --svg are the same file\n",
    }
  })
}

test "a folder isn't taken for a file that's inside it" with scenarios {
  with_contest(village, () => {
    failed = run_command("contest --svg . --script host")
    expect failed.exit_code == 3 and failed.stderr.contains("the animation wasn't written")
  })
}

test "the pace sets the times, within its range" with scenarios {
  with_contest(village, () => {
    expect run_command("contest --pace 1s").stdout.contains("the result is open until 1:30")
    refused = run_command("contest --pace {each("0s", "99ms", "61s")}")
    expect refused.exit_code == 2 and refused.stderr.contains("must be from 100ms to 60s")
  })
}

test "a cue that falls between two seconds isn't given early" with scenarios {
  with_contest(village, () => {
    expect run_command("contest --pace 1.5s").stdout.contains("0:07.5    3 points to Old Tom's")
    expect run_command("contest --pace 300ms").stdout.contains("0:27.6  THE WINNER")
  })
}

test "the ballots are never overwritten" with scenarios {
  with_contest(village, () => {
    option = each("--svg", "--script")
    expect run_command("contest {option} ./contest")
      == CommandResult { exit_code: 2, stderr: "scoreboard: {option} is the contest file\n" }
    expect read_file("contest") == village
  })
}

test "an output that can't be written is reported" with scenarios {
  with_contest(village, () => {
    (option, output) = each(("--svg", "animation"), ("--script", "script"))
    failed = run_command("contest {option} nowhere/out")
    expect failed.exit_code == 3 and failed.stderr.contains("the {output} wasn't written")
  })
}

test "the host is warned just if the animation is saved and the script isn't" with scenarios {
  source = harvest("3 2", trees(3), [
    "judge: North; slot: 1; 3 Ash; 2 Birch",
    "judge: South; slot: 2; 3 Ash; 2 Birch",
    "judge: East; slot: 3; 3 Ash; 2 Cedar",
  ])
  with_contest(source, () => {
    expect run_command("contest --svg whole --script host") == CommandResult {}

    error = "scoreboard: the script wasn't written: \"missing/host\": no such file or folder\n"
    warning = "scoreboard: the animation is new, so an older script may not match it\n"
    expect run_command("contest --svg show --script missing/host")
      == CommandResult { exit_code: 3, stderr: error + warning }
    expect read_file("show") is some(svg) and read_file("whole") == svg

    expect run_command("contest --script missing/host")
      == CommandResult { exit_code: 3, stderr: error }
    unsaved = run_command("contest --svg missing/show --script missing/host")
    expect unsaved.exit_code == 3 and unsaved.stderr.lines().size == 1
  })
}

test "a spoiled ballot is reported, and nothing is made" with scenarios {
  spoiled = village.replace("judge: The Vicar\n", "judge: The Vicar\n7 Nobody\n")
  with_contest(spoiled, () => {
    expect run_command("contest --svg show --script host") == CommandResult {
      exit_code: 1,
      stderr: """
        scoreboard: line 17: The Vicar gives the mark 7, which isn't on the `points:` line
        scoreboard: line 17: The Vicar votes for "Nobody", which isn't an entry

        """,
    }

    expect read_file("show") is none and read_file("host") is none
  })
}

test "a spoiled ballot stops a live show too" with scenarios {
  source = harvest("3 1", trees(3), [
    "judge: North; slot: 1; 1 Ash; 3 Birch",
    "judge: East; slot: 2; 1 Ash; 3 Damson",
    "judge: South; slot: 3; 3 Ash; 1 Cedar",
  ])
  with_contest(source, () => {
    refused = run_command("contest --live --svg show.svg")
    expect refused.exit_code == 1 and refused.stdout == "" and refused.stderr.contains("Damson")
    expect read_file("show.svg") is none
  })
}

test "a slot that's taken, a tie rule with no end or a second vote for an entry stops it too"
    with scenarios {
  east = "judge: East; slot: 2; 1 Ash; 3 Birch"
  expect_refusal(
    harvest("3 1", trees(4), ["judge: North; slot: last; 3 Ash; 1 Birch", east]),
    "line 13: slot 2 is already fixed for North",
  )
  expect_refusal(
    harvest("3 1", trees(4), ["judge: North; slot: 1; 3 Ash; 1 ASH", east]),
    `line 11: North votes for "ASH" again`,
  )

  ballots = ["judge: North; slot: 1; 3 Ash; 1 Birch", east]
  endings = "performed first, performed last, shared place"
  expect_refusal(
    harvest("3 1", trees(4), ballots, ties: "countback, most judges"),
    "line 3: the tie rule needs exactly one of these, at its end: {endings}",
  )
}

test "a missing file is reported" with scenarios {
  with_contest(village, () => {
    expect run_command("x")
      == CommandResult { exit_code: 2, stderr: "scoreboard: \"x\": no such file or folder\n" }
  })
}

// Returns the time and the words of each line of a script that has a time.
fn cues(script_text: Str) -> List<(Duration, Text)> {
  script_text.lines().filter_map(line => {
    (clock, words) = line.trim().cut(' ')
    (minutes, seconds) = clock.cut(':')
    (whole, fraction) = (try seconds).cut('.')
    ms = try "{whole}{(fraction else "").pad_end(3, '0')}".to_int()
    (1m * (try minutes.to_int()) + 1ms * ms, Text((try words).trim()))
  })
}

// This takes every time from the script's own text, so it needs no Timeline.
fn expect_one_story(contest: Contest, script_text: Str, svg: [html.Token]) {
  var slot = -1, heard = List<Award>()
  for (time, words) in cues(script_text) {
    before = model_rows(contest, heard, heard.filter(it => it.slot == slot))
    expect player.board_at(svg, time - 1ms) == before
    expect not player.panel_at(svg, time - 1ms).contains("WINNER")
    if words.starts_with("JUDGE") {
      slot += 1
      name = words.cut_text(": ").1?.trim_suffix(" (fixed slot)") else panic("a judge has a name")
      heading = "Judge {slot + 1} of {contest.ballots.size} {name} "
      expect player.panel_at(svg, time).starts_with(heading)
      expect not player.panel_at(svg, time - 1ms).starts_with(heading)
    } else if words.starts_with("THE WINNER") {
      expect player.panel_at(svg, time).starts_with(words.cut_text(" with ").0.replace(":", ""))
      expect heard.size == samples.awards_until(contest.ballots, slot, Int.max_value()).size
      return
    } else {
      counted = copy heard
      heard.append(samples.awards_in_cue(slot, words))
      expect player.board_at(svg, time)
        == model_rows(contest, counted, heard.filter(it => it.slot == slot))
    }
  }

  panic("the script never names the winner")
}

table Unit  | length: Duration {
  second    | 1s
  tenth     | 100ms
  hundredth | 10ms
  micro     | 1us
}

test "the animation shows each cue of the script at its time" (
  sample: Sample,
  drawn: Pace,
  unit: Unit,
) with scenarios {
  contest = sample.contest()
  source = samples.file_text(contest)
  pace = "{drawn.micros().round_up(unit.length.micros())}us"
  with_contest(source, () => {
    printed = run_command("contest --svg show --pace {pace}")
    expect printed.exit_code == 0
    svg = read_file("show") else panic("the animation was saved")
    expect_one_story(contest, printed.stdout, html.tokens(svg))
  })
}
