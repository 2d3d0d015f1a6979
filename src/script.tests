// The script's cues, leaders and lesser notes, on generated contests. For the rest, see
// src/decided_note.tests, src/still_open_note.tests and src/whole_scripts.tests.
import server/scenarios { CommandResult, read_file, run_command, write_file }
import ./command { with_contest }
import ./contest { Ballot }
import ./samples { Sample }
import ./staging { ballots_in_file_order, file_order, script_in_file_order }
import ./timeline { Pace }

test "the script reads out every mark once, and is marked just when the model has a winner" (
  sample: Sample,
) {
  contest = sample.contest()
  ballots = ballots_in_file_order(contest)
  text = script_in_file_order(contest)
  lines = text.lines()
  expect lines.count(line => line.contains("DECIDED")) == 1

  var slot = -1, heard = List<samples.Award>(), is_marked = false
  for index, line in lines {
    if line.contains("JUDGE") {
      slot += 1
      expect line.contains(ballots[slot].judge)
    }

    if not line.contains(" to Entry ") { continue }
    heard.append(samples.awards_in_cue(slot, line[6..].trim()))

    if lines[index + 1].contains("DECIDED") {
      is_marked = true
      winner = samples.model_winner(ballots, heard) else panic("it was marked too soon")
      has = lines[index + 2].cut_text(" and is bound").0.cut(',').0.trim()
      expect has == "[Entry {winner} has {samples.model_points(heard, winner)}"
    }

    expect is_marked == (samples.model_winner(ballots, heard) is not none)
  }

  expect heard.sorted_by(award => (award.slot, award.entry))
    == samples.awards_until(ballots, slot, Int.max_value())
  expect slot == ballots.size - 1
  winners =
    samples.model_board(contest, heard).filter(row => row.0 == 1).map(row => "Entry {row.1}")
  finale = lines.first_where(line => line.contains("THE WINNER")) else panic("there's a finale")
  named = finale.cut_text(" with ").0
  expect named.count("Entry") == winners.size and winners.all(name => named.contains(name))
}

// How the script should describe the lead once `heard` has been read out.
fn model_lead(contest: Contest, heard: [samples.Award]) -> Text {
  rows = samples.model_board(contest, heard)
  (first, second) = (rows[0], rows[1])
  leaders = contest.names(rows.filter(row => row.0 == 1).map(row => Size(row.1)))
  lead = "{leaders} with {first.2.with_noun("point", "points")}"
  if second.0 == 1 { return "{lead} each, sharing first place." }
  if first.2 > second.2 {
    return "{lead}, {first.2 - second.2} ahead of Entry {second.1}."
  }

  step = contest.tie_rule.first_where(step => {
    alone = samples.model_board(Contest { ..contest, tie_rule: [step] }, heard)
    alone.first_where(row => row.1 == first.1)?.0 != alone.first_where(row => row.1 == second.1)?.0
  }) else panic("some step put the leader ahead")

  "{lead}, level with Entry {second.1} but ahead by the tie rule ({step.meaning})."
}

test "after each judge, the script gives the model's leader and the reason" (sample: Sample) {
  contest = sample.contest()
  ballots = ballots_in_file_order(contest)
  text = script_in_file_order(contest)
  lead_changes = samples.model_suspense(contest, file_order(contest)).1
  expect text.contains("The lead changes {lead_changes} time")

  var leaders = List<Int>()
  for slot, turn in text.split_text("  JUDGE ").list()[1..] {
    heard = samples.awards_until(ballots, slot, Int.max_value())
    now = samples.model_board(contest, heard).filter(row => row.0 == 1).map(row => row.1)
    label = if slot == ballots.size - 1 {
      if now.size > 1 { "THE WINNERS" } else { "THE WINNER" }
    } else if slot > 0 and now.any(entry => not leaders.has(entry)) {
      "NEW LEADER"
    } else {
      "In the lead"
    }

    expect turn.contains("{label}: {model_lead(contest, heard)}\n")
    leaders = now
  }
}

test "the script notes when the margin first exceeds all the unread points" (sample: Sample) {
  contest = sample.contest()
  all_points = sample.judges * sample.marks().sum(mark => Int(mark))
  var slot = -1, heard = List<samples.Award>(), is_noted = false

  // A sample's show is over within a minute, so every cue starts in the same way.
  for cue_and_notes in script_in_file_order(contest).split_text("  0:").list()[1..] {
    words = cue_and_notes.lines()[0][2..].trim()
    if words.starts_with("JUDGE") { slot += 1 }
    if words.contains(" to Entry ") { heard.append(samples.awards_in_cue(slot, words)) }

    rows = samples.model_board(contest, heard)
    (margin, left) = (rows[0].2 - rows[1].2, all_points - heard.sum(award => award.mark))
    is_due = not is_noted and margin > left > 0
    expect cue_and_notes.contains("all entries together") == is_due
    if is_due {
      expect cue_and_notes.contains("margin of {margin} now exceeds the {left} point")
    }

    is_noted = is_noted or is_due
  }

  expect slot == sample.judges - 1
}

test "the note of own entries is in just the right turns, and isn't a cue or on the screen" (
  sample: Sample,
) with scenarios {
  drawn = sample.contest()
  contest = Contest {
    ..drawn,
    ballots: List.filled_by(sample.judges, slot => Ballot {
      ..drawn.ballots[slot],
      fixed_slot: slot,
    }),
  }

  source = samples.file_text(contest)
  with_contest(source, () => {
    write_file("plain", source.replace("own:", "# own:"))
    live = each("", "--live")
    script = run_command("contest --svg show {live}").stdout
    expect run_command("plain --svg plain-show {live}").exit_code == 0
    expect read_file("show") is some(svg) and read_file("plain-show") == svg

    turns = script.split_text("  JUDGE ").list()[1..]
    for slot, ballot in contest.ballots {
      expect turns[slot].count("May not vote") == Int(ballot.own.size > 0)
      if ballot.own.size > 0 {
        expect turns[slot].lines()[1] == "        [May not vote for {contest.names(ballot.own)}.]"
      }
    }
  })
}

// Rewrites a sample's timed script as a live one, by numbering the lines that have a time.
fn numbered(timed: Str) -> Text {
  var text = "", count = 0
  for line in timed.lines() {
    if line.starts_with("  0:") {
      count += 1
      text.add("{count}".pad_start(6) + "{line[6..]}\n")
      text = text.replace("open until {line[2..6]}.", "open until cue {count}.")
    } else {
      text.add("{line}\n")
    }
  }

  text.replace(
    "Times count from the start of the animation.",
    "Press Space once at each number, or Left to go back.",
  )
}

test "a live script is the timed one with its cues numbered" (sample: Sample, pace: Pace)
    with scenarios {
  source = samples.file_text(sample.contest())
  with_contest(source, () => {
    timed = run_command("contest --pace 1s").stdout
    expect run_command("contest --live --pace {pace.micros()}us")
      == CommandResult { stdout: numbered(timed) }
  })
}
