// The script's DECIDED notes, which tell the host that the winner is certain.
import server/scenarios
import ./command { unindented_script }
import ./contest_file
import ./sample_files { harvest, trees }
import ./samples { Sample }
import ./sound_ballots { certain_winner }
import ./staging { ballots_in_file_order, script_in_file_order }

test "a tie at the end is only decided at the end, by the rule" {
  ballots = ["judge: J1; 3 Ash; 1 Birch", "judge: J2; 3 Birch; 1 Ash"]
  settled = script_in_file_order(
    contest_file.parse(harvest("3 1", trees(3), ballots, ties: "countback, performed last"))
  )
  expect settled.contains("open until 0:14")
  expect settled.contains("""
    0:14  THE WINNER: Birch with 4 points, level with Ash but ahead by the tie rule (performed last).
            [*** DECIDED *** only now, by the tie rule.]
    """)
  shared = contest_file.parse(harvest("3 1", trees(3), ballots, ties: "shared place"))
  expect script_in_file_order(shared)
    .contains("0:14  THE WINNERS: Ash and Birch with 4 points each, sharing first place.")
}

test "a rival's best doesn't count the points of a judge whose own it is" with scenarios {
  source = harvest("3 1", trees(4), [
    "judge: North; slot: 1; 3 Ash; 1 Birch",
    "judge: East; slot: 2; 3 Ash; 1 Birch",
    "judge: South; own: Birch; 3 Cedar; 1 Damson",
  ])
  script = unindented_script(source)
  expect script.contains("""
    0:24    3 points to Ash
    [*** DECIDED *** The lead now exceeds everything that a rival can still be awarded.]
    [Ash has 6, and nobody else can pass 3. You may name the winner.]
    """)
}

test "a judge who has to mark all the other entries makes some points sure" with scenarios {
  source = harvest("3 2 1", trees(4), [
    "judge: North; slot: 1; 3 Ash; 2 Birch; 1 Cedar",
    "judge: East; slot: 2; 3 Ash; 2 Damson; 1 Birch",
    "judge: South; own: Damson; 3 Birch; 2 Ash; 1 Cedar",
  ])
  script = unindented_script(source)
  expect script.contains("""
    0:28    3 points to Ash
    [*** DECIDED *** No way of casting the unread marks can change the winner.]
    [Ash has 6 and is bound to reach 7, and nobody else can pass 6. You may name the winner.]
    """)
}

test "a result that the `own:` lines settle is DECIDED at the first mark" with scenarios {
  source = harvest("1", trees(4), [
    "judge: North; own: Birch; own: Cedar; own: Damson; 1 Ash",
    "judge: East; own: Birch; own: Cedar; own: Damson; 1 Ash",
  ])
  expect unindented_script(source).contains("""
    0:10    1 point to Ash
    [*** DECIDED *** No way of casting the unread marks can change the winner.]
    [Ash has 1 and is bound to reach 2, and nobody else can pass 0. You may name the winner.]
    """)
}

test "the script says DECIDED at the very mark that makes the winner certain" (sample: Sample) {
  contest = sample.contest()
  ballots = ballots_in_file_order(contest)
  text = script_in_file_order(contest)
  var slot = -1, heard = List<samples.Award>()
  for cue_and_notes in text.split_text("  0:").list()[1..] {
    lines = cue_and_notes.lines().map(line => line.trim())
    (seconds, words) = (lines[0][..2], lines[0][2..].trim())
    if words.starts_with("JUDGE") { slot += 1 }
    if words.contains(" to Entry ") { heard.append(samples.awards_in_cue(slot, words)) }

    // The `own:` lines alone may settle it, and then it's said at the first mark.
    certain = if heard.is_empty() { none } else { certain_winner(ballots, heard) }
    notes = if certain is some((winner, at_least, at_most)) {
      has = samples.model_points(heard, winner)
      (reason, more) = if at_least > has {
        (
          "No way of casting the unread marks can change the winner",
          " and is bound to reach {at_least}",
        )
      } else {
        ("The lead now exceeds everything that a rival can still be awarded", "")
      }

      "[*** DECIDED *** {reason}.]\n[Entry {winner} has {has}{more}, and nobody else can pass {at_most}."
    } else if words.starts_with("THE WINNER") {
      "[*** DECIDED *** only now, by the tie rule.]"
    } else {
      expect not cue_and_notes.contains("DECIDED")
      continue
    }

    expect lines[1..].join("\n").starts_with(notes)
    expect text.contains("the result is open until 0:{seconds}.")
    return
  }

  panic("the script has no finale")
}
