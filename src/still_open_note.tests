// The script's "Still open" note, which says who could catch the leader.
import server/scenarios
import ./command { unindented_script }
import ./contest { Contest }
import ./contest_file
import ./sample_files { harvest, harvest_header, trees }
import ./samples { Sample }
import ./sound_ballots { alternatives, certain_winner, least }
import ./staging { ballots_in_file_order, script_in_file_order }

fn notes_for(source: Str) -> Text {
  unindented_script(source).lines().filter(line => line.contains("Still open")).join("\n")
}

test "a rival isn't said to have a chance that the leader's sure points rule out" {
  ballots = ["judge: J1; 2 Ash; 1 Birch", "judge: J2; 2 Ash; 1 Birch", "judge: J3; 2 Ash; 1 Birch"]
  contest = contest_file.parse(harvest("2 1", trees(2), ballots, ties: "shared place"))
  turns = script_in_file_order(contest).split_text("  JUDGE ").list()
  expect turns[1].contains("Birch could catch up")
  expect not turns[2].contains("could catch up")  // It's 4 to 2, and would end 5 to 4 at worst.
}

test "a rival can't catch up by the points of a judge whose own it is" with scenarios {
  source = harvest("3 1", trees(4), [
    "judge: North; slot: 1; 3 Ash; 1 Birch",
    "judge: East; own: Birch; 3 Ash; 1 Cedar",
  ])
  expect notes_for(source)
    == "[Still open: with up to 3 more each, Cedar and Damson could catch up.]"
}

test "rivals who can get different amounts each have their own figure" with scenarios {
  source = harvest("3 1", trees(4), [
    "judge: North; slot: 1; 3 Ash; 1 Birch",
    "judge: East; slot: 2; 1 Ash; 3 Birch",
    "judge: South; slot: 3; 1 Cedar; 3 Damson",
    "judge: West; slot: 4; own: Birch; 3 Cedar; 1 Damson",
  ])
  expect notes_for(source) == """
    [Still open for Birch (6 more at most), Cedar (9 more at most) and Damson (9 more at most).]
    [Still open for Birch (3 more at most), Cedar (6 more at most) and Damson (6 more at most).]
    [Still open for Birch (level), Damson (3 more at most) and Cedar (3 more at most).]
    """
}

test "rivals are still counted with their largest figure, and one that can get nothing is level"
    with scenarios {
  source = harvest("3 1", trees(5), [
    "judge: North; slot: 1; 3 Ash; 1 Birch",
    "judge: East; slot: 2; 1 Ash; 3 Birch",
    "judge: South; slot: 3; own: Birch; 1 Ash; 3 Elm",
  ])
  expect notes_for(source) == """
    [Still open for 4 entries (6 more at most).]
    [Still open for Birch (level).]
    """
}

test "rivals who are counted may all be level" with scenarios {
  level = trees(5)
  var source = harvest_header("1", trees(6)) + "judge: Last\nslot: last\n1 Fir\n"
  for name in level { source.add("own: {name}\n") }
  for judge in 0..10 { source.add("judge: J{judge}\n1 {level[judge % 5]}\n") }
  expect unindented_script(source).contains("[Still open for 4 entries (level).]")
}

test "the leader may already have lost, and then nobody is said to be chasing" with scenarios {
  source = harvest("1", trees(4), [
    "judge: North; slot: 1; 1 Ash",
    "judge: East; own: Ash; own: Cedar; own: Damson; 1 Birch",
    "judge: South; own: Ash; own: Cedar; own: Damson; 1 Birch",
  ])
  script = unindented_script(source)
  expect script.contains("""
    [Birch has 0 and is bound to reach 2, and nobody else can pass 1. You may name the winner.]
    In the lead: Ash with 1 point, 1 ahead of Birch.
    """)
  expect not script.contains("Still open")
}

test "a note has just the rivals that some ballots would let catch up, and what each can get" (
  sample: Sample,
) {
  contest = sample.contest()
  ballots = ballots_in_file_order(contest)
  possible = ballots.map(ballot => alternatives(ballot))
  for slot, turn in script_in_file_order(contest).split_text("  JUDGE ").list()[1..ballots.size] {
    heard = samples.awards_until(ballots, slot, Int.max_value())
    rows = samples.model_board(contest, heard)
    (_, leader, lead) = rows[0]

    // An entry that isn't in the lead may already be certain to win, and then there's no chase.
    is_open = certain_winner(ballots, heard) is none
    left = possible[slot + 1..]
    chasers = rows[1..].filter(((_, rival, points)) => {
      is_open and points >= lead + least(left, marks => Int(marks[leader]) - marks[rival])
    })

    reaches = chasers.map(row => (row.1, -least(left, marks => -Int(marks[row.1]))))
    notes = turn.lines().filter(line => line.contains("Still open") or line.contains("catch up"))
    expect notes.map(line => line.trim()).join("\n") == model_chase(contest, reaches)

    // Whatever the words, a rival that's called level has the leader's points.
    for (_, rival, points) in rows {
      if turn.contains("Entry {rival} (level)") { expect points == lead }
    }
  }
}

// The note for some rivals, each with the most that any sound ballots would still give it.
fn model_chase(contest: Contest, reaches: [(Int, Int)]) -> Text {
  most = reaches.map(it => it.1).max() else return ""
  if reaches.all(it => it.1 == most) and most > 0 {
    names = contest.names(reaches.map(it => Size(it.0)))
    who = if reaches.size > 3 { "{reaches.size} entries" } else { names }
    return "[Still open: with up to {most} more each, {who} could catch up.]"
  }

  note = match reaches.map(((rival, more)) => "Entry {rival} ({more} more at most)") {
    [a] => "[Still open for {a}.]"
    [a, b] => "[Still open for {a} and {b}.]"
    [a, b, c] => "[Still open for {a}, {b} and {c}.]"
    else => "[Still open for {reaches.size} entries ({most} more at most).]"
  }

  note.replace("(0 more at most)", "(level)")
}
