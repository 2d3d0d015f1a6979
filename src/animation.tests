import html
import ./player
import ./samples { Award, Sample, model_rows }
import ./staging { ballots_in_file_order, file_order }

data Staged { ballots: List<contest.Ballot>, timeline: Timeline, svg: List<html.Token> }

fn stage(contest: Contest) -> Staged {
  order = file_order(contest)
  timeline = Timeline { pace: 2s, marks_per_turn: contest.scale.size, turn_count: order.size }
  svg = html.tokens(draw(contest, show.play(contest, order), timeline))
  Staged { ballots: ballots_in_file_order(contest), timeline, svg }
}

fn Staged.board_at(self, time: Duration?) -> List<Text> { player.board_at(@svg, time) }

fn Staged.panel_at(self, time: Duration?) -> Text { player.panel_at(@svg, time) }

test "each mark flies to its entry, and the board matches the model throughout" (sample: Sample) {
  contest = sample.contest()
  staged = stage(contest)
  timeline = staged.timeline
  var counted = List<Award>()
  expect staged.board_at(none) == model_rows(contest, [], [])
  for slot in 0..staged.ballots.size {
    var chips = List<Award>()
    expect staged.board_at(timeline.turn_start(slot)) == model_rows(contest, counted, chips)
    for step, mark in contest.scale {
      expect staged.board_at(timeline.launch(slot, step) - 1ms)
        == model_rows(contest, counted, chips)

      // The chip reaches its row first, and then the board changes.
      awards = samples.awards_until(staged.ballots, slot, mark)
      chips = awards.filter(award => award.slot == slot)
      expect staged.board_at(timeline.landing(slot, step) - 1ms)
        == model_rows(contest, counted, chips)
      counted = awards
      expect staged.board_at(timeline.landing(slot, step)) == model_rows(contest, counted, chips)
    }
  }

  expect staged.board_at(24h) == model_rows(contest, counted, [])
}

test "a card that overtakes is drawn last, until it has arrived" {
  plain = samples.random_contest(1, 3, 1, [1], [:performed_first])
  ballot = contest.Ballot { judge: "Ann", fixed_slot: none, marks: [0, 1, 0] }
  staged = stage(Contest { ..plain, ballots: [ballot] })
  landing = staged.timeline.landing(0, 0)
  (time, top_card) = each((landing, "Entry 1"), (landing + staged.timeline.slide(), "Entry 2"))
  labels = player.labels_at(staged.svg, time)
  expect labels.last_where(it => it.text.starts_with("Entry"))?.text == top_card
}

test "the panel names each judge in turn, with a full rack of marks" (sample: Sample) {
  staged = stage(sample.contest())
  rack = sample.marks().sorted().map(mark => "{mark}").join(" ")
  expect staged.panel_at(none).ends_with(" voted")
  for slot, ballot in staged.ballots {
    expect staged.panel_at(staged.timeline.turn_start(slot))
      == "Judge {slot + 1} of {sample.judges} {ballot.judge} {rack}"
  }
}

test "the model's winners are announced, and not before the last mark is in" (sample: Sample) {
  contest = sample.contest()
  staged = stage(contest)
  finale = staged.timeline.finale()
  for second in 0..finale.seconds() { expect not staged.panel_at(1s * second).contains("WINNER") }
  expect not staged.panel_at(each(none, some(finale - 1ms))).contains("WINNER")

  rows = samples.model_board(contest, samples.awards_until(staged.ballots, sample.judges, 0))
  panel = staged.panel_at(finale)
  expect panel.starts_with(if rows[1].0 == 1 { "THE WINNERS " } else { "THE WINNER " })
  for (place, entry, _) in rows { expect panel.contains("Entry {entry}") == (place == 1) }
  expect panel.contains(" {rows[0].2} point")
  expect panel.contains("tie rule") == (rows[1].0 != 1 and rows[0].2 == rows[1].2)
}

test "names are shown as they were written, and never run as markup" {
  name = `</text><script>alert("R&B")</script>`
  plain = samples.random_contest(1, 3, 1, [1], [:shared_place])
  staged = stage(Contest { ..plain, title: name, entries: [name, "b", "c"] })
  expect player.labels_at(staged.svg, 0s).count(label => label.text == name) == 2
  expect not staged.svg.any(token => token is :start(tag) and tag.name == "script")
}
