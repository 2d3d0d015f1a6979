import html
import ./lineup
import ./player { Label }
import ./samples { Award, Sample }

data Staged { ballots: List<contest.Ballot>, timeline: Timeline, svg: List<html.Token> }

fn stage(contest: Contest) -> Staged {
  order = lineup.around_fixed(contest.ballots, lineup.free_judges(contest.ballots))
  timeline = Timeline { pace: 2s, marks_per_turn: contest.scale.size, turn_count: order.size }
  svg = html.tokens(draw(contest, show.play(contest, order), timeline))
  Staged { ballots: order.map(judge => contest.ballots[judge]), timeline, svg }
}

// Reads a board of one column from the top, with each row's text from left to right.
fn read_board(labels: [Label]) -> List<Text> {
  area = layout.board_area
  on_board =
    labels.filter(it => it.x < area.left + area.width and area.top < it.y < area.top + area.height)
  on_board.filter(it => it.text.starts_with("Entry")).sorted_by(it => it.y).map(name => {
    on_board
      .filter(it => (it.y - name.y).abs() < 20.0)
      .sorted_by(it => it.x)
      .map(it => it.text)
      .join(" | ")
  })
}

fn model_rows(contest: Contest, awards: [Award]) -> List<Text> {
  rows = samples.model_board(contest, awards)
  rows.map(((place, entry, points)) => {
    shared = if rows.count(row => row.0 == place) > 1 { "=" } else { "" }
    "{shared}{place} | Entry {entry} | {points}"
  })
}

test "the board on screen matches the model before and after every mark" (sample: Sample) {
  contest = sample.contest()
  staged = stage(contest)
  var expected = model_rows(contest, [])
  expect read_board(player.labels_at(staged.svg, none)) == expected
  for slot in 0..staged.ballots.size {
    for step, mark in contest.scale {
      landing = staged.timeline.landing(slot, step)
      expect read_board(player.labels_at(staged.svg, landing - 1ms)) == expected
      expected = model_rows(contest, samples.awards_until(staged.ballots, slot, mark))
      expect read_board(player.labels_at(staged.svg, landing)) == expected
    }
  }

  expect read_board(player.labels_at(staged.svg, 24h)) == expected
}

test "names are shown as they were written, and never run as markup" {
  name = `</text><script>alert("R&B")</script>`
  plain = samples.random_contest(1, 3, 1, [1], [:shared_place])
  staged = stage(Contest { ..plain, title: name, entries: [name, "b", "c"] })
  expect player.labels_at(staged.svg, 0s).count(label => label.text == name) == 2
  expect not staged.svg.any(token => token is :start(tag) and tag.name == "script")
}
