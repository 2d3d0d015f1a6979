// Contests for tests, and a slow model of the rules that shares no code with the program.
import random
import ./contest { Ballot, Contest, Mark, TieBreak }

// Small marks, so that ties are common.
pub table Scale | marks: List<Mark> {
  single        | [1]
  approval      | [1, 1]
  podium        | [3, 2, 1]
  top_heavy     | [4, 1, 1]
  twin_top      | [3, 3, 1]
  spread        | [9, 5, 2, 1]
  ranking       | [6, 4, 3, 3, 2]
}

pub table Rule | steps: List<TieBreak> {
  shared       | [:shared_place]
  first        | [:performed_first]
  last         | [:performed_last]
  countback    | [:countback, :most_judges, :shared_place]
  judges       | [:most_judges, :countback, :performed_last]
}

// How many times in four an entry that a judge passed over is their own.
pub table Kinship | in_four: Int {
  strangers       | 0
  neighbors       | 2
  family          | 3
}

pub type EntryCount = Int where 2 <= it <= 5
pub type JudgeCount = Int where 1 <= it <= 6

pub data Sample {
  seed: u32,
  entries: EntryCount,
  judges: JudgeCount,
  scale: Scale,
  rule: Rule,
  kinship: Kinship,
}

// A ballot can't have more marks than there are entries.
pub fn Sample.marks(self) -> List<Mark> { copy @scale.marks.first_items(@entries) }

pub fn Sample.contest(self) -> Contest {
  with_own_entries(random_contest(@seed, @entries, @judges, @marks(), @rule.steps), @seed, @kinship)
}

pub fn with_own_entries(contest: Contest, seed: u32, kinship: Kinship) -> Contest {
  var rng = random.new(seed), ballots = copy contest.ballots
  for edit ballot in ballots {
    ballot.own = ballot.entries_given(0).filter(_ => rng.below(4) < kinship.in_four)
  }

  Contest { ..contest, ballots }
}

// About a quarter of the judges have a fixed slot.
pub fn random_contest(
  seed: u32,
  entries: Size,
  judges: Size,
  marks: [Mark],
  rule: [TieBreak],
) -> Contest {
  var rng = random.new(seed), slots = List.filled_by(judges, slot => slot), ballots = List<Ballot>()
  rng.shuffle(edit slots)
  for judge, slot in slots {
    var given = copy marks
    given.grow_to(entries, 0)
    rng.shuffle(edit given)
    fixed_slot: Size? = if rng.below(4) == 0 { slot } else { none }
    ballots.push(Ballot { judge: "Judge {judge}", fixed_slot, marks: given })
  }

  var scale = marks.sorted()
  scale.dedup()
  names = List.filled_by(entries, entry => "Entry {entry}")
  Contest {
    title: "Sample",
    entries: names,
    scale,
    passed_over: entries - marks.size,
    tie_rule: copy rule,
    ballots,
  }
}

// One entry's points from one judge.
pub data Award { slot: Int, entry: Int, mark: Int }

pub fn awards_until(ballots: [Ballot], last_slot: Int, last_mark: Int) -> List<Award> {
  var awards = List<Award>()
  for slot, ballot in ballots {
    for entry, mark in ballot.marks {
      if mark > 0 and (slot, Int(mark)) <= (last_slot, last_mark) {
        awards.push(Award { slot, entry, mark })
      }
    }
  }

  awards
}

pub fn model_points(awards: [Award], entry: Int) -> Int {
  awards.filter(award => award.entry == entry).sum(award => award.mark)
}

fn is_ahead(contest: Contest, awards: [Award], a: Int, b: Int) -> Bool {
  if model_points(awards, a) != model_points(awards, b) {
    return model_points(awards, a) > model_points(awards, b)
  }

  for step in contest.tie_rule {
    match step {
      :countback => for _, mark in reverse contest.scale {
        of_a = awards.count(award => award.entry == a and award.mark == mark)
        of_b = awards.count(award => award.entry == b and award.mark == mark)
        if of_a != of_b { return of_a > of_b }
      }
      :most_judges => {
        of_a = awards.count(award => award.entry == a)
        of_b = awards.count(award => award.entry == b)
        if of_a != of_b { return of_a > of_b }
      }
      :performed_first => return a < b
      :performed_last => return a > b
      :shared_place => {}
    }
  }

  false
}

// Returns (place, entry, points) for each row, from the top.
pub fn model_board(contest: Contest, awards: [Award]) -> List<(Int, Int, Int)> {
  entries = List.filled_by(contest.entries.size, entry => Int(entry))
  entries
    .map(entry => {
      place = 1 + entries.count(other => is_ahead(contest, awards, other, entry))
      (Int(place), entry, model_points(awards, entry))
    })
    .sorted()
}

// Casts what's unread of a ballot to help `rival` most against `entry`, and returns what `entry`
// would then gain on it. `is_heard` says which of the ballot's marks have been read out. Those stay
// where they are, and the judge's own entries keep their 0.
pub fn worst_swing(ballot: Ballot, is_heard: [Bool], entry: Size, rival: Size) -> Int {
  is_settled = List.filled_by(is_heard.size, other => is_heard[other] or ballot.own.has(other))
  var unread = List<Mark>()
  for other, mark in ballot.marks {
    if not is_settled[other] { unread.push(mark) }
  }

  unread.sort()
  to_rival = if is_settled[rival] { ballot.marks[rival] } else { unread.remove(unread.size - 1) }
  to_entry = if is_settled[entry] { ballot.marks[entry] } else { unread[0] }
  Int(to_entry) - to_rival
}

// Returns the entry that would beat every rival, however the marks that aren't in `awards` were
// cast. `ballots` are in the order that they're revealed.
pub fn model_winner(ballots: [Ballot], awards: [Award]) -> Int? {
  var is_heard = ballots.map(ballot => ballot.marks.map(_ => false))
  for award in awards { is_heard[award.slot][award.entry] = true }
  entries = List.filled_by(ballots[0].marks.size, entry => Int(entry))
  entries.first_where(entry => {
    entries.all(rival => {
      if rival == entry { return true }
      var lead = 0
      for slot, ballot in ballots { lead += worst_swing(ballot, is_heard[slot], entry, rival) }

      lead > 0
    })
  })
}

// Returns an order's open frames, its lead changes, and its weighted margins below zero, so that
// the greater of two results is the more exciting.
pub fn model_suspense(contest: Contest, order: [Size]) -> (Int, Int, Int) {
  ballots = order.map(judge => contest.ballots[judge])
  var open_frames = 0, lead_changes = 0, gaps = 0, leaders = List<Int>()
  for slot in 0..ballots.size {
    open_frames += contest.scale.count(mark => {
      model_winner(ballots, awards_until(ballots, slot, mark)) is none
    })

    rows = model_board(contest, awards_until(ballots, slot, Int.max_value()))
    new_leaders = rows.filter(row => row.0 == 1).map(row => row.1)
    if slot > 0 and not new_leaders.all(entry => leaders.has(entry)) { lead_changes += 1 }
    leaders = new_leaders
    gaps += (slot + 1) * (rows[0].2 - rows[1].2)
  }

  (open_frames, lead_changes, -gaps)
}

// Returns every order that has each judge once, and the fixed ones in their slots.
pub fn allowed_orders(contest: Contest) -> List<List<Size>> {
  var orders: List<List<Size>> = [[]]
  for slot in 0..contest.ballots.size {
    var longer = List<List<Size>>()
    for order in orders {
      for judge, ballot in contest.ballots {
        if not order.has(judge) and (ballot.fixed_slot else slot) == slot {
          longer.push(order + [judge])
        }
      }
    }

    orders = longer
  }

  orders
}

// Writes the contest as an organizer would, with each ballot's votes in the order of the entries.
pub fn file_lines(contest: Contest) -> List<Text> {
  points = contest.ballots[0].marks.filter(mark => mark > 0).map(mark => "{mark}")
  var lines: List<Text> = [
    "title: {contest.title}",
    "points: {points.join(" ")}",
    "ties: {contest.tie_rule.map(step => step.words).join(", ")}",
  ]

  for name in contest.entries { lines.push("entry: {name}") }
  for ballot in contest.ballots {
    lines.push("judge: {ballot.judge}")
    if ballot.fixed_slot is some(slot) { lines.push("slot: {slot + 1}") }
    for entry in ballot.own { lines.push("own: {contest.entries[entry]}") }
    for entry, mark in ballot.marks {
      if mark > 0 { lines.push("{mark} {contest.entries[entry]}") }
    }
  }

  lines
}

pub fn file_text(contest: Contest) -> Text { file_lines(contest).join("\n") }

// The board for `counted`, with a chip on the row of each of `chips`.
pub fn model_rows(contest: Contest, counted: [Award], chips: [Award]) -> List<Text> {
  rows = model_board(contest, counted)
  rows.map(((place, entry, points)) => {
    shared = if rows.count(row => row.0 == place) > 1 { "=" } else { "" }
    chip = chips.filter(award => award.entry == entry).map(award => "{award.mark} | ").join("")
    "{shared}{place} | Entry {entry} | {chip}{points}"
  })
}

// Reads the words of a script's cue, such as "3 points to Entry 0 and Entry 2".
pub fn awards_in_cue(slot: Int, words: Str) -> List<Award> {
  (announced, some(names)) = words.cut_text(" to Entry ") else panic("a cue names an entry")
  mark = announced.cut(' ').0.to_int() else panic("a cue starts with a mark")
  names.split_text(" and Entry ").map(name => {
    Award { slot, entry: name.to_int() else panic("names end in a number"), mark }
  })
}
