// A contest whose ballots have been checked.

// The points that one judge gives one entry. It's 0 for an entry that the judge passed over.
pub type Mark = u32

// Entries and judges are known by their position in the Contest's lists. Slots count from 0.
pub data Ballot {
  judge: Text,
  fixed_slot: Size?,
  marks: List<Mark>,  // One for each entry.
  // The entries that the judge may not vote for, in the order that they performed.
  own: List<Size> = [],
}

// A step of the organizer's tie rule. A rule ends with a final step, so no tie is left to chance.
pub table TieBreak | words: Str        | is_final: Bool | meaning: Str {
  countback        | "countback"       | false          | "more of the highest marks"
  most_judges      | "most judges"     | false          | "points from more judges"
  performed_first  | "performed first" | true           | "performed first"
  performed_last   | "performed last"  | true           | "performed last"
  shared_place     | "shared place"    | true           | "the place is shared"
}

pub data Contest {
  title: Text,
  entries: List<Text>,  // In the order that they performed.
  scale: List<Mark>,    // The different marks that a ballot gives, lowest first.
  passed_over: Size,    // How many entries each ballot gives nothing, counting the judge's own.
  tie_rule: List<TieBreak>,
  ballots: List<Ballot>,
}
  where entries.size >= 2
    and scale.size >= 1
    and ballots.size >= 1
    and ballots.all(ballot => {
      ballot.marks.size == entries.size and ballot.marks.all(mark => mark <= scale[scale.size - 1])
    })
    and ballots.all(ballot => ballot.marks.count(mark => mark == 0) == passed_over)
    and ballots.all(ballot => {
      ballot.own.all(entry => entry < ballot.marks.size and ballot.marks[entry] == 0)
    })
    and ballots.all(ballot => every at in 1..ballot.own.size {
      ballot.own[at - 1] < ballot.own[at]
    })
    and is_scale_of(scale, ballots)

// A show reads out the scale's marks in order. It would skip any other mark, and have no entry to
// name for one that a judge didn't give.
fn is_scale_of(scale: [Mark], ballots: [Ballot]) -> Bool {
  ballots.all(ballot => {
    var given = ballot.marks.filter(mark => mark > 0).sorted()
    given.dedup()
    given == scale
  })
}

// The most that one ballot gives one entry.
pub fn Contest.top_mark(self) -> Mark { @scale[@scale.size - 1] }

// The least that a ballot can give an entry that it may vote for and hasn't named, once it's been
// read up to `mark`. It's 0 unless the judge has to mark every entry but their own.
pub fn Contest.lowest_unread(self, ballot: Ballot, mark: Mark) -> Mark {
  if ballot.own.size == @passed_over { @scale.first_where(it => it > mark) else 0 } else { 0 }
}

// The least that a ballot can give an entry that it may vote for.
pub fn Contest.bottom_mark(self, ballot: Ballot) -> Mark { @lowest_unread(ballot, 0) }

pub fn Contest.describe_tie_rule(self) -> Text {
  @tie_rule.map(step => step.meaning).join(", then ")
}

pub fn Contest.names(self, entries: [Size]) -> Text {
  listed(entries.map(entry => @entries[entry]))
}

// Lists some things as a host would say them, as in "Ash, Birch and Cedar".
pub fn listed(items: [Text]) -> Text {
  require items.size > 0

  (others, last) = (items[..items.size - 1], items[items.size - 1])
  if others.is_empty() { last } else { "{others.join(", ")} and {last}" }
}

// Returns `mark`, or 0 if the judge may not vote for the entry.
pub fn Ballot.if_allowed(self, entry: Size, mark: Mark) -> Mark {
  if @own.has(entry) { 0 } else { mark }
}

// There's more than one only if the scale repeats the mark.
pub fn Ballot.entries_given(self, mark: Mark) -> List<Size> {
  var entries = List<Size>()
  for entry, given in @marks {
    if given == mark { entries.push(entry) }
  }

  entries
}
