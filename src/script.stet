// Writes the host's private script.
import unicode
import ./contest { Contest, listed }
import ./show { Frame, Show }
import ./suspense
import ./timeline { Cue, Timeline }

// The cues that get a note. Each is the first of its kind.
data Milestones {
  decided: Cue,      // The winner is certain. After a final tie, that's the winner's own cue.
  beyond_all: Cue?,  // The margin exceeds all the unread points put together.
}

data Writer { contest: read Contest, played: read Show, gutter: Gutter, milestones: Milestones }

pub fn write(contest: Contest, played: Show, timeline: Timeline) -> Text {
  writer = Writer { contest, played, gutter: Gutter(timeline), milestones: Milestones(played) }
  turns = List.filled_by(played.turns.size, slot => writer.turn(slot))
  "{writer.heading()}\n{turns.join("\n")}\n{writer.result()}"
}

fn Milestones.new(played: Show) -> Milestones {
  all_points = played.ending().points_awarded()
  Milestones {
    decided: first_mark(played, it => it.uncatchable is not none) else Cue.winner,
    beyond_all: first_mark(played, it => it.margin() > all_points - it.points_awarded()),
  }
}

// Returns the cue of the first frame that is wanted.
fn first_mark(played: Show, is_wanted: fn(Frame) -> Bool) -> Cue? {
  for slot, turn in played.turns {
    if turn.frames.find_where(is_wanted) is some(step) { return Cue.mark(slot, step) }
  }

  none
}

fn changes_lead(played: Show, slot: Size) -> Bool {
  before = played.turns.get(slot - 1)?.ending().leaders() else []
  suspense.is_lead_change(slot, before, played.turns[slot].ending().leaders())
}

fn count_lead_changes(played: Show) -> Int {
  var count = 0
  for slot in 0..played.turns.size { count += Int(changes_lead(played, slot)) }

  count
}

fn Writer.heading(self) -> Text {
  lead_changes = count_lead_changes(@played).with_noun("time", "times")
  decided = @gutter.label(@milestones.decided)
  (open_until, advice) = if @gutter.timeline.is_live {
    ("cue {decided}", "Press Space once at each number, or Left to go back")
  } else {
    (decided, "Times count from the start of the animation")
  }

  """
    PRIVATE: THE HOST'S SCRIPT GIVES AWAY THE RESULT

    {@contest.title}
    Ties: {@contest.describe_tie_rule()}.
    The lead changes {lead_changes}, and the result is open until {open_until}.
    {advice}. Notes in brackets are for you alone.

    """
}

fn Writer.turn(self, slot: Size) -> Text {
  var text = @introduction(slot)
  for step in 0..@played.turns[slot].frames.size { text.add(@mark(slot, step)) }

  // The result sums up the last turn.
  if slot < @played.turns.size - 1 { text.add(@summary(slot)) }
  text
}

fn Writer.introduction(self, slot: Size) -> Text {
  ballot = @played.turns[slot].ballot
  fixed = if ballot.fixed_slot is none { "" } else { " (fixed slot)" }
  judge = "JUDGE {slot + 1} OF {@played.turns.size}: {ballot.judge}{fixed}"
  var text = @gutter.cue(:judge(slot), judge)
  if not ballot.own.is_empty() {
    text.add(@gutter.note("May not vote for {@contest.names(ballot.own)}."))
  }

  text
}

fn Writer.mark(self, slot: Size, step: Size) -> Text {
  turn = @played.turns[slot]
  frame = turn.frames[step]
  cue = Cue.mark(slot, step)
  to = @contest.names(turn.ballot.entries_given(frame.mark))
  var text = @gutter.cue(cue, "  {points(frame.mark)} to {to}")
  if @milestones.decided == cue { text.add(@decision_note(frame)) }
  if @milestones.beyond_all == cue { text.add(@margin_note(frame)) }
  text
}

// There's none once all the points have been read out.
fn Writer.margin_note(self, frame: Frame) -> Text {
  left = @played.ending().points_awarded() - frame.points_awarded()
  if left == 0 { return "" }
  @gutter.note(
    "The margin of {frame.margin()} now exceeds the {points(left)} left for all entries together."
  )
}

fn Writer.decision_note(self, frame: Frame) -> Text {
  winner = frame.uncatchable else panic("the result is decided on this frame")
  rivals = frame.rows.filter(row => row.entry != winner).map(row => frame.prospects[row.entry])
  best_finish = rivals.map(it => it.at_best).max() else panic("there are rivals")
  prospect = frame.prospects[winner]
  (reason, more) = if prospect.at_worst > prospect.points {
    (
      "No way of casting the unread marks can change the winner",
      " and is bound to reach {prospect.at_worst}",
    )
  } else {
    ("The lead now exceeds everything that a rival can still be awarded", "")
  }

  has = "{@contest.entries[winner]} has {prospect.points}{more}"
  @gutter.note("*** DECIDED *** {reason}.")
    + @gutter.note("{has}, and nobody else can pass {best_finish}. You may name the winner.")
}

// Who leads at the end of a turn, and who could catch them.
fn Writer.summary(self, slot: Size) -> Text {
  ending = @played.turns[slot].ending()
  label = if changes_lead(@played, slot) { "NEW LEADER" } else { "In the lead" }
  var text = @gutter.uncued("{label}: {describe_lead(@contest, ending)}")
  if ending.uncatchable is none { text.add(@gutter.note(describe_chase(@contest, ending))) }
  text
}

fn Writer.result(self) -> Text {
  ending = @played.ending()
  label = if ending.leaders().size > 1 { "THE WINNERS" } else { "THE WINNER" }
  var text = @gutter.cue(:winner, "{label}: {describe_lead(@contest, ending)}")
  if ending.uncatchable is none {
    text.add(@gutter.note("*** DECIDED *** only now, by the tie rule."))
  }

  cells: List<List<Text>> =
    ending.rows.map(row => ["{row.place}.", @contest.entries[row.entry], "{row.points}"])
  text.add("\n")
  for line in unicode.format_table(cells, [:right, :left, :right]).lines() {
    text.add(@gutter.uncued(line))
  }

  text
}

// A rival that could catch the leader, and the most that it can still get.
data Chaser { entry: Size, reach: Int }

// More than this are only counted.
const max_named_chasers = 3

// `frame` ends a turn and is still open, so some rival can catch its leader.
fn describe_chase(contest: Contest, frame: Frame) -> Text {
  leader = frame.prospects[frame.rows[0].entry]
  chasers = frame.rows[1..]
    .filter(row => frame.prospects[row.entry].can_catch(leader))
    .map(row => Chaser { entry: row.entry, reach: frame.prospects[row.entry].at_best - row.points })
  most = chasers.map(it => it.reach).max() else panic("the result is open")
  is_counted = chasers.size > max_named_chasers
  count = "{chasers.size} entries"
  if most > 0 and chasers.all(it => it.reach == most) {
    who = if is_counted { count } else { contest.names(chasers.map(it => it.entry)) }
    return "Still open: with up to {most} more each, {who} could catch up."
  }

  if is_counted { return "Still open for {count} ({describe_reach(most)})." }
  rivals = chasers.map(it => "{contest.entries[it.entry]} ({describe_reach(it.reach)})")
  "Still open for {listed(rivals)}."
}

// A rival that can catch the leader with no more points is level already.
fn describe_reach(reach: Int) -> Text {
  if reach == 0 { "level" } else { "{reach} more at most" }
}

fn describe_lead(contest: Contest, frame: Frame) -> Text {
  leaders = frame.leaders()
  lead = "{contest.names(leaders)} with {points(frame.rows[0].points)}"
  if leaders.size > 1 { return "{lead} each, sharing first place." }

  second = contest.entries[frame.rows[1].entry]
  match frame.top_tie_break {
    some(step) => "{lead}, level with {second} but ahead by the tie rule ({step.meaning})."
    none => "{lead}, {frame.margin()} ahead of {second}."
  }
}

fn points(count: Int) -> Text { count.with_noun("point", "points") }

// The column down the left of the script, which has each cue's time, or its number if it's live.
data Gutter { timeline: Timeline, decimals: Size }

// Every cue is at a multiple of the pace, so it needs no more decimals than the pace does. The
// animation keeps time to the millisecond, which takes three.
fn Gutter.new(timeline: Timeline) -> Gutter {
  pace = timeline.pace
  decimals = [1s, 100ms, 10ms].find_where(unit => pace.micros() % unit.micros() == 0) else 3
  Gutter { timeline, decimals }
}

fn Gutter.clock(self, time: Duration) -> Text {
  whole = "{time.seconds() / 60}:{(time.seconds() % 60).zero_pad(2)}"
  if @decimals == 0 { return whole }
  "{whole}.{(time.ms() % 1000).zero_pad(3).first_bytes(@decimals)}"
}

// It has room for the times up to 999 minutes, or for six digits.
fn Gutter.width(self) -> Size {
  if @timeline.is_live { 6 } else { @clock(999m).size }
}

fn Gutter.label(self, cue: Cue) -> Text {
  if @timeline.is_live { "{@timeline.number(cue)}" } else { @clock(@timeline.start(cue)) }
}

fn Gutter.cue(self, cue: Cue, text: Str) -> Text { "{@label(cue).pad_start(@width())}  {text}\n" }

fn Gutter.uncued(self, text: Str) -> Text { "{" ".repeat(@width())}  {text}\n" }

fn Gutter.note(self, text: Str) -> Text { @uncued("[{text}]") }
