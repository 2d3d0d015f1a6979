// Writes the host's private script.
import unicode
import ./contest { Contest, listed }
import ./show { Frame, Show }
import ./suspense
import ./timeline { Cue, Timeline }

// The frames that the script marks, each as a slot and a step. Each is the first of its kind.
data Milestones {
  decided: (Size, Size)?,     // The winner is certain.
  beyond_all: (Size, Size)?,  // The margin exceeds all the unread points put together.
}

pub fn write(contest: Contest, played: Show, timeline: Timeline) -> Text {
  gutter = Gutter(timeline)
  all_points = played.ending().points_awarded()
  milestones = Milestones {
    decided: first_frame(played, it => it.uncatchable is not none),
    beyond_all: first_frame(played, it => it.margin() > all_points - it.points_awarded()),
  }

  var turns = "", lead_changes = 0, leaders = List<Size>()
  for slot, turn in played.turns {
    is_lead_change = suspense.is_lead_change(slot, leaders, turn.ending().leaders())
    lead_changes += Int(is_lead_change)
    leaders = turn.ending().leaders()

    fixed = if turn.ballot.fixed_slot is none { "" } else { " (fixed slot)" }
    heading = "JUDGE {slot + 1} OF {played.turns.size}: {turn.ballot.judge}{fixed}"
    turns.add("\n" + gutter.cue(:judge(slot), heading))
    if not turn.ballot.own.is_empty() {
      turns.add(gutter.note("May not vote for {contest.names(turn.ballot.own)}."))
    }

    turns.add(marks(contest, played, gutter, milestones, slot))
    if slot < played.turns.size - 1 {
      label = if is_lead_change { "NEW LEADER" } else { "In the lead" }
      turns.add(gutter.uncued("{label}: {describe_lead(contest, turn.ending())}"))
      if turn.ending().uncatchable is none {
        turns.add(gutter.note(describe_chase(contest, turn.ending())))
      }
    }
  }

  decided = if milestones.decided is some((slot, step)) { Cue.mark(slot, step) } else { Cue.winner }
  (open_until, advice) = if timeline.is_live {
    ("cue {gutter.label(decided)}", "Press Space once at each number, or Left to go back")
  } else {
    (gutter.label(decided), "Times count from the start of the animation")
  }

  """
    PRIVATE: THE HOST'S SCRIPT GIVES AWAY THE RESULT

    {contest.title}
    Ties: {contest.describe_tie_rule()}.
    The lead changes {lead_changes.with_noun("time", "times")}, and the result is open until {open_until}.
    {advice}. Notes in brackets are for you alone.
    {turns}
    {result(contest, played.ending(), gutter)}
    """
}

// Returns the slot and the step of the first frame that is wanted.
fn first_frame(played: Show, is_wanted: fn(Frame) -> Bool) -> (Size, Size)? {
  for slot, turn in played.turns {
    if turn.frames.find_where(is_wanted) is some(step) { return (slot, step) }
  }

  none
}

fn marks(
  contest: Contest,
  played: Show,
  gutter: Gutter,
  milestones: Milestones,
  slot: Size,
) -> Text {
  turn = played.turns[slot]
  var text = ""
  for step, frame in turn.frames {
    to = contest.names(turn.ballot.entries_given(frame.mark))
    text.add(gutter.cue(:mark(slot, step), "  {points(frame.mark)} to {to}"))
    if milestones.decided == (slot, step) { text.add(decision_note(contest, frame, gutter)) }

    left = played.ending().points_awarded() - frame.points_awarded()
    if milestones.beyond_all == (slot, step) and left > 0 {
      text.add(
        gutter.note(
          "The margin of {frame.margin()} now exceeds the {points(left)} left for all entries together."
        )
      )
    }
  }

  text
}

fn decision_note(contest: Contest, frame: Frame, gutter: Gutter) -> Text {
  winner = frame.uncatchable else panic("the result is decided on this frame")
  rivals = frame.rows.filter(row => row.entry != winner).map(row => frame.prospects[row.entry])
  best_finish = rivals.map(it => it.at_best).max() else panic("there are rivals")
  own = frame.prospects[winner]
  (reason, more) = if own.at_worst > own.points {
    (
      "No way of casting the unread marks can change the winner",
      " and is bound to reach {own.at_worst}",
    )
  } else {
    ("The lead now exceeds everything that a rival can still be awarded", "")
  }

  has = "{contest.entries[winner]} has {own.points}{more}"
  gutter.note("*** DECIDED *** {reason}.")
    + gutter.note("{has}, and nobody else can pass {best_finish}. You may name the winner.")
}

// `frame` ends a turn and is still open, so some rival can catch its leader.
fn describe_chase(contest: Contest, frame: Frame) -> Text {
  leader = frame.prospects[frame.rows[0].entry]
  chasers = frame.rows[1..].filter(row => frame.prospects[row.entry].can_catch(leader))
  reaches = chasers.map(row => frame.prospects[row.entry].at_best - row.points)
  most = reaches.max() else panic("the result is open")
  is_alike = most > 0 and reaches.all(reach => reach == most)
  rivals: List<(Text, Int)> = if chasers.size > 3 {
    [("{chasers.size} entries", most)]
  } else {
    List.filled_by(chasers.size, at => (contest.entries[chasers[at].entry], reaches[at]))
  }

  if is_alike {
    who = listed(rivals.map(((name, _)) => name))
    return "Still open: with up to {most} more each, {who} could catch up."
  }

  "Still open for {listed(rivals.map(((name, reach)) => "{name} ({describe_reach(reach)})"))}."
}

// A rival that can catch the leader with no more points is level already.
fn describe_reach(reach: Int) -> Text {
  if reach == 0 { "level" } else { "{reach} more at most" }
}

fn describe_lead(contest: Contest, frame: Frame) -> Text {
  leaders = frame.leaders()
  lead = "{contest.names(leaders)} with {points(frame.rows[0].points)}"
  if leaders.size > 1 { return "{lead} each, sharing first place." }

  second = contest.entries[frame.rows[1].entry]
  match frame.top_tie_break {
    some(step) => "{lead}, level with {second} but ahead by the tie rule ({step.meaning})."
    none => "{lead}, {frame.margin()} ahead of {second}."
  }
}

fn result(contest: Contest, ending: Frame, gutter: Gutter) -> Text {
  label = if ending.leaders().size > 1 { "THE WINNERS" } else { "THE WINNER" }
  var text = gutter.cue(:winner, "{label}: {describe_lead(contest, ending)}")
  if ending.uncatchable is none {
    text.add(gutter.note("*** DECIDED *** only now, by the tie rule."))
  }

  cells: List<List<Text>> =
    ending.rows.map(row => ["{row.place}.", contest.entries[row.entry], "{row.points}"])
  text.add("\n")
  for line in unicode.format_table(cells, [:right, :left, :right]).lines() {
    text.add(gutter.uncued(line))
  }

  text
}

fn points(count: Int) -> Text { count.with_noun("point", "points") }

// The column down the left of the script, which has each cue's time, or its number if it's live.
data Gutter { timeline: Timeline, decimals: Size }

// Every cue is at a multiple of the pace, so it needs no more decimals than the pace does. The
// animation keeps time to the millisecond, which takes three.
fn Gutter.new(timeline: Timeline) -> Gutter {
  pace = timeline.pace
  decimals = [1s, 100ms, 10ms].find_where(unit => pace.micros() % unit.micros() == 0) else 3
  Gutter { timeline, decimals }
}

fn Gutter.clock(self, time: Duration) -> Text {
  whole = "{time.seconds() / 60}:{(time.seconds() % 60).zero_pad(2)}"
  if @decimals == 0 { return whole }
  "{whole}.{(time.ms() % 1000).zero_pad(3).first_bytes(@decimals)}"
}

// It has room for the times up to 999 minutes, or for six digits.
fn Gutter.width(self) -> Size {
  if @timeline.is_live { 6 } else { @clock(999m).size }
}

fn Gutter.label(self, cue: Cue) -> Text {
  if @timeline.is_live { "{@timeline.number(cue)}" } else { @clock(@timeline.start(cue)) }
}

fn Gutter.cue(self, cue: Cue, text: Str) -> Text { "{@label(cue).pad_start(@width())}  {text}\n" }

fn Gutter.uncued(self, text: Str) -> Text { "{" ".repeat(@width())}  {text}\n" }

fn Gutter.note(self, text: Str) -> Text { @uncued("[{text}]") }
