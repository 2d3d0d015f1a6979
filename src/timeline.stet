// When each thing happens. The script and the animation both take their times from here.
part timeline_proofs

// The time for one mark to be read out. Below this range nobody could follow the points.
pub type Pace = Duration where 100ms <= it <= 60s, "must be from 100ms to 60s"

// A live show has the same times, but the host's presses move its clock from cue to cue.
pub data Timeline { pace: Pace, marks_per_turn: Size, turn_count: Size, is_live: Bool = false }

// A line of the script that the screen follows, or else the opening board.
pub type Cue = opening | judge(slot: Size) | mark(slot: Size, step: Size) | winner

// The pauses, as multiples of the pace.
const welcome = 2
const introduction = 2
const drumroll = 1  // Comes before each top mark.
const applause = 1  // Ends each turn.

pub fn Timeline.turn_start(self, slot: Size) -> Duration {
  @pace * (welcome + slot * (introduction + @marks_per_turn + drumroll + applause))
}

// When the host reads a mark out, and it starts to fly. `step` counts from the lowest mark.
pub fn Timeline.launch(self, slot: Size, step: Size) -> Duration {
  pause = if step == @marks_per_turn - 1 { drumroll } else { 0 }
  @turn_start(slot) + @pace * (introduction + step + pause)
}

// When the mark reaches its entry, and the board changes.
pub fn Timeline.landing(self, slot: Size, step: Size) -> Duration {
  @launch(slot, step) + @flight()
}

pub fn Timeline.flight(self) -> Duration { min(@pace * 45 / 100, 1200ms) }

// How long rows take to trade places after a landing.
pub fn Timeline.slide(self) -> Duration { min(@pace * 35 / 100, 800ms) }

// How long a row glows after a landing. A live show has to be still once its rows have arrived.
pub fn Timeline.flash(self) -> Duration {
  if @is_live { @slide() } else { @pace }
}

// When the winner is announced.
pub fn Timeline.finale(self) -> Duration { @turn_start(@turn_count) }

pub spec fn Timeline.has(self, cue: Cue) -> Bool {
  match cue {
    :opening | :winner => true
    :judge(slot) => slot < @turn_count
    :mark(slot, step) => slot < @turn_count and step < @marks_per_turn
  }
}

pub fn Timeline.start(self, cue: Cue) -> Duration {
  match cue {
    :opening => 0s
    :judge(slot) => @turn_start(slot)
    :mark(slot, step) => @launch(slot, step)
    :winner => @finale()
  }
}

// The opening board is cue 0, and the rest are numbered in the order that they come.
pub fn Timeline.number(self, cue: Cue) -> Size {
  per_turn = 1 + @marks_per_turn
  match cue {
    :opening => 0
    :judge(slot) => 1 + slot * per_turn
    :mark(slot, step) => 2 + slot * per_turn + step
    :winner => 1 + @turn_count * per_turn
  }
}

pub fn Timeline.cue(self, number: Size) -> Cue {
  require number <= @number(:winner)

  // Each number up to the winner's belongs to exactly one cue.
  claim @has(result) and @number(result) == number
  claim every other: Cue {
    if @has(other) and @number(other) == number { other == result }
  }

  if number == 0 { return :opening }
  if number == @number(:winner) { return :winner }
  slot = (number - 1) / (1 + @marks_per_turn)
  within_turn = (number - 1) % (1 + @marks_per_turn)
  if within_turn == 0 { :judge(slot) } else { :mark(slot, within_turn - 1) }
}

test "the board is at rest before the next mark, the next judge and the winner" (pace: Pace) {
  timeline = Timeline { pace, marks_per_turn: 3, turn_count: 2 }
  for slot in 0..2 {
    expect timeline.turn_start(slot) < timeline.launch(slot, 0)
    for step in 0..3 {
      next = if step < 2 { timeline.launch(slot, step + 1) } else { timeline.turn_start(slot + 1) }
      expect timeline.landing(slot, step) + timeline.slide() < next <= timeline.finale()
    }
  }
}
