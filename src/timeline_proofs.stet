// Shows that a cue with a higher number always starts later.
part of timeline

// A Duration stops growing at 36,000 years, after which every cue would have the same time.
pub spec fn Timeline.fits_the_clock(self) -> Bool { @finale() < 24h * 365 * 30_000 }

// How many paces go by before the cue.
spec fn Timeline.beat(self, cue: Cue) -> Int {
  per_turn = introduction + @marks_per_turn + drumroll + applause
  match cue {
    :opening => 0
    :judge(slot) => welcome + slot * per_turn
    :mark(slot, step) => welcome
      + slot * per_turn
      + introduction
      + step
      + (if step == @marks_per_turn - 1 { drumroll } else { 0 })
    :winner => welcome + @turn_count * per_turn
  }
}

proof fn beats_follow_numbers(timeline: Timeline, earlier: Cue, later: Cue) {
  require timeline.has(earlier), timeline.has(later)
  require timeline.number(earlier) < timeline.number(later)
  claim timeline.beat(earlier) < timeline.beat(later) <= timeline.beat(:winner)
}

proof fn starts_on_its_beat(timeline: Timeline, cue: Cue) {
  require timeline.fits_the_clock(), timeline.has(cue)
  claim timeline.start(cue).micros() == timeline.pace.micros() * timeline.beat(cue)
  claim timeline.start(cue) <= timeline.finale()
}

// Cues start in the order of their numbers, and at least one pace apart.
pub proof fn cues_keep_their_distance(timeline: Timeline, earlier: Cue, later: Cue) {
  require timeline.fits_the_clock(), timeline.has(earlier), timeline.has(later)
  require timeline.number(earlier) < timeline.number(later)
  claim timeline.start(earlier) + timeline.pace <= timeline.start(later) <= timeline.finale()

  beats_follow_numbers(timeline, earlier, later)
  starts_on_its_beat(timeline, earlier)
  starts_on_its_beat(timeline, later)
}
