// Makes the animation wait for the host. It's cut into a clip for each cue, which a press plays.
import json
import markup
import ./board_view
import ./contest { Contest }
import ./finale
import ./jury_panel
import ./layout { Grid, counter_area }
import ./lettering
import ./palette
import ./show { Show }
import ./smil { Point }
import ./timeline { Cue, Timeline, cues_keep_their_distance }

// A stretch of the animation's clock. Nothing changes between one clip's rest and the next's start.
data Clip { start: Duration, rest: Duration }

fn clip(timeline: Timeline, cue: Cue) -> Clip {
  // A browser rounds its clock, so the show rests a little after the last change.
  margin = timeline.pace / 10
  start = timeline.start(cue)
  match cue {
    :opening | :judge(_) => Clip { start: start + margin, rest: start + margin }
    :mark(_, _) => Clip { start, rest: start + timeline.flight() + timeline.slide() + margin }
    :winner => Clip { start, rest: start + finale.length + margin }
  }
}

// However long the host waits, the clock stops short of every cue that has a higher number.
pub proof fn a_clip_gives_nothing_away(timeline: Timeline, reached: Cue, later: Cue) {
  require timeline.fits_the_clock(), timeline.has(reached), timeline.has(later)
  require timeline.number(reached) < timeline.number(later)
  claim clip(timeline, reached).start <= clip(timeline, reached).rest < timeline.start(later)

  cues_keep_their_distance(timeline, reached, later)
}

// Has a clip for each cue, by its number.
fn clips(timeline: Timeline) -> List<Clip> {
  // The clip that a press plays is the one that has that number in the script.
  claim result.size == timeline.number(:winner) + 1
  claim every cue: Cue {
    if timeline.has(cue) { result[timeline.number(cue)] == clip(timeline, cue) }
  }

  List.filled_by(timeline.number(:winner) + 1, number => clip(timeline, timeline.cue(number)))
}

// `action` is all that's animated. A viewer that shows the file as a picture would play it without
// waiting, so it starts out hidden, with a still of the opening board in its place until
// the controls run.
pub fn draw(contest: Contest, played: Show, timeline: Timeline, grid: Grid, action: Html) -> Html {
  board = board_view.draw(contest, Show { opening: played.opening, turns: [] }, timeline, grid)
  times = clips(timeline).map(it => [it.start.ms(), it.rest.ms()])
  """
    <g id="still">{board}{jury_panel.backdrop()}{jury_panel.welcome(played.turns.size)}</g>
    <g id="action" display="none">{action}</g>
    <g id="counter">{counter()}</g>
    {markup.json_script("clips", json.encode(times))}
    {smil.controls()}
    """
}

fn counter() -> Html {
  at = Point {
    x: counter_area.left + counter_area.width,
    y: counter_area.top + counter_area.height / 2.0,
  }

  style = lettering.Style { anchor: :end, size: 22.0, color: palette.muted }
  lettering.line("Cue 0", at, counter_area.width, style)
}
