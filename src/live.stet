// Makes the animation wait for the host.
import markup
import ./board_view
import ./contest { Contest }
import ./jury_panel
import ./layout { Grid, counter_area }
import ./lettering
import ./palette
import ./show { Show }
import ./smil { Point }
import ./timeline { Timeline }

// `action` is all that's animated. A viewer that shows the file as a picture would play it without
// waiting, so it starts out hidden, with a still of the opening board in its place.
pub fn draw(contest: Contest, played: Show, timeline: Timeline, grid: Grid, action: Html) -> Html {
  board = board_view.draw(contest, Show { opening: played.opening, turns: [] }, timeline, grid)
  """
    <g id="still">{board}{jury_panel.backdrop()}{jury_panel.welcome(played.turns.size)}</g>
    <g id="action" display="none">{action}</g>
    <g id="counter">{counter()}</g>
    """
}

fn counter() -> Html {
  at = Point {
    x: counter_area.left + counter_area.width,
    y: counter_area.top + counter_area.height / 2.0,
  }

  style = lettering.Style { anchor: :end, size: 22.0, color: palette.muted }
  lettering.line("Cue 0", at, counter_area.width, style)
}
