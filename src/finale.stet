// Announces the winner. This only comes after the last mark, however early the result was decided,
// so it's up to the host whether to say so sooner.
import markup
import random
import ./contest { Contest }
import ./layout { Grid, panel_area, screen_height, screen_width }
import ./lettering
import ./palette
import ./show { Frame }
import ./smil { Period, Point }

const confetti_count = 140
const latest_drop = 5s
const longest_fall = 6s

// How long it takes until the last of the confetti has fallen.
pub const length = latest_drop + longest_fall

pub fn draw(contest: Contest, ending: Frame, grid: Grid, start: Duration) -> Html {
  winners = ending.leaders()
  caption = if winners.size > 1 { "THE WINNERS" } else { "THE WINNER" }
  points = ending.rows[0].points.with_noun("point", "points")
  detail = match ending.top_tie_break {
    some(step) => "{points}, and the tie rule: {step.meaning}"
    none => if winners.size > 1 { "{points} each" } else { points }
  }

  panel = [
    panel_area.rect(28.0, palette.gold),
    lettering.block(caption, panel_area.band(110.0, 70.0), 48.0, palette.ink),
    lettering.block(contest.names(winners), panel_area.band(210.0, 400.0), 84.0, palette.ink),
    lettering.block(detail, panel_area.band(640.0, 160.0), 48.0, palette.ink),
  ]

  outlines = List.filled_by(winners.size, position => outline(grid, position))
  fade = smil.tween("opacity", 0.0, 1.0, Period { start, length: 600ms })
  smil.shown(start, none, "<g>{fade}{Html.join(panel)}{outlines}</g>\n{confetti(start)}")
}

fn outline(grid: Grid, position: Size) -> Html {
  corner = grid.on_screen(position, Point { x: 0.0, y: 0.0 })
  """
    <g transform="translate({corner.pair()}) scale({grid.scale})" stroke="{palette.gold}" stroke-width="8">{grid.card().rect(layout.card_radius, "none")}</g>

    """
}

// One shower, which leaves the board clear to be read.
fn confetti(start: Duration) -> List<Html> {
  var rng = random.new(0), pieces = List<Html>()
  for index in 0..confetti_count {
    from = Point { x: rng.float() * screen_width, y: -40.0 }
    to = Point { x: from.x + rng.float() * 400.0 - 200.0, y: screen_height + 40.0 }
    fall = Period {
      start: start + 1ms * rng.below(latest_drop.ms()),
      length: 1ms * rng.between(3000, longest_fall.ms()),
    }

    piece: Html = """
      <g transform="translate({from.pair()})">{smil.slide(from, to, fall)}<rect width="22" height="11" transform="rotate({rng.below(180)})" fill="{palette.of_entry(index)}"/></g>
      """
    pieces.push(smil.shown(fall.start, fall.start + fall.length, piece))
  }

  pieces
}
