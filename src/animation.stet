// Draws the show as an SVG that plays by itself.
import markup
import ./board { Row }
import ./contest { Contest }
import ./finale
import ./jury_panel
import ./layout { Grid, card_left, card_radius, screen_height, screen_width }
import ./lettering
import ./palette
import ./show { Show }
import ./smil { Period, Point }
import ./timeline { Timeline }

// In a row's own units.
const total_room = 130.0
const row_middle = 50.0

// The rows from `time` until the next change.
data Change { time: Duration, rows: List<Row> }

pub fn draw(contest: Contest, played: Show, timeline: Timeline) -> Text {
  var changes = [Change { time: 0s, rows: played.opening }] + List<Change>()
  for slot, turn in played.turns {
    for step, frame in turn.frames {
      changes.push(Change { time: timeline.landing(slot, step), rows: frame.rows })
    }
  }

  grid = Grid(contest.entries.size)
  places = List.filled_by(contest.entries.size, position => place_label(grid, changes, position))
  cards = List.filled_by(
    contest.entries.size,
    entry => card(contest, played, timeline, grid, changes, entry),
  )
  center = screen_width / 2.0
  title = lettering.line(
    contest.title,
    Point { x: center, y: 78.0 },
    :middle,
    64.0,
    1800.0,
    palette.white,
  )
  rule = "Ties: {contest.describe_tie_rule()}"
  footer =
    lettering.line(rule, Point { x: center, y: 1040.0 }, :middle, 24.0, 1800.0, palette.muted)

  svg: Html = """
    <svg xmlns="http://www.w3.org/2000/svg" viewBox="0 0 {screen_width} {screen_height}" style="background:#0d0b2b" font-family="'Trebuchet MS', Helvetica, Arial, sans-serif" font-weight="bold">
    <title>{contest.title}</title>
    <radialGradient id="glow"><stop offset="0" stop-color="#35247c"/><stop offset="1" stop-color="#0d0b2b"/></radialGradient>
    <rect width="{screen_width}" height="{screen_height}" fill="url(#glow)"/>
    {title}
    {footer}
    <g transform="translate({grid.origin.pair()}) scale({grid.scale})">
    {places}{cards}</g>
    {jury_panel.draw(contest, played, timeline, grid)}
    {finale.draw(contest, played.ending(), grid, timeline.finale())}
    </svg>

    """

  svg.xml()
}

// The places stay where they are, and the cards move past them.
fn place_label(grid: Grid, changes: [Change], position: Size) -> Html {
  corner = grid.corner(position)
  at = Point { x: corner.x + card_left / 2.0, y: corner.y + row_middle }
  labels = changes.map(change => {
    place = change.rows[position].place
    (change.time, (place, change.rows.count(row => row.place == place) > 1))
  })

  smil.changing(labels, ((place, is_shared)) => {
    label = if is_shared { "={place}" } else { "{place}" }
    lettering.line(
      label,
      at,
      :middle,
      44.0,
      card_left - 14.0,
      if place == 1 { palette.gold } else { palette.muted },
    )
  })
}

// Each mark lights up its entry's card as it lands, and stays on it for the rest of the turn.
fn badges(contest: Contest, played: Show, timeline: Timeline, grid: Grid, entry: Size) -> Html {
  var drawn: Html = ""
  for slot, turn in played.turns {
    mark = turn.ballot.marks[entry]
    step = contest.scale.find(mark) else continue  // The judge passed this entry over.
    landing = timeline.landing(slot, step)
    fade = smil.tween("opacity", 0.6, 0.12, Period { start: landing, length: timeline.pace })
    badge: Html = """
      <g opacity="0">{fade}{grid.card().rect(card_radius, palette.of_entry(entry))}</g>
      <g transform="translate({grid.badge().pair()})">{jury_panel.chip(contest, mark)}</g>
      """
    drawn.add(smil.shown(landing, timeline.turn_start(slot + 1), badge))
  }

  drawn
}

fn card(
  contest: Contest,
  played: Show,
  timeline: Timeline,
  grid: Grid,
  changes: [Change],
  entry: Size,
) -> Html {
  width = grid.card().width
  right = card_left + width

  // A full bar is a top mark from every judge. Scaling by the winner's total would give it away.
  bar_per_point = (width - 60.0) / F64(contest.top_mark()) / F64(contest.ballots.size)

  start = board.position_of(changes[0].rows, entry)
  var position = start, points = 0
  var totals = List<(Duration, Int)>(), slides = List<Html>(), growth = List<Html>()
  for change in changes {
    period = Period { start: change.time, length: timeline.slide() }
    new_position = board.position_of(change.rows, entry)
    new_points = change.rows[new_position].points
    if new_position != position {
      slides.push(smil.slide(grid.corner(position), grid.corner(new_position), period))
    }

    if new_points != points {
      growth.push(
        smil.tween("width", F64(points) * bar_per_point, F64(new_points) * bar_per_point, period)
      )
    }

    totals.push((change.time, new_points))
    position = new_position
    points = new_points
  }

  name_at = Point { x: card_left + 36.0, y: row_middle - 4.0 }
  name = lettering.line(
    contest.entries[entry],
    name_at,
    :start,
    44.0,
    width - total_room - 170.0,
    palette.white,
  )
  total = smil.changing(totals, value => {
    lettering.line(
      "{value}",
      Point { x: right - 24.0, y: row_middle },
      :end,
      54.0,
      total_room,
      palette.white,
    )
  })

  """
    <g transform="translate({grid.corner(start).pair()})">
    {slides}<g stroke="{palette.edge}" stroke-width="2">{grid.card().rect(card_radius, palette.card)}</g>
    {badges(contest, played, timeline, grid, entry)}
    <rect x="{card_left + 12.0}" y="18" width="10" height="64" rx="5" fill="{palette.of_entry(entry)}"/>
    <rect x="{card_left + 36.0}" y="79" width="0" height="7" rx="3.5" fill="{palette.of_entry(entry)}">{growth}</rect>
    {name}
    {total}</g>

    """
}
