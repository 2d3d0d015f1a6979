// Draws the board: a card for each entry, which slides to its new place whenever a mark lands.
// Lengths here are in a row's own units.
import markup
import ./board { Row }
import ./contest { Contest, Mark }
import ./jury_panel
import ./layout { Grid, card_left, card_radius }
import ./lettering { Style }
import ./palette
import ./show { Show }
import ./smil { Period, Point }
import ./timeline { Timeline }

const row_middle = 50.0
const name_left = card_left + 36.0
const name_style = Style { anchor: :start, size: 44.0, color: palette.white }
const total_style = Style { anchor: :end, size: 54.0, color: palette.white }

// The rows from `time` until the next change.
data Change { time: Duration, rows: List<Row> }

data View {
  contest: read Contest,
  played: read Show,
  timeline: Timeline,
  grid: Grid,
  changes: List<Change>,
}

pub fn draw(contest: Contest, played: Show, timeline: Timeline, grid: Grid) -> Html {
  var changes: List<Change> = [Change { time: 0s, rows: played.opening }]
  for slot, turn in played.turns {
    for step, frame in turn.frames {
      changes.push(Change { time: timeline.landing(slot, step), rows: frame.rows })
    }
  }

  view = View { contest, played, timeline, grid, changes }
  places = List.filled_by(contest.entries.size, position => view.place_label(position))
  cards = List.filled_by(contest.entries.size, entry => view.moving_card(entry))
  """
    <g transform="translate({grid.origin.pair()}) scale({grid.scale})">
    {places}{cards}{view.climbers()}</g>
    """
}

// The places stay where they are, and the cards move past them.
fn View.place_label(self, position: Size) -> Html {
  corner = @grid.corner(position)
  at = Point { x: corner.x + card_left / 2.0, y: corner.y + row_middle }
  labels = @changes.map(change => {
    place = change.rows[position].place
    (change.time, (place, change.rows.count(row => row.place == place) > 1))
  })

  smil.changing(labels, ((place, is_shared)) => {
    label = if is_shared { "={place}" } else { "{place}" }
    color = if place == 1 { palette.gold } else { palette.muted }
    lettering.line(label, at, card_left - 14.0, Style { anchor: :middle, size: 44.0, color })
  })
}

fn View.moving_card(self, entry: Size) -> Html {
  start = board.position_of(@changes[0].rows, entry)
  var position = start, points = 0
  var totals = List<(Duration, Int)>(), slides = List<Html>(), growth = List<Html>()
  for change in @changes {
    period = Period { start: change.time, length: @timeline.slide() }
    new_position = board.position_of(change.rows, entry)
    new_points = change.rows[new_position].points
    if new_position != position {
      slides.push(smil.slide(@grid.corner(position), @grid.corner(new_position), period))
    }

    if new_points != points {
      growth.push(smil.tween("width", @bar_width(points), @bar_width(new_points), period))
    }

    totals.push((change.time, new_points))
    position = new_position
    points = new_points
  }

  """
    <g transform="translate({@grid.corner(start).pair()})">
    {slides}{@blank_card()}
    {@badges(entry)}
    <rect x="{name_left}" y="79" width="0" height="7" rx="3.5" fill="{palette.of_entry(entry)}">{growth}</rect>
    {@name(entry)}
    {smil.changing(totals, value => @total(value))}</g>

    """
}

// An SVG can't restack its elements, so a card that's overtaking could slide behind the others. A
// copy of it rides on top until it arrives.
fn View.climbers(self) -> List<Html> {
  var drawn = List<Html>()
  for index in 1..@changes.size {
    before = @changes[index - 1].rows
    period = Period { start: @changes[index].time, length: @timeline.slide() }
    for position, row in @changes[index].rows {
      from = board.position_of(before, row.entry)
      gain = Mark(row.points - before[from].points)
      if gain == 0 or position >= from { continue }

      slide = smil.slide(@grid.corner(from), @grid.corner(position), period)
      face = [
        @blank_card(),
        @badge(row.entry, gain, period.start),
        @name(row.entry),
        @total(row.points),
      ]
      drawn.push(
        smil.shown(period.start, period.start + period.length, "<g>{slide}{Html.join(face)}</g>")
      )
    }
  }

  drawn
}

// A full bar is a top mark from every judge. Scaling by the winner's total would give it away.
fn View.bar_width(self, points: Int) -> F64 {
  most = F64(@contest.top_mark()) * F64(@contest.ballots.size)
  (@grid.card().width - 60.0) * F64(points) / most
}

fn View.blank_card(self) -> Html {
  "<g stroke=\"{palette.edge}\" stroke-width=\"2\">{@grid.card().rect(card_radius, palette.card)}</g>"
}

fn View.name(self, entry: Size) -> Html {
  at = Point { x: name_left, y: row_middle - 4.0 }
  room = @grid.badge().x - 55.0 - name_left
  """
    <rect x="{card_left + 12.0}" y="18" width="10" height="64" rx="5" fill="{palette.of_entry(entry)}"/>
    {lettering.line(@contest.entries[entry], at, room, name_style)}
    """
}

fn View.total(self, points: Int) -> Html {
  at = Point { x: card_left + @grid.card().width - 24.0, y: row_middle }
  lettering.line("{points}", at, 130.0, total_style)
}

// Each mark stays on its entry's card for the rest of the turn.
fn View.badges(self, entry: Size) -> Html {
  var drawn: Html = ""
  for slot, turn in @played.turns {
    mark = turn.ballot.marks[entry]
    step = @contest.scale.find(mark) else continue  // The judge passed this entry over.
    landing = @timeline.landing(slot, step)
    drawn.add(smil.shown(landing, @timeline.turn_start(slot + 1), @badge(entry, mark, landing)))
  }

  drawn
}

// The mark's chip, and a flash of the entry's color.
fn View.badge(self, entry: Size, mark: Mark, landing: Duration) -> Html {
  fade = smil.tween("opacity", 0.6, 0.12, Period { start: landing, length: @timeline.flash() })
  """
    <g opacity="0">{fade}{@grid.card().rect(card_radius, palette.of_entry(entry))}</g>
    <g transform="translate({@grid.badge().pair()})">{jury_panel.chip(@contest, mark)}</g>
    """
}
