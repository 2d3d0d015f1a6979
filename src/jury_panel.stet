// Draws the panel beside the board: the judge who is speaking, and their marks as they fly off.
import markup
import ./board
import ./contest { Contest, Mark }
import ./layout { Area, Grid, panel_area }
import ./lettering
import ./palette
import ./show { Show, Turn }
import ./smil { Period, Point }
import ./timeline { Timeline }

const chip_radius = 40.0
const chip_style = lettering.Style { anchor: :middle, size: 44.0, color: palette.ink }

const caption_area = panel_area.band(30.0, 50.0)
const name_area = panel_area.band(90.0, 200.0)
const rack_area = panel_area.band(310.0, 460.0)
const progress_area = panel_area.band(802.0, 12.0)

// A mark as a disc around the origin, in a row's units.
pub fn chip(contest: Contest, mark: Mark) -> Html {
  fill = if mark == contest.top_mark() { palette.gold } else { palette.white }
  digits = lettering.line("{mark}", Point { x: 0.0, y: 0.0 }, 68.0, chip_style)
  "<circle r=\"{chip_radius}\" fill=\"{fill}\"/>{digits}"
}

// What the panel says before the first judge.
pub fn welcome(judge_count: Size) -> Html {
  judges = judge_count.with_noun("judge has", "judges have")
  lettering.block("{judges} voted", panel_area.band(250.0, 350.0), 64.0, palette.white)
}

pub fn backdrop() -> Html { panel_area.rect(28.0, palette.ink) }

pub fn draw(contest: Contest, played: Show, timeline: Timeline, grid: Grid) -> Html {
  var drawn = backdrop()
  drawn.add(smil.shown(0s, timeline.turn_start(0), welcome(played.turns.size)))

  var rows_before = copy played.opening
  for slot, turn in played.turns {
    content: Html = "{heading(turn, slot, played.turns.size)}{chips(contest, timeline, grid, slot, turn, rows_before)}"
    drawn.add(smil.shown(timeline.turn_start(slot), timeline.turn_start(slot + 1), content))
    rows_before = turn.ending().rows
  }

  drawn
}

fn heading(turn: Turn, slot: Size, turn_count: Size) -> Html {
  caption = lettering.block("Judge {slot + 1} of {turn_count}", caption_area, 34.0, palette.muted)
  name = lettering.block(turn.ballot.judge, name_area, 60.0, palette.white)
  done = Area { ..progress_area, width: progress_area.width * F64(slot + 1) / F64(turn_count) }
  "{caption}{name}{progress_area.rect(6.0, palette.edge)}{done.rect(6.0, palette.gold)}\n"
}

// The chips wait in a rack, lowest first, and each flies to where its entry is at that moment.
fn chips(
  contest: Contest,
  timeline: Timeline,
  grid: Grid,
  slot: Size,
  turn: Turn,
  rows_before: [board.Row],
) -> Html {
  rack = layout.Rack(rack_area, turn.ballot.marks.count(mark => mark > 0))
  scale = rack.cell * 0.43 / chip_radius
  var drawn = List<Html>()
  for step, frame in turn.frames {
    rows = if step == 0 { rows_before } else { turn.frames[step - 1].rows[..] }
    flight = Period { start: timeline.launch(slot, step), length: timeline.flight() }
    for entry in turn.ballot.entries_given(frame.mark) {
      from = rack.center(drawn.size)
      to = grid.on_screen(board.position_of(rows, entry), grid.badge())
      flying: Html = """
        <g transform="translate({from.pair()})"><g>{smil.arc(Point { x: to.x - from.x, y: to.y - from.y }, flight)}
        <g transform="scale({smil.number(scale)})">{smil.zoom(scale, grid.scale, flight)}{chip(contest, frame.mark)}</g></g></g>
        """
      drawn.push(smil.shown(0s, timeline.landing(slot, step), flying))
    }
  }

  // The lowest goes on top, so that each chip flies over those that are still waiting.
  Html.join(drawn.reversed())
}
