// Where things are on the screen.
import markup
import ./smil { Point }

pub const screen_width = 1920.0
pub const screen_height = 1080.0

pub data Area { left: F64, top: F64, width: F64, height: F64 }

pub const title_area = Area { left: 60.0, top: 20.0, width: 1800.0, height: 116.0 }
pub const footer_area = Area { left: 60.0, top: 1010.0, width: 1800.0, height: 60.0 }
pub const board_area = Area { left: 40.0, top: 150.0, width: 1360.0, height: 850.0 }
pub const panel_area = Area { left: 1420.0, top: 150.0, width: 460.0, height: 850.0 }

// A live show's footer is narrower, which leaves the bottom right corner for the cue's number.
pub const live_footer_area = Area { ..footer_area, left: 260.0, width: 1400.0 }
pub const counter_area = Area { ..footer_area, left: 1700.0, width: 180.0 }

// A strip across the area, with a margin at each side.
pub fn Area.band(self, offset: F64, height: F64) -> Area {
  Area { left: @left + 30.0, top: @top + offset, width: @width - 60.0, height }
}

pub fn Area.rect(self, radius: F64, fill: Str) -> Html {
  """
    <rect x="{@left}" y="{@top}" width="{smil.number(@width)}" height="{@height}" rx="{radius}" fill="{fill}"/>
    """
}

// A row is drawn in units of its own, in which it's this high, and is then scaled to fit.
pub const row_height = 100.0
pub const card_left = 100.0  // The place is shown to the left of the entry's card.
pub const card_radius = 14.0
const min_row_width = 1100.0
const max_scale = 1.2

// The board fills one column after another, from the top.
pub data Grid { rows_per_column: Size, row_width: F64, scale: F64, origin: Point }

// Uses as many columns as make the rows largest.
pub fn Grid.new(entry_count: Size) -> Grid {
  grids = List.filled_by(entry_count, index => grid_with(index + 1, entry_count))
  grids.max_by(grid => grid.scale) else panic("a contest has entries")
}

fn grid_with(columns: Size, entry_count: Size) -> Grid {
  rows_per_column = entry_count.ceil_div(columns)
  column_width = board_area.width / F64(columns)
  column_height = F64(rows_per_column) * row_height
  scale = min(max_scale, min(board_area.height / column_height, column_width / min_row_width))
  top = board_area.top + (board_area.height - column_height * scale) / 2.0
  Grid {
    rows_per_column,
    row_width: column_width / scale,
    scale,
    origin: Point { x: board_area.left, y: top },
  }
}

// The top left of the row at `position`, in row units.
pub fn Grid.corner(self, position: Size) -> Point {
  Point {
    x: F64(position / @rows_per_column) * @row_width,
    y: F64(position % @rows_per_column) * row_height,
  }
}

pub fn Grid.on_screen(self, position: Size, within_row: Point) -> Point {
  corner = @corner(position)
  Point {
    x: @origin.x + (corner.x + within_row.x) * @scale,
    y: @origin.y + (corner.y + within_row.y) * @scale,
  }
}

// An entry's card, within its row.
pub fn Grid.card(self) -> Area {
  Area {
    left: card_left,
    top: 6.0,
    width: @row_width - card_left - 14.0,
    height: row_height - 12.0,
  }
}

// Where a mark lands within a row, which is just left of the total.
pub fn Grid.badge(self) -> Point { Point { x: @row_width - 220.0, y: row_height / 2.0 } }

// Square cells that fill an area from its top, in rows that are centered.
pub data Rack { area: Area, count: Size, columns: Size, cell: F64 }

const max_cell = 150.0

pub fn Rack.new(area: Area, count: Size) -> Rack {
  racks = List.filled_by(count, index => {
    columns = index + 1
    cell = min(area.width / F64(columns), area.height / F64(count.ceil_div(columns)))
    Rack { area, count, columns, cell: min(cell, max_cell) }
  })

  racks.max_by(rack => rack.cell) else panic("a ballot has a mark")
}

pub fn Rack.center(self, index: Size) -> Point {
  row = index / @columns
  in_row = min(@columns, @count - row * @columns)
  Point {
    x: @area.left + @area.width / 2.0 + (F64(index % @columns) - F64(in_row - 1) / 2.0) * @cell,
    y: @area.top + (F64(row) + 0.5) * @cell,
  }
}

test "every row is inside the board's area" {
  count = each(2, 8, 15, 26, 100, 1000)
  grid = Grid(count)
  for position in 0..count {
    far = grid.on_screen(position, Point { x: grid.row_width, y: row_height })
    expect far.x < board_area.left + board_area.width + 0.01
    expect far.y < board_area.top + board_area.height + 0.01
  }
}
