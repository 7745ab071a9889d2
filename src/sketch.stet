// A rough drawing in characters, for the terminal.
import ./assessment { Assessment }
import ./scene { Bounds, Mark, Spot, scenes }
import ./statics { Mode }

const max_columns = 72.0
const max_rows = 30.0
const cell_aspect = 2.0  // A character is about twice as tall as it's wide.

table symbol(mode: Mode) -> u8 {
  :hinges_inner or :hinges_outer => 'O'
  :slides                        => 'S'
  :opens                         => 'X'
}

// Shows the arch as it gives way, or as it stands if nothing makes it give.
pub fn text(found: Assessment) -> Text {
  all = scenes(found)
  shown = all[if found.collapse is :already { 0 } else { all.size - 1 }]
  masonry = found.masonry

  var grid = Grid(Bounds.around(masonry.inner + masonry.outer))
  for block in 0..masonry.block_count() {
    grid.shade(
      masonry.corners(block).map(point => Spot.at(point)),
      if block % 2 == 0 { ':' } else { '.' },
    )
  }

  for line in shown.traces { grid.stroke(line.spots, '*') }
  grid.plot_marks(shown.marks)

  "{shown.title}\n\n{grid.text()}\n"
    + "  * thrust line   O hinge   S slides   X comes apart   & more than one\n"
}

// `origin` is the middle of the top left cell.
type Grid { origin: Spot, cell_width: F64, rows: List<List<u8>> }

fn Grid.new(bounds: Bounds) -> Grid {
  size = bounds.high - bounds.low
  var grid = Grid {
    origin: Spot { x: bounds.low.x, y: bounds.high.y },
    cell_width: max(size.x / max_columns, size.y / max_rows / cell_aspect),
    rows: [],
  }

  (last_row, last_column) = grid.cell(Spot { x: bounds.high.x, y: bounds.low.y })
  grid.rows = List.filled(last_row + 1, List.filled(last_column + 1, u8(' ')))
  grid
}

fn Grid.cell(self, spot: Spot) -> (Int, Int) {
  (
    whole((@origin.y - spot.y) / @cell_width / cell_aspect),
    whole((spot.x - @origin.x) / @cell_width),
  )
}

fn whole(cells: F64) -> Int {
  cells.round().to_int() else panic("the masonry has some size")
}

fn Grid.plot(edit self, spot: Spot, ink: u8) {
  // Rounding can put a spot on the grid's very edge into the cell beyond it.
  (row, column) = @cell(spot)
  edit cells = @rows[min(row, @rows.size - 1)]
  cells[min(column, cells.size - 1)] = ink
}

fn Grid.plot_marks(edit self, marks: [Mark]) {
  for mark in marks {
    ink = symbol(mark.mode)
    is_shared =
      marks.any(other => symbol(other.mode) != ink and @cell(other.spot) == @cell(mark.spot))
    @plot(mark.spot, if is_shared { '&' } else { ink })
  }
}

fn Grid.stroke(edit self, spots: [Spot], ink: u8) {
  for i in 1..spots.size {
    stride = spots[i] - spots[i - 1]
    steps = whole(max(stride.x.abs(), stride.y.abs() / cell_aspect) / @cell_width) + 1
    for step in 0..=steps { @plot(spots[i - 1] + stride * (F64(step) / F64(steps)), ink) }
  }
}

// The edges are drawn too, so that a block thinner than a cell still shows.
fn Grid.shade(edit self, corners: [Spot], ink: u8) {
  ring = corners + [corners[0]]
  @stroke(ring, ink)
  for row, edit cells in @rows {
    for column, edit cell in cells {
      middle = @origin + Spot { x: F64(column), y: -F64(row) * cell_aspect } * @cell_width
      if encloses(ring, middle) { cell = ink }
    }
  }
}

// A spot is inside if a ray to its right crosses the ring an odd number of times.
fn encloses(ring: [Spot], spot: Spot) -> Bool {
  var is_inside = false
  for i in 1..ring.size {
    (a, b) = (ring[i - 1], ring[i])
    if (a.y > spot.y) != (b.y > spot.y)
        and spot.x < a.x + (b.x - a.x) * (spot.y - a.y) / (b.y - a.y) {
      is_inside = not is_inside
    }
  }

  is_inside
}

fn Grid.text(self) -> Text {
  @rows.map(cells => "{"  {cells.utf8_lossy()}".trim_end()}\n").join("")
}
