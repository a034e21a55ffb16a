// How a sound spreads from its source, one cell at a time.
//
// Each cell passes the sound to its four neighbors, nearest cells first, along with the last corner
// that it came around. So a wave front stays round in the open, and fans out afresh from a corner.
import ./street { Cell }

// A length in tenths of a cell.
pub type Tenths = Int where 0 <= it <= 1_000_000

pub const tenths_per_cell = 10

// The way from a source to a cell. `detour` is how much longer it is than a straight line, which
// tells how deep the cell lies in the shadow of a building. `blocked` is how much of that straight
// line is inside houses.
pub data Way { length: Tenths, detour: Tenths, blocked: Tenths }

// Where a sound gets to, and how far it travels to get there.
pub type Spread { ways: List<Way?> }

data Front { traveled: F64, corner: Cell }

const steps = [(1, 0), (-1, 0), (0, 1), (0, -1)]

pub fn Spread.from(source: Cell) -> Spread {
  require source.is_open()

  var fronts: List<Front?> = List.filled(street.columns * street.rows, none)
  var waiting = Heap<(F64, Int)>()
  fronts[source.index()] = Front { traveled: 0.0, corner: source }
  waiting.push((0.0, source.index()), is_nearer)
  while waiting.pop(is_nearer) is some((traveled, index)) {
    front = fronts[index] else panic("a waiting cell has been reached")
    if traveled > front.traveled { continue }
    cell = Cell.from_index(index)
    for (right, down) in steps {
      next = Cell { column: cell.column + right, row: cell.row + down }
      if not next.is_open() { continue }
      offer = front.passed_on(cell, next)
      if fronts[next.index()] is some(known) and known.traveled <= offer.traveled + 0.001 {
        continue
      }

      fronts[next.index()] = offer
      waiting.push((offer.traveled, next.index()), is_nearer)
    }
  }

  Spread {
    ways: List.filled_by(
      fronts.size,
      i => fronts[i].map(front => front.way(source, Cell.from_index(i))),
    ),
  }
}

// Returns none if the sound never gets to the cell.
pub fn Spread.way_to(self, cell: Cell) -> Way? {
  if not cell.is_on_map() { return none }
  @ways[cell.index()]
}

// The way by which a front has come from its source to the cell that it's in.
fn Front.way(self, source: Cell, cell: Cell) -> Way {
  Way {
    length: tenths(@traveled),
    detour: tenths(@traveled - distance(source, cell)),
    blocked: tenths(street.length_in_houses(source, cell)),
  }
}

fn is_nearer(a: (F64, Int), b: (F64, Int)) -> Bool { a.0 < b.0 }

// The front at `next`. It comes straight from the same corner if it can, and else turns at `cell`.
fn Front.passed_on(self, cell: Cell, next: Cell) -> Front {
  if not is_clear(@corner, next) { return Front { traveled: @traveled + 1.0, corner: cell } }
  further = distance(@corner, next) - distance(@corner, cell)
  Front { traveled: @traveled + further, corner: @corner }
}

// Whether the straight line between two cells is open. It takes a step for each cell along the
// line's longer side, and looks at the cell that's nearest to the line there.
fn is_clear(from: Cell, to: Cell) -> Bool {
  across = to.column - from.column
  down = to.row - from.row
  count = max(across.abs(), down.abs())
  for i in 1..count {
    // The line is at from.column + across * i / count. Adding half of the divisor rounds that to
    // the nearest column, with a tie going up, and all is doubled so that this half is whole.
    column = (from.column * 2 * count + across * 2 * i + count) / (2 * count)
    row = (from.row * 2 * count + down * 2 * i + count) / (2 * count)
    cell = Cell { column, row }
    if not cell.is_open() { return false }
  }

  true
}

fn distance(a: Cell, b: Cell) -> F64 { (a.center() - b.center()).length() }

fn tenths(cells: F64) -> Tenths {
  (cells * F64(tenths_per_cell)).round().to_int(0, 1_000_000)
    else panic("no way is shorter than a straight line")
}
