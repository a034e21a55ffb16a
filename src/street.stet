// The plan of the street, measured in cells. Two terraces face south, a square divides the lower
// one, and the bus route circles it.
import math { pi }
import ./shapes { Point, point }

pub const columns = 96
pub const rows = 54

// Gardens and sky lie above this row, and sound doesn't go there.
pub const top_row = 15

// A house stands on the row `front`, and takes up `house_depth` rows behind it.
pub table House | left: Int | width: Int | front: Int {
  depot         | 2         | 12         | 15
  chapel        | 17        | 10         | 15
  cellist       | 30        | 10         | 15
  barber        | 40        | 10         | 15
  cafe          | 52        | 11         | 15
  bakery        | 66        | 14         | 15
  florist       | 83        | 11         | 15
  home          | 11        | 9          | 35
  nest          | 20        | 9          | 35
  cycle_shop    | 29        | 9          | 35
  kennel        | 66        | 9          | 35
  cobbler       | 75        | 10         | 35
}

const house_depth = 10

// The middle of the doorstep.
pub fn House.door(self) -> Point { point(F64(@left) + F64(@width) / 2.0, F64(@front)) }

fn House.covers(self, cell: Cell) -> Bool {
  @left <= cell.column < @left + @width and @front - house_depth <= cell.row < @front
}

// How much of the straight line between the middles of two cells lies inside houses.
pub fn length_in_houses(from: Cell, to: Cell) -> F64 {
  (start, end) = (from.center(), to.center())
  share = House.all.sum(house => {
    across = crossing(start.x, end.x, house.left, house.left + house.width)
    down = crossing(start.y, end.y, house.front - house_depth, house.front)
    max(min(across.1, down.1) - max(across.0, down.0), 0.0)
  })

  share * (end - start).length()
}

// How far along a move it comes between two edges, and how far along it leaves, from 0 to 1.
fn crossing(start: F64, end: F64, low: Int, high: Int) -> (F64, F64) {
  if start == end {
    return (0.0, if F64(low) < start < F64(high) { 1.0 } else { 0.0 })
  }

  (a, b) = ((F64(low) - start) / (end - start), (F64(high) - start) / (end - start))
  (max(min(a, b), 0.0), min(max(a, b), 1.0))
}

pub data Cell { column: Int, row: Int }

pub fn Cell.at(place: Point) -> Cell {
  column = place.x.floor().to_int() else panic("a place is a finite point")
  row = place.y.floor().to_int() else panic("a place is a finite point")
  Cell { column, row }
}

pub fn Cell.center(self) -> Point { point(F64(@column) + 0.5, F64(@row) + 0.5) }
pub fn Cell.is_on_map(self) -> Bool { 0 <= @column < columns and 0 <= @row < rows }
pub fn Cell.index(self) -> Int { @row * columns + @column }

pub fn Cell.from_index(index: Int) -> Cell {
  Cell { column: index % columns, row: index / columns }
}

// Whether there's air in the cell for sound to cross.
pub fn Cell.is_open(self) -> Bool { @is_on_map() and open_cells[@index()] }

const open_cells: List<Bool> = List.filled_by(columns * rows, index => {
  cell = Cell.from_index(index)
  cell.row >= top_row and not House.all.any(house => house.covers(cell))
})

// The bus route is a rectangle with round corners. These are the centers of its corners, clockwise
// from the top left.
const corners = [point(11.0, 26.0), point(85.0, 26.0), point(85.0, 37.0), point(11.0, 37.0)]
const corner_radius = 5.0
pub const road_half_width = 2.6
pub const route_length = 2.0 * (74.0 + 11.0 + pi * corner_radius)

// The row of the curb between the far road and the lower terrace.
pub const far_road_curb = corners[0].y - corner_radius + road_half_width

// The point that lies a distance clockwise along the bus route.
pub fn on_route(distance: F64) -> Point {
  var left = distance.floor_mod(route_length)
  for side, from in corners {
    to = corners[(side + 1) % 4]
    outward = F64(side - 1) * pi / 2.0
    length = (to - from).length()
    if left <= length {
      return from.mix(to, left / length) + shapes.direction(outward) * corner_radius
    }

    left -= length
    turn = left / corner_radius
    if turn <= pi / 2.0 { return to + shapes.direction(outward + turn) * corner_radius }
    left -= corner_radius * pi / 2.0
  }

  corners[0] - point(0.0, corner_radius)
}

test "every door opens from a house onto the street" {
  door = each(House.all).door()
  expect Cell.at(door).is_open()
  expect not Cell.at(door - point(0.0, 1.0)).is_open()
}

test "the bus route is unbroken, and clear of the houses" {
  for step in -10..250 {
    here = on_route(F64(step))
    expect Cell.at(here).is_open()
    expect (on_route(F64(step + 1)) - here).length().is_near(1.0, 0.01)
  }
}
