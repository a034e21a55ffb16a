import ./shapes { Point, point }
import ./street { House }

pub type Column = Int where 0 <= it < 96
pub type Row = Int where 15 <= it < 54

fn way(from: Cell, to: Cell) -> Way { Spread.from(from).way_to(to) else panic("there's no way") }

test "sound goes straight across the open square" {
  expect way(Cell { column: 40, row: 20 }, Cell { column: 52, row: 36 })
    == Way { length: 200, detour: 0, blocked: 0 }
}

test "sound goes around a terrace, and not through it" {
  around = way(Cell { column: 30, row: 20 }, Cell { column: 30, row: 40 })
  expect 270 <= around.length <= 300
  expect around.detour == around.length - 200
  expect around.blocked == 100
}

test "sound fills every open cell, and enters no house" (column: Column, row: Row) {
  source = Cell { column, row }
  if not source.is_open() { return }
  sound = Spread.from(source)
  for y in -1..55 {
    for x in -1..97 {
      cell = Cell { column: x, row: y }
      expect (sound.way_to(cell) is not none) == cell.is_open()
    }
  }
}

// The model uses no cells. It pulls a string tight around the corners of the two lower terraces.
const terraces = [(11.0, 38.0), (66.0, 85.0)]

fn is_indoors(p: Point) -> Bool {
  25.001 < p.y < 34.999 and terraces.any(((left, right)) => left + 0.001 < p.x < right - 0.001)
}

pub fn is_blocked(a: Point, b: Point) -> Bool {
  for step in 0..400 {
    if is_indoors(a.mix(b, F64(step) / 400.0)) { return true }
  }

  false
}

// How many cells of a straight line lie inside the terraces, to within a tenth at each of them.
pub fn length_indoors(a: Point, b: Point) -> F64 {
  var indoors = 0
  for step in 0..1200 {
    if is_indoors(a.mix(b, F64(step) / 1200.0)) { indoors += 1 }
  }

  (b - a).length() * F64(indoors) / 1200.0
}

pub fn string_length(from: Point, to: Point) -> F64 {
  var pins: List<Point> = [from]
  for (left, right) in terraces {
    pins.extend([point(left, 25.0), point(right, 25.0), point(left, 35.0), point(right, 35.0)])
  }

  pins.push(to)
  var best = List.filled_by(pins.size, i => if i == 0 { 0.0 } else { F64.infinity() })
  for _ in 0..4 {
    for i, a in pins {
      for j, b in pins {
        through = best[i] + (a - b).length()
        if through < best[j] and not is_blocked(a, b) { best[j] = through }
      }
    }
  }

  best[pins.size - 1]
}

test "a way is as long as a tight string" (column: Column, row: Row) {
  source = Cell { column, row }
  if not source.is_open() { return }
  sound = Spread.from(source)
  for house in House.all {
    ear = Cell.at(house.door() + point(0.0, 2.0))
    found = sound.way_to(ear) else panic("there's no way")
    string = string_length(source.center(), ear.center())

    // Sound turns in the middle of a cell, which costs up to a cell at each of two corners.
    expect -0.3 <= F64(found.length) / 10.0 - string <= 2.0
    if not is_blocked(source.center(), ear.center()) { expect found.detour <= 3 }
    expect (F64(found.blocked) / 10.0).is_near(length_indoors(source.center(), ear.center()), 0.25)
  }
}
