// The middles of the cells that a note starts from and reaches her in.
pub fn ends_of(arrival: Arrival) -> (Point, Point) {
  (Cell.at(arrival.note.source()).center(), Cell.at(walk.her_place(F64(arrival.tick))).center())
}

test "every sound has a note in the first frame, and keeps going to the last" {
  sound = each(Sound.all)
  made = notes().filter(note => note.sound == sound)
  expect made.any(note => note.tick == 0)
  expect made.any(note => note.tick >= walk.ticks - 30)
}

test "every note gets to her, after the time that its way takes" {
  arrivals = Soundscape.simulate().arrivals
  for note in notes() {
    if note.tick < walk.ticks - 20 { expect arrivals.count(arrival => arrival.note == note) == 1 }
  }

  for arrival in arrivals {
    ticks_taken = arrival.tick - arrival.note.tick
    expect (F64(ticks_taken) - F64(arrival.way.length) / 80.0).abs() < 1.2
  }

  expect arrivals.map(arrival => arrival.tick).is_sorted()
}

test "no two sounds share a doorway" {
  house = each(House.all)
  expect Sound.all.count(sound => sound.doorway == house) <= 1
}

test "each note's way is a tight string from where it's made to where she is" {
  for arrival in Soundscape.simulate().arrivals {
    (from, to) = ends_of(arrival)
    length = F64(arrival.way.length) / 10.0
    expect -0.3 <= length - spread.string_length(from, to) <= 2.0
    expect (F64(arrival.way.detour) / 10.0).is_near(length - (to - from).length(), 0.11)
  }
}
