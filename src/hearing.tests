import ./sounds { Soundscape }
import ./spread { Spread }
import ./street { Cell }

// These are listed here, so that a slip in a sound's pitch doesn't change what's expected of it.
fn is_high(sound: Sound) -> Bool { sound is not :buses | :bell | :cello | :dog }

fn usual(week: Week) -> Setting { Fitting.usual().setting(week) }

// No fitting lets her hear more than this does.
const keenest = Setting { low: 10, middle: 10, high: 10, highest: 10 }

fn sounds_heard(week: Week, arrivals: [Arrival]) -> Text {
  heard = listen(week, usual(week), arrivals)
  Sound.all
    .filter(sound => heard.any(note => note.sound() == sound))
    .map(sound => sound.name)
    .join(" ")
}

test "each adjustment lets in the next sounds of the real walk" {
  arrivals = Soundscape.simulate().arrivals
  second = "buses bell cello dog"
  third = "{second} hammer sparrows chain"
  fourth = "{third} cups scissors watering_can paper_bag"
  expect sounds_heard(1, arrivals) == "buses"
  expect sounds_heard(2, arrivals) == second
  expect sounds_heard(3, arrivals) == third
  for week in 4..=6 { expect sounds_heard(week, arrivals) == fourth }
  expect sounds_heard(7, arrivals) == "{fourth} whistle"
}

test "from behind a terrace she hears the bell, but not the scissors" {
  at_home =
    listen(7, usual(7), Soundscape.simulate().arrivals).filter(heard => heard.arrival.tick < 30)
  expect at_home.any(heard => heard.sound() == :bell and heard.arrival.way.detour > 30)
  expect not at_home.any(heard => heard.sound() == :scissors)
}

test "in the first week she hears every note of the buses, even from around a corner" {
  arrivals = Soundscape.simulate().arrivals
  heard = listen(1, usual(1), arrivals)
  expect heard.size == arrivals.count(arrival => arrival.note.sound == :buses)
  expect heard.any(note => note.arrival.way.detour >= 20)
}

test "in the last week she hears every note that he whistles" {
  arrivals = Soundscape.simulate().arrivals
  expect listen(7, usual(7), arrivals).count(heard => heard.sound() == :whistle) == 150
}

test "a terrace stops every high sound, and no low or middle one" {
  sound = each(Sound.all)
  for (column, is_behind_terrace) in [(14, true), (34, true), (50, false), (69, true), (81, true)] {
    wave = Spread.from(Cell { column, row: 24 })
    way = wave.way_to(Cell { column, row: 35 }) else panic("there's no way")
    expect hears(usual(7), sound, way) == not (is_behind_terrace and is_high(sound))
  }
}

// The string is pulled tight around the houses, and knows nothing of the cells or of `Way`.
test "on the real walk she hears a high note that's in sight, and none from around a house" {
  var lost = Set<Sound>()
  for arrival in Soundscape.simulate().arrivals {
    sound = arrival.note.sound
    if not is_high(sound) { continue }
    (from, to) = sounds.ends_of(arrival)
    if not spread.is_blocked(from, to) { expect hears(usual(7), sound, arrival.way) }
    if spread.string_length(from, to) - (to - from).length() > 1.2 {
      for week in 1..=7 { expect not hears(usual(week), sound, arrival.way) }
      lost.add(sound)
    }
  }

  // The other high sounds are never that far around a house from her.
  expect lost == Set.of([Sound.hammer, :sparrows, :cups, :scissors])
}

test "she doesn't hear the cobbler's hammer through the house next door" {
  // She's at the top of the square, and the dog's house is squarely between them.
  arrival = Soundscape.simulate().arrivals
      .first_where(arrival => arrival.note.sound == :hammer and arrival.tick == 149)
    else panic("a note of the hammer reaches her then")
  expect not hears(usual(7), :hammer, arrival.way)
}

test "on the real walk she hears no high note through three cells of houses" {
  for arrival in Soundscape.simulate().arrivals {
    (from, to) = sounds.ends_of(arrival)
    if is_high(arrival.note.sound) and spread.length_indoors(from, to) >= 3.0 {
      expect not hears(keenest, arrival.note.sound, arrival.way)
      for week in 1..=7 {
        expect not hears(usual(week), arrival.note.sound, arrival.way)
      }
    }
  }
}

test "wherever a high sound is made, she can't hear it through three cells of houses" (
  column: spread.Column,
  row: spread.Row,
) {
  source = Cell { column, row }
  if not source.is_open() { return }
  wave = Spread.from(source)
  for tick in 0..walk.ticks by 3 {
    ear = Cell.at(walk.her_place(F64(tick)))
    way = wave.way_to(ear) else panic("there's no way")
    if spread.length_indoors(source.center(), ear.center()) >= 3.0 {
      expect not Sound.all.any(sound => is_high(sound) and hears(keenest, sound, way))
    }
  }
}
