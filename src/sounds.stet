// The sounds that the street makes. Nothing here knows which week it is, or what she can hear.
import parallel
import ./shapes { Point, point }
import ./spread { Spread, Way, tenths_per_cell }
import ./street { Cell, House }
import ./walk { Bus }

pub type Decibels = Int where 0 <= it <= 120

// `shadow` is the decibels that a sound loses for each cell of its detour around buildings, and
// `blocking` is what it loses for each cell of houses on the straight line.
pub table Pitch | shadow: Decibels | blocking: Decibels {
  low           | 1                | 0
  middle        | 2                | 0
  high          | 30               | 20
  highest       | 45               | 20
}

// A rhythm repeats, and has a character for each tick. An x is a note.
pub table Sound | pitch: Pitch | loudness: Decibels | doorway: House? | rhythm: Str {
  buses         | :low         | 95                 | :depot          | "x..................."
  bell          | :middle      | 76                 | :chapel         | "x..........................."
  cello         | :middle      | 68                 | :cellist        | "x.......x...x..........."
  dog           | :middle      | 70                 | :kennel         | "x...x......................"
  hammer        | :high        | 62                 | :cobbler        | "x..x..x..........."
  sparrows      | :high        | 60                 | :nest           | "x.x.x.......x.x...."
  chain         | :high        | 56                 | :cycle_shop     | "x..."
  cups          | :highest     | 58                 | :cafe           | "x....x.x......"
  scissors      | :highest     | 54                 | :barber         | "x.x.x......"
  watering_can  | :highest     | 54                 | :florist        | "x..x..x......"
  paper_bag     | :highest     | 58                 | :bakery         | "x.x..x....."
  whistle       | :high        | 20                 | none            | "x."
}

pub fn Sound.title(self) -> Text { @name.replace("_", " ") }

// Every sound fades with distance, by this much for each ten cells that it travels.
const loss_in_ten_cells: Decibels = 3

// The level that's left at the end of a way. It may be below zero. Each loss is rounded down to a
// whole decibel.
pub fn Sound.level_after(self, way: Way) -> Int {
  @loudness
    - way.length * loss_in_ten_cells / (10 * tenths_per_cell)
    - way.detour * @pitch.shadow / tenths_per_cell
    - way.blocked * @pitch.blocking / tenths_per_cell
}

pub fn Sound.is_made_at(self, tick: Int) -> Bool { @rhythm[tick.floor_mod(@rhythm.size)] == 'x' }

// Every sound is being made from the first frame.
claim every sound: Sound { sound.is_made_at(0) }

// His tune, in semitones above its keynote. Each of these lasts for four ticks.
const tune = [
  0, 4, 7, 7, 9, 7, 4, 4, 2, 4, 7, 4, 2, 2, 2, 2, 0, 4, 7, 9, 12, 12, 9, 7, 4, 7, 2, 2, 0, 0,
]

pub fn whistled_at(tick: Int) -> Int { tune[tick.floor_div(4).floor_mod(tune.size)] }

// How many places the sound comes from.
pub fn Sound.voices(self) -> Int {
  match self {
    :buses => Bus.all.size
    :sparrows => walk.perches.size
    else => 1
  }
}

// A sound's voices take turns, so each is this many ticks behind the first.
pub fn Sound.delay(self, voice: Int) -> Int { voice * @rhythm.size / @voices() }

pub fn Sound.source(self, voice: Int, tick: F64) -> Point {
  match (self, @doorway) {
    (:buses, _) => Bus.all[voice].place(tick)
    (:sparrows, _) => walk.perches[voice]
    (:chain, _) => walk.bicycle_place(tick)
    (:paper_bag, _) => walk.bench
    (_, some(house)) => house.door() + point(-3.8, 1.0)
    (_, none) => walk.his_place(tick)
  }
}

pub data Note { sound: Sound, voice: Int, tick: Int }

pub fn Note.source(self) -> Point { @sound.source(@voice, F64(@tick)) }

// Every note of one walk, in order.
fn notes() -> List<Note> {
  var made = List<Note>()
  for tick in -walk.lead_in..walk.ticks {
    for sound in Sound.all {
      for voice in 0..sound.voices() {
        if sound.is_made_at(tick - sound.delay(voice)) { made.push(Note { sound, voice, tick }) }
      }
    }
  }

  made
}

// A note that has got to her ear, whether or not she can hear it.
pub data Arrival { note: Note, tick: Int, way: Way }

pub spec fn is_in_order(arrivals: [Arrival]) -> Bool {
  every i in 0..arrivals.size {
    every j in 0..i { arrivals[j].tick <= arrivals[i].tick }
  }
}

const cells_per_tick = 8

// Follows a note's wave front until it meets her. Returns none if the walk ends first.
fn arrival_of(note: Note, wave: Spread) -> Arrival? {
  claim if result is some(arrival) {
    arrival.note == note and note.tick <= arrival.tick < walk.ticks
  }

  for tick in note.tick..walk.ticks {
    way = wave.way_to(Cell.at(walk.her_place(F64(tick)))) else panic("she keeps to open ground")
    if way.length <= (tick - note.tick + 1) * cells_per_tick * tenths_per_cell {
      return Arrival { note, tick, way }
    }
  }

  none
}

// All that the street does during a walk. `arrivals` is in the order that they reach her.
pub type Soundscape { pub readonly arrivals: List<Arrival>, spreads: Map<Cell, Spread> }

pub fn Soundscape.simulate() -> Soundscape {
  // No note gets to her before it's made, or after the walk. They're in the order that they arrive.
  claim every arrival in result.arrivals { arrival.note.tick <= arrival.tick < walk.ticks }
  claim is_in_order(result.arrivals)

  made = notes()
  sources = Set.of(made.map(note => Cell.at(note.source()))).keys()
  waves = parallel.map(sources, cell => Spread.from(cell))
  var scape = Soundscape { arrivals: [], spreads: Map() }
  for i, wave in take waves { scape.spreads[sources[i]] = wave }
  scape.arrivals = made.filter_map(note => arrival_of(note, scape.spread_of(note)))
  scape.arrivals.sort_by_int(arrival => arrival.tick)
  scape
}

pub fn Soundscape.spread_of(self, note: Note) -> read Spread {
  @spreads.get(Cell.at(note.source())) else panic("every note has been spread")
}

// The level of a sound's loudest note at her ear.
pub fn Soundscape.loudest(self, sound: Sound) -> Int {
  notes_of_it = @arrivals.filter(arrival => arrival.note.sound == sound)
  notes_of_it.map(arrival => sound.level_after(arrival.way)).max()
    else panic("every sound reaches her")
}
