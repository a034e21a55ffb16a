// What she can hear in each week. This is the only thing that changes.
import ./sounds { Arrival, Decibels, Pitch, Sound }
import ./spread { Way }
import ./walk { Time, Week }

// The quietest level that she hears at each pitch, with the aid as it's set.
data Setting { low: Decibels, middle: Decibels, high: Decibels, highest: Decibels }

table setting(week: Week) -> Setting {
  1     => Setting { low: 50, middle: 85, high: 90, highest: 95 }
  2     => Setting { low: 48, middle: 42, high: 80, highest: 90 }
  3     => Setting { low: 46, middle: 38, high: 38, highest: 80 }
  4..=6 => Setting { low: 44, middle: 30, high: 24, highest: 24 }
  else  => Setting { low: 44, middle: 30, high: 12, highest: 20 }
}

fn threshold(week: Week, pitch: Pitch) -> Decibels {
  aid = setting(week)
  match pitch {
    :low => aid.low
    :middle => aid.middle
    :high => aid.high
    :highest => aid.highest
  }
}

// How many decibels louder a sound is than the quietest that she hears.
fn margin(week: Week, sound: Sound, way: Way) -> Int {
  sound.level_after(way) - threshold(week, sound.pitch)
}

spec fn is_in_sight(way: Way) -> Bool { way.detour == 0 and way.blocked == 0 }

pub fn hears(week: Week, sound: Sound, way: Way) -> Bool {
  // At first there are only the buses.
  claim if result and week == 1 { sound == :buses }

  // The whistle comes last, and then she does hear it if he's within five cells and in sight.
  claim if result and sound == :whistle { week == 7 }
  claim if week == 7 and sound == :whistle and way.length <= 50 and is_in_sight(way) { result }

  // A high sound needs a nearly clear path, and a bus can come a long way around.
  claim if result and sound.pitch is :high | :highest { way.detour < 20 and way.blocked < 30 }
  claim if sound == :buses and way.length <= 800 and way.detour <= 200 { result }

  // From the fourth week she hears each of the street's sounds that's within 60 cells and in sight.
  claim if week >= 4 and sound != :whistle and way.length <= 600 and is_in_sight(way) { result }

  margin(week, sound, way) >= 0
}

pub proof fn no_adjustment_takes_a_sound_away(earlier: Week, later: Week, sound: Sound, way: Way) {
  require earlier <= later

  claim if hears(earlier, sound, way) { hears(later, sound, way) }
}

// A note that she has heard.
pub data Heard { week: Week, arrival: Arrival }

pub fn Heard.sound(self) -> Sound { @arrival.note.sound }
pub fn Heard.time(self) -> Time { Time { week: @week, tick: @arrival.tick } }

// How strongly a note comes through, from 0.6 if she can only just hear it to 1.
pub fn Heard.clarity(self) -> F64 {
  0.6 + 0.4 * min(F64(margin(@week, @sound(), @arrival.way)) / 30.0, 1.0)
}

pub fn listen(week: Week, arrivals: [Arrival]) -> List<Heard> {
  // She hears nothing that hasn't reached her or is too faint, and she misses nothing else.
  claim every heard in result {
    heard.week == week
      and arrivals.has(heard.arrival)
      and hears(week, heard.arrival.note.sound, heard.arrival.way)
  }

  claim every arrival in arrivals {
    if hears(week, arrival.note.sound, arrival.way) { result.has(Heard { week, arrival }) }
  }

  // She hears them in the order that they arrive.
  claim if sounds.is_in_order(arrivals) {
    every i in 0..result.size {
      every j in 0..i { result[j].arrival.tick <= result[i].arrival.tick }
    }
  }

  arrivals
    .filter(arrival => hears(week, arrival.note.sound, arrival.way))
    .map(arrival => Heard { week, arrival })
}
