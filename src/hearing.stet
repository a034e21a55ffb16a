// What she can hear with the aid as it's set. This is the only thing that changes.
import ./fitting { Fitting, Setting }
import ./sounds { Arrival, Sound }
import ./spread { Way }
import ./walk { Time, Week }

// How many decibels louder a sound is than the quietest that she hears.
fn margin(setting: Setting, sound: Sound, way: Way) -> Int {
  sound.level_after(way) - setting.level(sound.pitch)
}

spec fn is_in_sight(way: Way) -> Bool { way.detour == 0 and way.blocked == 0 }

pub fn hears(setting: Setting, sound: Sound, way: Way) -> Bool {
  // A high sound needs a nearly clear path, however the aid is set.
  claim if result and sound.pitch is :high | :highest { way.detour < 20 and way.blocked < 30 }

  margin(setting, sound, way) >= 0
}

pub proof fn the_usual_fitting_lets_in_the_street(week: Week, sound: Sound, way: Way) {
  spec is_heard = hears(Fitting.usual().setting(week), sound, way)

  // At first there are only the buses.
  claim if is_heard and week == 1 { sound == :buses }

  // The whistle comes last, and then she does hear it if he's within five cells and in sight.
  claim if is_heard and sound == :whistle { week >= 7 }
  claim if week == 7 and sound == :whistle and way.length <= 50 and is_in_sight(way) { is_heard }

  // A bus can come a long way around.
  claim if sound == :buses and way.length <= 800 and way.detour <= 200 { is_heard }

  // From the fourth week she hears each of the street's sounds that's within 60 cells and in sight.
  claim if week >= 4 and sound != :whistle and way.length <= 600 and is_in_sight(way) { is_heard }
}

pub proof fn no_adjustment_takes_a_sound_away(
  aid: Fitting,
  earlier: Week,
  later: Week,
  sound: Sound,
  way: Way,
) {
  require earlier <= later

  claim if hears(aid.setting(earlier), sound, way) { hears(aid.setting(later), sound, way) }
}

// A note that she has heard, and how the aid was set that week.
pub data Heard { week: Week, setting: Setting, arrival: Arrival }

pub fn Heard.sound(self) -> Sound { @arrival.note.sound }
pub fn Heard.time(self) -> Time { Time { week: @week, tick: @arrival.tick } }

// How strongly a note comes through, from 0.6 if she can only just hear it to 1.
pub fn Heard.clarity(self) -> F64 {
  0.6 + 0.4 * min(F64(margin(@setting, @sound(), @arrival.way)) / 30.0, 1.0)
}

pub fn listen(week: Week, setting: Setting, arrivals: [Arrival]) -> List<Heard> {
  // She hears nothing that hasn't reached her or is too faint, and she misses nothing else.
  claim every heard in result {
    heard.week == week
      and heard.setting == setting
      and arrivals.has(heard.arrival)
      and hears(setting, heard.arrival.note.sound, heard.arrival.way)
  }

  claim every arrival in arrivals {
    if hears(setting, arrival.note.sound, arrival.way) {
      result.has(Heard { week, setting, arrival })
    }
  }

  // She hears them in the order that they arrive.
  claim if sounds.is_in_order(arrivals) {
    every i in 0..result.size {
      every j in 0..i { result[j].arrival.tick <= result[i].arrival.tick }
    }
  }

  arrivals
    .filter(arrival => hears(setting, arrival.note.sound, arrival.way))
    .map(arrival => Heard { week, setting, arrival })
}
