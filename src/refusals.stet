// The four checks that a fitting has to pass to tell the story, in order. The first that isn't met
// refuses it, and names the first sound at fault.
// 1. In week 1 she hears the buses, and nothing else.
// 2. She first hears the whistle in the last walk.
// 3. She hears every other sound before the last walk.
// 4. Those have all settled before the last walk begins.
import ./fitting { Refusal }
import ./hearing { Heard }
import ./sounds { Sound, Soundscape }
import ./story { Story }
import ./walk { Time, Week }

fn is_heard_in(heard: [Heard], sound: Sound, week: Int) -> Bool {
  heard.any(note => note.arrival.note.sound == sound and note.week == week)
}

fn first_before(heard: [Heard], sound: Sound, week: Int) -> Heard? {
  heard.first_where(note => note.arrival.note.sound == sound and note.week < week)
}

pub spec fn starts_with_buses(heard: [Heard]) -> Bool {
  (any note in heard { note.week == 1 and note.arrival.note.sound == :buses })
    and every note in heard { note.week > 1 or note.arrival.note.sound == :buses }
}

pub spec fn ends_with_whistle(heard: [Heard], last: Int) -> Bool {
  (any note in heard { note.week == last and note.arrival.note.sound == :whistle })
    and every note in heard { note.week >= last or note.arrival.note.sound != :whistle }
}

spec fn has_the_rest_before(heard: [Heard], last: Int) -> Bool {
  every sound: Sound {
    sound == :whistle or any note in heard { note.week < last and note.arrival.note.sound == sound }
  }
}

// The first three checks, which need only what she hears.
pub fn check_hearing(street: Soundscape, heard: [Heard], last: Week) {
  claim succeeds
    == (starts_with_buses(heard)
      and ends_with_whistle(heard, last)
      and has_the_rest_before(heard, last))

  for sound in Sound.all {
    if sound == :buses and not is_heard_in(heard, sound, 1) {
      fail too_faint(street, sound, "in week 1")
    }

    if sound != :buses and is_heard_in(heard, sound, 1) { fail too_soon(street, sound, 1) }
  }

  if first_before(heard, :whistle, last) is some(note) {
    fail too_soon(street, :whistle, note.week)
  }

  if not is_heard_in(heard, :whistle, last) { fail too_faint(street, :whistle, "in the last walk") }

  for sound in Sound.all {
    if sound != :whistle and first_before(heard, sound, last) is none {
      fail too_faint(street, sound, "before the last walk")
    }
  }
}

// The fourth check, which needs her lessons too. After the others, there are at least two walks.
pub fn check_settling(story: Story) {
  require story.aid.last_week() > 1

  claim succeeds == every sound: Sound {
    sound == :whistle
      or story.settled(sound, Time { week: story.aid.last_week() - 1, tick: 239 }) == 1.0
  }

  eve = Time.end_of(story.aid.last_week() - 1)
  for sound in Sound.all {
    if sound != :whistle and story.settled(sound, eve) < 1.0 { fail unsettled(sound) }
  }
}

fn too_faint(street: Soundscape, sound: Sound, when: Str) -> Refusal {
  Refusal {
    message: "she has to hear the {sound.title()} {when}, and doesn't. "
      + "Lower the {sound.pitch.name} level to {street.loudest(sound)} dB or less by then",
  }
}

fn too_soon(street: Soundscape, sound: Sound, week: Week) -> Refusal {
  until = if sound == :whistle { "the last walk" } else { "a later week" }
  Refusal {
    message: "she hears the {sound.title()} in week {week}, which is too soon. "
      + "Keep the {sound.pitch.name} level above {street.loudest(sound)} dB until {until}",
  }
}

fn unsettled(sound: Sound) -> Refusal {
  Refusal {
    message: "the {sound.title()} won't have settled before the last walk begins. "
      + "She only starts learning in the week after she has heard the whole street, "
      + "so let its sounds in sooner or more clearly, or put the last walk in a later week",
  }
}
