// The walks: what she hears on each, when it's too much, and when she learns each sound.
import ./fitting { Fitting }
import ./hearing { Heard }
import ./refusals
import ./sounds { Sound, Soundscape }
import ./walk { Frame, Time, Week }

// She attends to one sound at a time, for this many ticks, and by then it has settled.
const lesson_ticks = 30

// The number of unfamiliar sounds that she can take with ease, and the number that's far too much.
const comfortable = 6
const overwhelming = 11

// A new sound takes this long to weigh on her fully, so that the picture doesn't jump.
const ticks_to_build = 18.0

// `heard` is in order, `overwhelmed_in` is the first week whose walk ends with her strain full, and
// `lessons` has the note from which she learned each sound.
pub type Story {
  pub readonly aid: Fitting,
  pub readonly street: Soundscape,
  pub readonly heard: List<Heard>,
  pub readonly overwhelmed_in: Week?,
  pub readonly lessons: List<Heard>,
}
  // Every walk draws on the same street. She hears nothing that hasn't reached her or is too faint.
  claim every note in @heard {
    @street.arrivals.has(note.arrival)
      and note.arrival.tick < walk.ticks
      and note.setting == @aid.setting(note.week)
      and hearing.hears(note.setting, note.arrival.note.sound, note.arrival.way)
  }

  // The first week has only the buses, and the whistle comes last.
  claim every note in @heard {
    (note.week > 1 or note.arrival.note.sound == :buses)
      and (note.week >= @aid.last_week() or note.arrival.note.sound != :whistle)
  }

  // She only learns from a note that she has heard, never until it has been too much, and never
  // the whistle.
  claim every lesson in @lessons { @heard.has(lesson) and can_teach(lesson, @overwhelmed_in) }

// Fails with a Refusal if the fitting doesn't tell the story.
pub fn Story.tell(take aid: Fitting = Fitting.usual()) -> Story {
  // In no week does she miss a note that's loud enough.
  claim if succeeds {
    every week in 1..=aid.last_week() {
      every arrival in result.street.arrivals {
        if hearing.hears(aid.setting(week), arrival.note.sound, arrival.way) {
          result.heard.has(Heard { week, setting: aid.setting(week), arrival })
        }
      }
    }
  }

  // Her lessons are drawn from all that she hears, in the order that she hears it.
  claim if succeeds { is_in_order(result.heard) }
  claim if succeeds { result.lessons == learn(result.heard, result.overwhelmed_in) }

  // A fitting is accepted only if it begins with the buses and ends with the whistle, and every
  // other sound has settled by the end of the walk before the last.
  claim if succeeds {
    result.aid == aid
      and refusals.starts_with_buses(result.heard)
      and refusals.ends_with_whistle(result.heard, aid.last_week())
  }

  claim if succeeds {
    every sound: Sound {
      sound == :whistle
        or result.settled(sound, Time { week: aid.last_week() - 1, tick: 239 }) == 1.0
    }
  }

  street = Soundscape.simulate()
  var heard = List<Heard>()
  for week in 1..=aid.last_week() {
    invariant is_in_order(heard)

    // So far she has heard only notes of earlier walks, so adding this one's keeps the order.
    invariant every note in heard { note.week < week and note.arrival.tick < walk.ticks }

    heard.append(hearing.listen(week, aid.setting(week), street.arrivals))
  }

  refusals.check_hearing(street, heard, aid.last_week())

  // Until it's too much she learns nothing, so her strain can be found before her lessons are.
  var story = Story { aid, street, heard, overwhelmed_in: none, lessons: [] }
  story.overwhelmed_in = story.first_week_of_full_strain()
  story.lessons = learn(story.heard, story.overwhelmed_in)
  refusals.check_settling(story)
  story
}

fn Story.first_week_of_full_strain(self) -> Week? {
  for week in 1..=@aid.last_week() {
    if @strain(Time.end_of(week)) == 1.0 { return week }
  }

  none
}

pub fn Story.is_last_walk(self, now: Time) -> Bool { now.week == @aid.last_week() }

// The frame in which a note reaches her.
spec fn frame_of(note: Heard) -> Int { (note.week - 1) * walk.ticks + note.arrival.tick }

// A note of any sound but the whistle, in a walk after the one that was too much.
spec fn can_teach(note: Heard, overwhelmed_in: Week?) -> Bool {
  overwhelmed_in is some(week)
    and note.week > week
    and note.arrival.tick >= 0
    and note.arrival.note.sound != :whistle
}

// The notes that she hears during the walks come in the order of their frames.
spec fn is_in_order(heard: [Heard]) -> Bool {
  every i in 0..heard.size {
    every j in 0..i {
      if heard[i].arrival.tick >= 0 and heard[j].arrival.tick >= 0 {
        frame_of(heard[j]) <= frame_of(heard[i])
      }
    }
  }
}

// The lesson had begun when the note came, and was either of its sound or still going on.
spec fn accounts_for(lesson: Heard, note: Heard) -> Bool {
  frame_of(lesson) <= frame_of(note)
    and (lesson.arrival.note.sound == note.arrival.note.sound
      or frame_of(note) < frame_of(lesson) + 30)
}

// Whenever her attention is free, she learns the next unfamiliar sound that she hears.
fn learn(heard: [Heard], overwhelmed_in: Week?) -> List<Heard> {
  // She only learns from a note that she has heard, and she learns no sound twice.
  claim every lesson in result { heard.has(lesson) and can_teach(lesson, overwhelmed_in) }
  claim every i in 0..result.size {
    every j in 0..i { result[i].arrival.note.sound != result[j].arrival.note.sound }
  }

  // She learns one sound at a time, and each takes two and a half seconds.
  claim every i in 0..result.size {
    every j in 0..i { frame_of(result[i]) >= frame_of(result[j]) + 30 }
  }

  // She passes up a note only if she has already begun on its sound, or is busy with another.
  claim if is_in_order(heard) {
    every note in heard {
      if can_teach(note, overwhelmed_in) {
        any lesson in result { accounts_for(lesson, note) }
      }
    }
  }

  worst_week = overwhelmed_in else return []
  var lessons = List<Heard>()
  for note in heard {
    if note.week <= worst_week or note.arrival.tick < 0 { continue }
    if note.sound().doorway is none or lessons.any(lesson => lesson.sound() == note.sound()) {
      continue
    }

    if lessons.last() is some(last) and note.time().since(last.time()) < lesson_ticks { continue }
    lessons.push(note)
  }

  lessons
}

// The note from which she learns a sound, if she ever does.
pub fn Story.lesson(self, sound: Sound) -> Heard? {
  claim (result is not none) == @lessons.any(note => note.arrival.note.sound == sound)
  claim if result is some(note) { @lessons.has(note) and note.arrival.note.sound == sound }

  @lessons.first_where(note => note.sound() == sound)
}

// How far a sound has settled on its doorway, from 0 to 1.
pub fn Story.settled(self, sound: Sound, now: Time) -> F64 {
  claim 0.0 <= result <= 1.0

  // Nothing settles until a walk after it has been too much, and the whistle never does.
  claim if sound == :whistle { result == 0.0 }
  claim if result != 0.0 and now.tick < walk.ticks {
    @overwhelmed_in is some(week) and now.week > week
  }

  // No sound begins to settle before she has met it.
  claim if result != 0.0 and 0 <= now.tick < walk.ticks { @has_met(sound, now) }

  // It has settled once its lesson is over, and not before.
  spec frame = (now.week - 1) * walk.ticks + now.tick
  claim (result == 1.0) == (@lesson(sound) is some(note) and frame >= frame_of(note) + 30)

  lesson = @lesson(sound) else return 0.0
  elapsed = now.since(lesson.time())
  if elapsed <= 0 { return 0.0 }
  if elapsed >= lesson_ticks { 1.0 } else { F64(elapsed) / F64(lesson_ticks) }
}

pub proof fn a_settled_sound_stays_settled(
  story: Story,
  sound: Sound,
  earlier: Frame,
  later: Frame,
) {
  require earlier <= later

  claim if story.settled(sound, Time.of_frame(earlier)) == 1.0 {
    story.settled(sound, Time.of_frame(later)) == 1.0
  }
}

// The notes of this walk that she has heard by now.
pub fn Story.heard_so_far(self, now: Time) -> List<Heard> {
  claim every note in result {
    @heard.has(note) and note.week == now.week and note.arrival.tick <= now.tick
  }

  claim every note in @heard {
    if note.week == now.week and note.arrival.tick <= now.tick { result.has(note) }
  }

  @heard.filter(note => note.week == now.week and note.arrival.tick <= now.tick)
}

// The first note of a sound that she heard, if she has heard it yet.
pub fn Story.meeting(self, sound: Sound, now: Time) -> Heard? {
  @heard.first_where(
    note => note.sound() == sound and (note.week, note.arrival.tick) <= (now.week, now.tick)
  )
}

pub fn Story.has_met(self, sound: Sound, now: Time) -> Bool {
  // She has met a sound from the moment that she first hears a note of it.
  claim result == any note in @heard {
    note.arrival.note.sound == sound
      and (note.week < now.week or (note.week == now.week and note.arrival.tick <= now.tick))
  }

  // The first week has only the buses, and the whistle comes last.
  claim if result and now.week == 1 { sound == :buses }
  claim if result and sound == :whistle { now.week >= @aid.last_week() }

  @meeting(sound, now) is not none
}

// How much a sound weighs on her, from 0 to 1. It builds when she meets it, and goes as she learns
// it.
fn Story.burden(self, sound: Sound, now: Time) -> F64 {
  first = @meeting(sound, now) else return 0.0
  min(F64(now.since(first.time())) / ticks_to_build, 1.0) * (1.0 - @settled(sound, now))
}

// How much too much it is, from 0 to 1.
pub fn Story.strain(self, now: Time) -> F64 {
  unfamiliar = Sound.all.sum(sound => @burden(sound, now))
  ((unfamiliar - F64(comfortable)) / F64(overwhelming - comfortable)).clamp(0.0, 1.0)
}

// How much her strain swells a sound, to the eye and the ear alike. It acts only on the share that
// she hasn't yet learned, so it leaves a settled sound alone.
pub fn wildness_of(strain: F64, settled: F64) -> F64 { strain * (1.0 - settled) }
