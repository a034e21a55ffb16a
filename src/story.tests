import ./fitting { harsh, patient, quick }
import ./sounds { Arrival, Note }
import ./spread { Way }

// The same street, as if she had heard only some of what she does, but began to learn just as soon.
pub fn hearing_only(story: Story, keep: fn(Heard) -> Bool) -> Story {
  heard = story.heard.filter(note => keep(note))
  Story {
    aid: story.aid,
    street: story.street,
    overwhelmed_in: story.overwhelmed_in,
    lessons: learn(heard, story.overwhelmed_in),
    heard,
  }
}

// One sound, heard and learned just as in the story, but with no others to put her under strain.
pub fn unstrained(story: Story, sound: Sound) -> Story {
  Story {
    aid: story.aid,
    street: story.street,
    heard: story.heard.filter(note => note.sound() == sound),
    overwhelmed_in: story.overwhelmed_in,
    lessons: story.lessons.filter(note => note.sound() == sound),
  }
}

test "one sound alone is no strain" {
  story = unstrained(Story.tell(), each(Sound.all))
  expect walk.frames(7, none, 1).all(frame => story.strain(Time.of_frame(frame)) == 0.0)
}

test "it's calm, then far too much, and then calm again" {
  story = Story.tell()
  for tick in 0..walk.ticks {
    for week in [1, 2, 7] { expect story.strain(Time { week, tick }) == 0.0 }
    expect story.strain(Time { week: 3, tick }) < 0.5
  }

  expect story.strain(Time { week: 4, tick: 150 }) == 1.0
  expect story.strain(Time { week: 5, tick: 0 }) == 1.0
  expect story.strain(Time { week: 6, tick: 120 }) == 0.0
}

test "nothing settles before the fifth week, and all but the whistle has by the last" {
  story = Story.tell()
  for sound in Sound.all {
    expect story.settled(sound, Time { week: 4, tick: walk.ticks - 1 }) == 0.0
    expect story.settled(sound, Time { week: 7, tick: 0 })
      == if sound == :whistle { 0.0 } else { 1.0 }
  }
}

test "sounds settle one at a time, after she has met them, and stay settled" {
  story = Story.tell()
  for frame in 1..story.aid.last_week() * walk.ticks {
    now = Time.of_frame(frame)
    expect Sound.all.count(sound => 0.0 < story.settled(sound, now) < 1.0) <= 1
    for sound in Sound.all {
      expect story.settled(sound, now) >= story.settled(sound, Time.of_frame(frame - 1))
      if story.settled(sound, now) > 0.0 { expect story.has_met(sound, now) }
    }
  }
}

expect learn([], 4).is_empty()

fn heard_at(week: Week, tick: Int, sound: Sound) -> Heard {
  note = Note { sound, voice: 0, tick }
  Heard {
    week,
    setting: Fitting.usual().setting(week),
    arrival: Arrival { note, tick, way: Way { length: 0, detour: 0, blocked: 0 } },
  }
}

test "she learns the first of two notes that tie, and a lesson runs on into the next walk" {
  (dog, cello) = (heard_at(5, 230, :dog), heard_at(6, 20, :cello))
  heard = [
    heard_at(4, 239, :bell),
    heard_at(5, -1, :bell),
    heard_at(5, 0, :whistle),
    dog,
    heard_at(5, 230, :cups),
    heard_at(6, 19, :cups),
    heard_at(6, 20, :dog),
    cello,
  ]
  expect learn(heard, 4) == [dog, cello]
  expect learn(heard, none).is_empty()
}

test "her strain never jumps during a walk" {
  story = Story.tell()
  for week in 1..=story.aid.last_week() {
    for tick in 1..walk.ticks {
      expect story.strain(Time { week, tick })
        .is_near(story.strain(Time { week, tick: tick - 1 }), 0.04)
    }
  }
}

// So whether a walk is too much never turns on its last few frames.
test "however the aid is set, a sound that she meets weighs on her fully by the end of that walk" {
  arrivals = Soundscape.simulate().arrivals
  for level in 10..=120 {
    setting = fitting.Setting { low: level, middle: level, high: level, highest: level }
    heard = hearing.listen(1, setting, arrivals)
    for sound in Sound.all {
      first = heard.first_where(note => note.sound() == sound) else continue
      expect F64(Time.end_of(1).since(first.time())) >= ticks_to_build
    }
  }
}

test "she starts learning in the walk after the first that ends with her strain full" {
  (aid, week) = each((quick(), 2), (Fitting.usual(), 4), (patient(), 6))
  story = Story.tell(aid)
  for earlier in 1..=week {
    expect (story.strain(Time { week: earlier, tick: 239 }) == 1.0) == (earlier == week)
  }

  expect story.lessons[0].week == week + 1 and story.lessons[0].arrival.tick < 12
}

test "the harsh fitting keeps her strain full for a whole walk" {
  story = Story.tell(harsh())
  expect walk.frames(6, 3, 1).all(frame => story.strain(Time.of_frame(frame)) == 1.0)
}
