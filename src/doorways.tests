import ./story { hearing_only }

fn pattern(story: Story, sound: Sound, now: Time) -> Picture {
  drawn = draw(story, sound, now)
  Picture { marks: drawn.on_wall.marks + drawn.in_air.marks }
}

test "the doorways are bare until she starts to learn" {
  story = Story.tell()
  for sound in Sound.all {
    for week in 1..=4 {
      expect pattern(story, sound, Time { week, tick: 239 }).marks.is_empty()
    }
  }
}

test "once a sound has settled, its whole pattern is on its own house in every frame" {
  story = Story.tell()
  for sound in Sound.all {
    house = sound.doorway else continue
    for frame in 4 * walk.ticks..7 * walk.ticks {
      now = Time.of_frame(frame)
      if now.week < 7 and story.settled(sound, now) < 1.0 { continue }
      marks = pattern(story, sound, now).marks
      expect marks.size == 12
      for corner in marks.flat_map(mark => mark.shape.outlines[0]) {
        from_door = corner - house.door()
        expect from_door.x.abs() < 3.1 and -6.0 < from_door.y < 0.2
      }
    }
  }
}

test "the arch is the same on both sides" {
  number = each(0..places)
  (left, right) = (place(number).offset, place(places - 1 - number).offset)
  expect left.x.is_near(-right.x, 0.001) and left.y.is_near(right.y, 0.001)
}

test "a pattern is an even arch of its sound's shape, which swells only when she hears that sound" {
  sound = each(Sound.all.filter(sound => sound != :whistle))
  told = Story.tell()
  note = told.heard.first_where(
    heard => heard.week == 7 and heard.sound() == sound and heard.arrival.tick >= 0
  ) else panic("she still hears it")
  story = hearing_only(told, heard => heard.sound() != sound or heard.week < 7 or heard == note)
  tick = note.arrival.tick
  resting = pattern(story, sound, Time { week: 7, tick: tick - 1 })
  sizes = resting.marks[1..].map(mark => motifs.span(mark.shape))
  expect sizes.all(size => size > 0.8 and size.is_near(sizes[0], 0.001))
  for mark in resting.marks[1..] {
    expect motifs.figure_of(mark.shape) == motifs.figure_of(motifs.shape(sound))
  }

  swelling = pattern(story, sound, Time { week: 7, tick: tick + 7 })
  expect swelling.marks[1..].any(mark => motifs.span(mark.shape) > 1.2 * sizes[0])
  expect pattern(story, sound, Time { week: 7, tick: tick + 16 }) == resting
}

// The middles of a sound's shapes that are on their way, with the last to set off at the end.
fn flying(story: Story, sound: Sound, now: Time) -> List<Point> {
  draw(story, sound, now).in_air.marks
    .map(mark => motifs.middle(mark.shape.outlines.flat_map(outline => outline)))
}

test "in frame 1100 the chain's shapes are on their way from the towpath to the cycle shop" {
  // She heard the bicycle at about (43, 46), and the shop's door is at (33.5, 35).
  in_air = flying(Story.tell(), :chain, Time.of_frame(1100))
  expect in_air.size == 8
  expect in_air.all(p => 30.0 < p.x < 43.0 and 27.0 < p.y < 46.0)
  expect in_air[7].x > 39.0 and in_air[7].y > 38.0
}

test "each of a lesson's shapes sets off from the note that she heard, and flies to the doorway" {
  sound = each(Sound.all)
  house = sound.doorway else return
  story = Story.tell()
  lesson = story.lesson(sound) else panic("she learns every sound that has a doorway")
  note = lesson.arrival.note
  source = sound.source(note.voice, F64(note.tick))
  route = house.door() + arch_center - source
  var set_off = 0
  for elapsed in 1..=30 {
    now = Time.of_frame((lesson.week - 1) * walk.ticks + lesson.arrival.tick + elapsed)
    in_air = flying(story, sound, now)

    // The pattern's first mark is the dark arch behind its shapes.
    if pattern(story, sound, now).marks.size - 1 > set_off {
      set_off += 1
      expect (in_air[in_air.size - 1] - source).length() < 1.0
    }

    // A shape arcs above the straight way there, and ends to one side of the arch's middle.
    for here in in_air {
      expect List
        .filled_by(101, i => source + route * F64(i) / 100.0)
        .any(p => (here - p).length() < 6.0)
    }
  }

  expect set_off == places
}
