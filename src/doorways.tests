fn pattern(story: Story, sound: Sound, now: Time) -> Picture {
  var canvas = Picture {}
  draw(edit canvas, story, sound, now)
  canvas
}

test "the doorways are bare until she starts to learn" {
  story = Story.tell()
  for sound in Sound.all {
    for week in 1..=4 {
      expect pattern(story, sound, Time { week, tick: 239 }).marks.is_empty()
    }
  }
}

test "in the last week each sound's whole pattern is on its own house" {
  story = Story.tell()
  for sound in Sound.all {
    house = sound.doorway else continue
    for tick in 0..walk.ticks by 17 {
      marks = pattern(story, sound, Time { week: 7, tick }).marks
      expect marks.size == 12
      for corner in marks.flat_map(mark => mark.shape.outlines[0]) {
        from_door = corner - house.door()
        expect from_door.x.abs() < 3.1 and -6.0 < from_door.y < 0.2
      }
    }
  }
}

test "the arch is the same on both sides" {
  number = each(0..places)
  (left, right) = (place(number).offset, place(places - 1 - number).offset)
  expect left.x.is_near(-right.x, 0.001) and left.y.is_near(right.y, 0.001)
}
