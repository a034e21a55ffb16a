test "only a note that she has heard blooms, and it opens on the tick that it reaches her" {
  story = Story.tell()
  for frame in 0..walk.weeks * walk.ticks {
    now = Time.of_frame(frame)
    open = blooms_at(story, now).map(bloom => bloom.heard.arrival)
    for arrival in open {
      expect arrival.tick <= now.tick and hearing.hears(now.week, arrival.note.sound, arrival.way)
    }

    for arrival in story.street.arrivals {
      if arrival.tick == now.tick and hearing.hears(now.week, arrival.note.sound, arrival.way) {
        expect open.has(arrival)
      }
    }
  }
}

test "a bloom opens at its source" {
  for heard in Story.tell().heard.filter(note => note.week == 4) {
    bloom = Bloom { heard, age: 1.0, spent: 0.02, wildness: 0.0, tameness: 0.0 }
    var canvas = Picture {}
    match heard.sound() {
      :buses => bloom.roll(edit canvas)
      :chain => bloom.zigzag(edit canvas)
      else => bloom.scatter(edit canvas)
    }

    corners = canvas.marks.flat_map(mark => mark.shape.outlines[0])
    expect not corners.is_empty()
    expect corners.all(corner => (corner - heard.arrival.note.source()).length() < 5.0)
  }
}

test "the first week has a few discs in every frame, and nothing sharp" {
  story = Story.tell()
  for tick in 0..walk.ticks by 7 {
    now = Time { week: 1, tick }
    expect 4 <= blooms_at(story, now).size <= 8
    expect draw(story, now).front.marks.is_empty()
  }
}

test "the fourth week has far more in the air than the second or the sixth" {
  story = Story.tell()
  counts = [2, 4, 6].map(week => draw(story, Time { week, tick: 150 }).front.marks.size)
  expect counts[1] > 500 and counts[1] > 5 * max(counts[0], counts[2])
}
