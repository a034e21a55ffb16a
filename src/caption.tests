import ./picture { Mark }

fn marks_at(story: Story, now: Time) -> List<Mark> {
  var canvas = Picture {}
  draw(edit canvas, story, now)
  canvas.marks
}

test "the row shows a sound from the frame that she first hears it, and never before" {
  set_time_limit(120s)
  story = Story.tell()
  first_frames = Sound.all.map(sound => {
    note = story.heard.first_where(heard => heard.sound() == sound) else panic("she hears them all")
    (note.week - 1) * walk.ticks + max(note.arrival.tick, 0)
  })

  for frame in 0..walk.weeks * walk.ticks {
    // After the paper and the words, each sound has a faint dot, or a badge and then its shape.
    marks = marks_at(story, Time.of_frame(frame))
    var at = 3
    for i, sound in Sound.all {
      if frame < first_frames[i] {
        expect marks[at].color == palette.ink and marks[at].opacity < 0.5
        at += 1
        continue
      }

      icon = marks[at + 1]
      expect icon.color == motifs.color(sound, 0) and icon.opacity == 1.0
      expect icon.shape.outlines.map(part => part.size)
        == motifs.shape(sound).outlines.map(part => part.size)
      at += 2
    }

    expect at == marks.size
  }
}

test "each week has its own words, and the last line doesn't give the whistle away too soon" {
  story = Story.tell()
  for week in 1..=walk.weeks {
    (title, line) = words(week)
    expect title == "Week {["one", "two", "three", "four", "five", "six", "seven"][week - 1]}"
    expect line.contains("whistl") == (week == 7)
    for tick in [0, 120, 239] {
      marks = marks_at(story, Time { week, tick })
      expect marks[1].shape == lettering.write(title, point(2.0, top + 1.1), 1.0)
      expect marks[2].shape == lettering.write(line, point(14.5, top + 1.1), 1.0)
      expect marks[2].opacity == if week == 7 and tick <= 120 { 0.0 } else { 1.0 }
    }
  }
}

fn line_opacity(story: Story, frame: Int) -> F64 {
  marks_at(story, Time.of_frame(frame))[2].opacity
}

test "a line waits for its moment in the story, and then takes 18 frames to fade in" {
  (last_blank, in_full) = each((291, 309), (806, 824), (961, 979), (1320, 1338), (1590, 1608))
  story = Story.tell()
  first_frame = last_blank - last_blank % walk.ticks
  for frame in first_frame..first_frame + walk.ticks {
    opacity = line_opacity(story, frame)
    expect (opacity == 0.0) == (frame <= last_blank)
    expect (opacity == 1.0) == (frame >= in_full)
  }
}
