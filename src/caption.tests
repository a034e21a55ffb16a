import ./hearing { Heard }
import ./picture { Mark }
import ./story { hearing_only }

fn marks_at(story: Story, now: Time) -> List<Mark> {
  var canvas = Picture {}
  draw(edit canvas, story, now)
  canvas.marks
}

test "the row shows a sound from the frame that she first hears it, and never before" {
  set_time_limit(120s)
  story = Story.tell()
  first_frames = Sound.all.map(sound => {
    note = story.heard.first_where(heard => heard.sound() == sound) else panic("she hears them all")
    (note.week - 1) * walk.ticks + max(note.arrival.tick, 0)
  })

  for frame in 0..story.aid.last_week() * walk.ticks {
    // After the paper and the words, each sound has a faint dot, or a badge and then its shape.
    marks = marks_at(story, Time.of_frame(frame))
    var at = 3
    for i, sound in Sound.all {
      if frame < first_frames[i] {
        expect marks[at].color == palette.ink and marks[at].opacity < 0.5
        at += 1
        continue
      }

      icon = marks[at + 1]
      expect icon.color == motifs.color(sound, 0) and icon.opacity == 1.0
      expect icon.shape.outlines.map(part => part.size)
        == motifs.shape(sound).outlines.map(part => part.size)
      at += 2
    }

    expect at == marks.size
  }
}

test "each week has its own words, and the last line doesn't give the whistle away too soon" {
  story = Story.tell()
  for week in 1..=story.aid.last_week() {
    (title, line) = words(week)
    expect title == "Week {["one", "two", "three", "four", "five", "six", "seven"][week - 1]}"
    expect line.contains("whistl") == (week == 7)
    for tick in [0, 120, 239] {
      marks = marks_at(story, Time { week, tick })
      expect marks[1].shape == lettering.write(title, point(2.0, top + 1.1), 1.0)
      expect marks[2].shape == lettering.write(line, point(14.5, top + 1.1), 1.0)
      expect marks[1].opacity == 1.0
      if week == 7 {
        expect marks[2].opacity == if tick <= 120 { 0.0 } else { 1.0 }
      }
    }
  }
}

fn line_opacity(story: Story, frame: Int) -> F64 {
  marks_at(story, Time.of_frame(frame))[2].opacity
}

test "a line waits for its moment in the story, and then takes 18 frames to fade in" {
  (last_blank, in_full) = each((291, 309), (806, 824), (961, 979), (1320, 1338), (1590, 1608))
  story = Story.tell()
  first_frame = last_blank - last_blank % walk.ticks
  for frame in first_frame..first_frame + walk.ticks {
    opacity = line_opacity(story, frame)
    expect (opacity == 0.0) == (frame <= last_blank)
    expect (opacity == 1.0) == (frame >= in_full)
  }
}

fn frame_of(note: Heard) -> Int { (note.week - 1) * walk.ticks + note.arrival.tick }

// The frame in which the line of a week that waits comes true, if it ever does.
fn comes_true(story: Story, week: Week) -> Int? {
  match week {
    2 => story.heard.filter(note => note.sound() == :cello).map(note => frame_of(note)).min()
    4 => walk.frames(7, 4, 1).first_where(frame => story.strain(Time.of_frame(frame)) == 1.0)
    5 => story.lessons.map(note => frame_of(note)).min()
    6 if story.lessons.size == 11 => story.lessons.map(note => frame_of(note) + 30).max()
    else => none
  }
}

// The real story, and others in which things happen later or never.
fn retellings() -> List<Story> {
  told = Story.tell()
  [
    hearing_only(told, _ => false),
    hearing_only(told, note => note.arrival.tick >= 100),
    hearing_only(told, note => note.arrival.tick >= 230),
    hearing_only(told, note => note.sound() != :cello),
    hearing_only(told, note => note.sound() != :scissors or note.week != 6),
    hearing_only(told, note => note.week != 5),
    told,
  ]
}

test "whatever she hears, a line is blank until it's true, and then fades in and stays" {
  set_time_limit(120s)
  week: Week = each(2, 4, 5, 6)
  for story in retellings() {
    moment = comes_true(story, week)
    for frame in walk.frames(7, week, 1) {
      expected = if moment is some(first) { shapes.ease(F64(frame - first) / 18.0) } else { 0.0 }
      expect line_opacity(story, frame) == expected
    }
  }
}

test "the lines of the first and third weeks show from the first frame, and are true by then" {
  story = Story.tell()
  expect walk.frames(7, each(1, 3), 1).all(frame => line_opacity(story, frame) == 1.0)
  expect Sound.all.filter(sound => story.has_met(sound, Time { week: 1, tick: 0 })) == [:buses]
  expect story.has_met(:sparrows, Time { week: 3, tick: 0 })
}
