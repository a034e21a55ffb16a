import ./fitting { fitting_of, patient, quick }
import ./hearing { Heard }
import ./picture { Mark }
import ./story { hearing_only }

fn marks_at(story: Story, now: Time, medium: Medium = :film) -> List<Mark> {
  var canvas = Picture {}
  draw(edit canvas, story, now, medium)
  canvas.marks
}

test "the row shows a sound from the frame that she first hears it, and never before" {
  set_time_limit(120s)
  story = Story.tell()
  first_frames = Sound.all.map(sound => {
    note = story.heard.first_where(heard => heard.sound() == sound) else panic("she hears them all")
    (note.week - 1) * walk.ticks + max(note.arrival.tick, 0)
  })

  for frame in 0..story.aid.last_week() * walk.ticks {
    // After the paper, the words and the aid, each sound has a faint dot, or a badge and its shape.
    marks = marks_at(story, Time.of_frame(frame))
    var at = 8
    for i, sound in Sound.all {
      if frame < first_frames[i] {
        expect marks[at].color == palette.ink and marks[at].opacity < 0.5
        at += 1
        continue
      }

      icon = marks[at + 1]
      expect icon.color == motifs.color(sound, 0) and icon.opacity == 1.0
      expect icon.shape.outlines.map(part => part.size)
        == motifs.shape(sound).outlines.map(part => part.size)
      at += 2
    }

    expect at == marks.size
  }
}

test "each week has its own words, and the last line doesn't give the whistle away too soon" {
  story = Story.tell()
  for week in 1..=story.aid.last_week() {
    title = "Week {["one", "two", "three", "four", "five", "six", "seven"][week - 1]}"
    line = [
      "Only the buses.",
      "Somebody has a cello.",
      "So there are still sparrows.",
      "It is all far too much.",
      "One thing at a time.",
      "Every sound has its own door.",
      "He has been whistling the whole time.",
    ][week - 1]
    for tick in [0, 120, 239] {
      marks = marks_at(story, Time { week, tick })
      expect marks[1].shape == lettering.write(title, point(2.0, top + 1.1), 1.0)
      expect marks[2].shape == lettering.write(line, point(14.5, top + 1.1), 1.0)
      expect marks[1].opacity == 1.0
      if week == 7 {
        expect marks[2].opacity == if tick <= 120 { 0.0 } else { 1.0 }
      }
    }
  }
}

fn line_opacity(story: Story, frame: Int, medium: Medium = :film) -> F64 {
  marks_at(story, Time.of_frame(frame), medium)[2].opacity
}

test "a line waits for its moment in the story, and then takes 18 frames to fade in" {
  (last_blank, in_full) = each((291, 309), (806, 824), (961, 979), (1320, 1338), (1590, 1608))
  story = Story.tell()
  first_frame = last_blank - last_blank % walk.ticks
  for frame in first_frame..first_frame + walk.ticks {
    opacity = line_opacity(story, frame)
    expect (opacity == 0.0) == (frame <= last_blank)
    expect (opacity == 1.0) == (frame >= in_full)
  }
}

fn frame_of(note: Heard) -> Int { (note.week - 1) * walk.ticks + note.arrival.tick }

fn first_heard(story: Story, sound: Sound) -> Time? {
  story.heard.first_where(note => note.sound() == sound).map(note => note.time())
}

// The line of a walk between the first and the last, and the moment that it comes true.
fn news_of(story: Story, week: Week) -> (Line, Time)? {
  moments = walk.frames(story.aid.last_week(), none, 1).map(frame => Time.of_frame(frame))
  starts = story.lessons.map(note => frame_of(note))
  last_door = if starts.size == 11 { moments.get(starts[10] + 30) } else { none }

  // Her strain may fill during the seconds before a walk's first frame.
  with_lead_in = List.filled_by(week * 300, i => Time { week: i / 300 + 1, tick: i % 300 - 60 })
  for (line, moment) in [
    (Line.too_much, with_lead_in.first_where(now => story.strain(now) == 1.0)),
    (Line.own_door, last_door),
    (Line.one_thing, story.lessons.first_where(note => note.week == week).map(note => note.time())),
    (Line.sparrows, first_heard(story, :sparrows)),
    (Line.cello, first_heard(story, :cello)),
  ] {
    if moment is some(then) and then.week == week { return (line, then) }
  }

  none
}

// Looks at every frame of each walk between the first and the last, in the film and on a page.
pub fn expect_true_lines(story: Story) {
  for week in 2..story.aid.last_week() {
    happened = news_of(story, week)
    line = Line.of(story, week)
    expect line == (happened?.0 else :blank)
    for tick in 0..walk.ticks {
      expected = happened.map(((_, then)) => shapes.ease(F64(tick - then.tick) / 18.0)) else 0.0
      frame = (week - 1) * walk.ticks + tick
      expect line_opacity(story, frame) == expected
      has_happened = happened is some((_, then)) and then.tick <= tick
      expect line_opacity(story, frame, :page) == if has_happened { 1.0 } else { 0.0 }
    }
  }
}

// The real story, and others in which things happen later or never.
fn retellings() -> List<Story> {
  told = Story.tell()
  [
    hearing_only(told, _ => false),
    hearing_only(told, note => note.arrival.tick >= 100),
    hearing_only(told, note => note.arrival.tick >= 230),
    hearing_only(told, note => note.sound() != :cello),
    hearing_only(told, note => note.sound() != :scissors or note.week != 6),
    hearing_only(told, note => note.week != 5),
    told,
  ]
}

test "whatever she hears, a line is blank until it's true, and then fades in and stays" {
  set_time_limit(120s)
  for story in retellings() { expect_true_lines(story) }
}

test "each walk of another fitting takes the first line that applies, or none" {
  (aid, expected) = each(
    (quick(), "buses too_much one_thing own_door blank whistle"),
    (patient(), "buses blank cello sparrows blank too_much one_thing own_door blank whistle"),
    (
      fitting_of([
        [1, 50, 85, 90, 95],
        [2, 50, 61, 60, 95],
        [3, 44, 30, 24, 24],
        [6, 10, 10, 10, 10],
      ]),
      "buses sparrows too_much one_thing own_door whistle",
    ),
  )
  story = Story.tell(aid)
  expect List.filled_by(aid.last_week(), i => Line.of(story, i + 1).name).join(" ") == expected
  expect_true_lines(story)
}

test "the weeks after the seventh have their names, and the last line moves to the last of them" {
  (week, title, line) = each(
    (7, "Week seven", "One thing at a time."),
    (8, "Week eight", "Every sound has its own door."),
    (9, "Week nine", ""),
    (10, "Week ten", "He has been whistling the whole time."),
  )
  story = Story.tell(patient())
  marks = marks_at(story, Time { week, tick: 239 })
  expect marks[1].shape == lettering.write(title, point(2.0, top + 1.1), 1.0)
  expect marks[2].shape == lettering.write(line, point(14.5, top + 1.1), 1.0)
  expect line_opacity(story, 2160 + 150) == 0.0 and line_opacity(story, 2160 + 168) == 1.0
}

test "the first line waits for a bus only if she has heard none by the first frame" {
  (low, last_blank) = each((89, -18), (90, 11), (94, 30))
  story = Story.tell(fitting_of([[1, low, 85, 90, 95], [2, 44, 30, 24, 24], [5, 44, 30, 12, 20]]))
  for frame in 0..walk.ticks {
    opacity = line_opacity(story, frame)
    expect opacity == shapes.ease(F64(frame - last_blank) / 18.0)
    if opacity > 0.0 { expect story.has_met(:buses, Time.of_frame(frame)) }
    expect line_opacity(story, frame, :page) == if frame >= last_blank { 1.0 } else { 0.0 }
  }
}

test "the lines of the first and third weeks show from the first frame, and are true by then" {
  story = Story.tell()
  expect walk.frames(7, each(1, 3), 1).all(frame => line_opacity(story, frame) == 1.0)
  expect Sound.all.filter(sound => story.has_met(sound, Time { week: 1, tick: 0 })) == [:buses]
  expect story.has_met(:sparrows, Time { week: 3, tick: 0 })
}

test "a page has each line in full from the frame that it's true, and the rest as the film does" {
  set_time_limit(120s)
  (week, first_tick) = each((1, 0), (2, 51), (3, 0), (4, 86), (5, 1), (6, 120), (7, 0))
  story = Story.tell()
  for tick in 0..walk.ticks {
    now = Time { week, tick }
    var expected = marks_at(story, now)
    expected[2].opacity = if tick >= first_tick { 1.0 } else { 0.0 }
    is_same = marks_at(story, now, :page) == expected
    expect is_same
  }
}

data Bounds { left: F64, right: F64, top: F64, bottom: F64 }

fn bounds_of(mark: Mark) -> Bounds {
  corners = mark.shape.outlines.flat_map(outline => outline)
  (xs, ys) = (corners.map(p => p.x).sorted_by(x => x), corners.map(p => p.y).sorted_by(y => y))
  Bounds { left: xs[0], right: xs[xs.size - 1], top: ys[0], bottom: ys[ys.size - 1] }
}

fn bar_heights(aid: Fitting, now: Time) -> List<F64> {
  var canvas = Picture {}
  draw_aid(edit canvas, aid, now)
  canvas.marks[1..].map(mark => bounds_of(mark).bottom - bounds_of(mark).top)
}

test "the aid's word and bars stand apart in the margin, between the longest line and the row" {
  aid = fitting_of([[1, 50, 85, 90, 95], [2, 44, 30, 24, 24], [5, 10, 10, 10, 10]])
  marks = marks_at(Story.tell(aid), Time { week: 5, tick: 239 })
  expect marks[3].shape == lettering.write("AID", point(54.8, top + 1.1), 1.0)
  for i in 3..=8 {
    here = bounds_of(marks[i])
    expect here.left > bounds_of(marks[i - 1]).right + 0.25 and marks[i].opacity == 1.0
    expect top + 0.1 < here.top and here.bottom < 53.9
  }
}

test "each bar shows its own pitch, is taller the quieter its level, and is never invisible" {
  pitch = each(0..4)
  var shorter = 0.0
  for level in reverse 10..121 {
    var row = [1, 120, 120, 120, 120]
    row[pitch + 1] = level
    heights = bar_heights(fitting_of([row]), Time { week: 1, tick: 0 })
    expect heights.size == 4 and heights[pitch] > shorter
    shorter = heights[pitch]

    // The least is three pixels at the default width.
    for i, height in heights {
      expect height.is_near(0.3, 0.001) == (i != pitch or level == 120)
    }
  }
}

test "the bars grow over the first 18 frames after an adjustment, and otherwise stand still" {
  aid = patient()
  for frame in 1..2400 {
    now = Time.of_frame(frame)
    (earlier, heights) = (bar_heights(aid, Time.of_frame(frame - 1)), bar_heights(aid, now))
    for i, pitch in Pitch.all {
      level = aid.setting(now.week).level(pitch)
      is_new = now.week > 1 and level != aid.setting(now.week - 1).level(pitch)
      if is_new and 1 <= now.tick <= 18 {
        expect 0.0 < heights[i] - earlier[i] < 0.2
      } else {
        expect heights[i].is_near(earlier[i], 0.000001)
      }

      if now.tick >= 18 { expect heights[i].is_near(bar_height(level), 0.000001) }
    }
  }
}

// The first tick of a walk before the last at which its line is true. It's none if it has no line.
pub fn line_comes_true(story: Story, week: Week) -> Int? {
  moment = if week == 1 { first_heard(story, :buses) } else { news_of(story, week)?.1 }
  moment.map(then => max(then.tick, 0))
}
