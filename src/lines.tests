import ./caption { line_opacity, printed_opacity }
import ./fitting { fitting_of, patient, quick }
import ./hearing { Heard }
import ./story { hearing_only }

fn frame_of(note: Heard) -> Int { (note.week - 1) * walk.ticks + note.arrival.tick }

fn first_heard(story: Story, sound: Sound) -> Time? {
  story.heard.first_where(note => note.sound() == sound).map(note => note.time())
}

// The line of a walk between the first and the last, and the moment that it comes true.
fn news_of(story: Story, week: Week) -> (Line, Time)? {
  moments = walk.frames(story.aid.last_week(), none, 1).map(frame => Time.of_frame(frame))
  starts = story.lessons.map(note => frame_of(note))
  last_door = if starts.size == 11 { moments.get(starts[10] + 30) } else { none }

  // Her strain may fill during the seconds before a walk's first frame.
  with_lead_in = List.filled_by(week * 300, i => Time { week: i / 300 + 1, tick: i % 300 - 60 })
  for (line, moment) in [
    (Line.too_much, with_lead_in.first_where(now => story.strain(now) == 1.0)),
    (Line.own_door, last_door),
    (Line.one_thing, story.lessons.first_where(note => note.week == week).map(note => note.time())),
    (Line.sparrows, first_heard(story, :sparrows)),
    (Line.cello, first_heard(story, :cello)),
  ] {
    if moment is some(then) and then.week == week { return (line, then) }
  }

  none
}

// The first tick of a walk before the last at which its line is true. It's none if it has no line.
pub fn line_comes_true(story: Story, week: Week) -> Int? {
  moment = if week == 1 { first_heard(story, :buses) } else { news_of(story, week)?.1 }
  moment.map(then => max(then.tick, 0))
}

// Looks at every frame of each walk between the first and the last, in the film and on a sheet.
pub fn expect_true_lines(story: Story) {
  for week in 2..story.aid.last_week() {
    happened = news_of(story, week)
    line = Line.of(story, week)
    expect line == happened?.0
    for tick in 0..walk.ticks {
      expected = happened.map(((_, then)) => shapes.ease(F64(tick - then.tick) / 18.0)) else 0.0
      frame = (week - 1) * walk.ticks + tick
      expect line_opacity(story, frame) == expected
      has_happened = happened is some((_, then)) and then.tick <= tick
      expect printed_opacity(story, frame) == if has_happened { 1.0 } else { 0.0 }
    }
  }
}

// The real story, and others in which things happen later or never.
fn retellings() -> List<Story> {
  told = Story.tell()
  [
    hearing_only(told, _ => false),
    hearing_only(told, note => note.arrival.tick >= 100),
    hearing_only(told, note => note.arrival.tick >= 230),
    hearing_only(told, note => note.sound() != :cello),
    hearing_only(told, note => note.sound() != :scissors or note.week != 6),
    hearing_only(told, note => note.week != 5),
    told,
  ]
}

test "a line waits for its moment in the story, and then takes 18 frames to fade in" {
  (last_blank, in_full) = each((291, 309), (806, 824), (961, 979), (1320, 1338), (1590, 1608))
  story = Story.tell()
  first_frame = last_blank - last_blank % walk.ticks
  for frame in first_frame..first_frame + walk.ticks {
    opacity = line_opacity(story, frame)
    expect (opacity == 0.0) == (frame <= last_blank)
    expect (opacity == 1.0) == (frame >= in_full)
  }
}

test "whatever she hears, a line is blank until it's true, and then fades in and stays" {
  set_time_limit(120s)
  for story in retellings() { expect_true_lines(story) }
}

test "each walk of another fitting takes the first line that applies, or none" {
  (aid, expected) = each(
    (quick(), "buses too_much one_thing own_door blank whistle"),
    (patient(), "buses blank cello sparrows blank too_much one_thing own_door blank whistle"),
    (
      fitting_of([
        [1, 50, 85, 90, 95],
        [2, 50, 61, 60, 95],
        [3, 44, 30, 24, 24],
        [6, 10, 10, 10, 10],
      ]),
      "buses sparrows too_much one_thing own_door whistle",
    ),
  )
  story = Story.tell(aid)
  expect List
      .filled_by(aid.last_week(), i => Line.of(story, i + 1).map(line => line.name) else "blank")
      .join(" ")
    == expected
  expect_true_lines(story)
}

test "the first line waits for a bus only if she has heard none by the first frame" {
  (low, last_blank) = each((89, -18), (90, 11), (94, 30))
  story = Story.tell(fitting_of([[1, low, 85, 90, 95], [2, 44, 30, 24, 24], [5, 44, 30, 12, 20]]))
  for frame in 0..walk.ticks {
    opacity = line_opacity(story, frame)
    expect opacity == shapes.ease(F64(frame - last_blank) / 18.0)
    if opacity > 0.0 { expect story.has_met(:buses, Time.of_frame(frame)) }
    expect printed_opacity(story, frame) == if frame >= last_blank { 1.0 } else { 0.0 }
  }
}

test "the lines of the first and third weeks show from the first frame, and are true by then" {
  story = Story.tell()
  expect walk.frames(7, each(1, 3), 1).all(frame => line_opacity(story, frame) == 1.0)
  expect Sound.all.filter(sound => story.has_met(sound, Time { week: 1, tick: 0 })) == [:buses]
  expect story.has_met(:sparrows, Time { week: 3, tick: 0 })
}
