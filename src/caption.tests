import ./fitting { fitting_of, patient }
import ./lines { Line }
import ./picture { Mark }

// The caption's marks, in the order that they're drawn.
data Parts {
  paper: Mark,
  title: Mark,
  line: Mark?,
  aid_label: Mark,
  bars: List<Mark>,
  row: List<Mark>,
}

fn parts_with(story: Story, now: Time, inked: Inked?) -> Parts {
  var canvas = Picture {}
  draw(edit canvas, story, now, inked)
  edit marks = canvas.marks
  paper = marks.remove(0)
  title = marks.remove(0)
  line = if inked is not none { some(marks.remove(0)) } else { none }
  aid_label = marks.remove(0)
  row = marks.split_off(Pitch.all.size)
  Parts { paper, title, line, aid_label, bars: marks, row }
}

fn parts_at(story: Story, now: Time) -> Parts { parts_with(story, now, lines.in_film(story, now)) }

// How strongly a frame's line is drawn in the film.
pub fn line_opacity(story: Story, frame: Int) -> F64 {
  parts_at(story, Time.of_frame(frame)).line?.opacity else 0.0
}

// How strongly it's drawn on a sheet.
pub fn printed_opacity(story: Story, frame: Int) -> F64 {
  now = Time.of_frame(frame)
  parts_with(story, now, lines.on_sheet(story, now)).line?.opacity else 0.0
}

test "the row shows a sound from the frame that she first hears it, and never before" {
  set_time_limit(120s)
  story = Story.tell()
  first_frames = Sound.all.map(sound => {
    note = story.heard.first_where(heard => heard.sound() == sound) else panic("she hears them all")
    (note.week - 1) * walk.ticks + max(note.arrival.tick, 0)
  })

  for frame in 0..story.aid.last_week() * walk.ticks {
    // Each sound has a faint dot, or a badge and its shape.
    marks = parts_at(story, Time.of_frame(frame)).row
    var at = 0
    for i, sound in Sound.all {
      if frame < first_frames[i] {
        expect marks[at].color == palette.ink and marks[at].opacity < 0.5
        at += 1
        continue
      }

      icon = marks[at + 1]
      expect icon.color == motifs.color(sound, 0) and icon.opacity == 1.0
      expect icon.shape.outlines.map(part => part.size)
        == motifs.shape(sound).outlines.map(part => part.size)
      at += 2
    }

    expect at == marks.size
  }
}

test "each week has its own words, and the last line doesn't give the whistle away too soon" {
  story = Story.tell()
  for week in 1..=story.aid.last_week() {
    title = "Week {["one", "two", "three", "four", "five", "six", "seven"][week - 1]}"
    line = [
      "Only the buses.",
      "Somebody has a cello.",
      "So there are still sparrows.",
      "It is all far too much.",
      "One thing at a time.",
      "Every sound has its own door.",
      "He has been whistling the whole time.",
    ][week - 1]
    for tick in [0, 120, 239] {
      parts = parts_at(story, Time { week, tick })
      expect parts.title.shape == lettering.write(title, point(2.0, top + 1.1), 1.0)
      expect parts.line?.shape == lettering.write(line, point(14.5, top + 1.1), 1.0)
      expect parts.title.opacity == 1.0
      if week == 7 {
        expect parts.line?.opacity == if tick <= 120 { 0.0 } else { 1.0 }
      }
    }
  }
}

test "the weeks after the seventh have their names, and the last line moves to the last of them" {
  (week, title, line) = each(
    (7, "Week seven", some("One thing at a time.")),
    (8, "Week eight", some("Every sound has its own door.")),
    (9, "Week nine", none),
    (10, "Week ten", some("He has been whistling the whole time.")),
  )
  story = Story.tell(patient())
  parts = parts_at(story, Time { week, tick: 239 })
  expect parts.title.shape == lettering.write(title, point(2.0, top + 1.1), 1.0)
  expect parts.line?.shape == line.map(words => lettering.write(words, point(14.5, top + 1.1), 1.0))
  expect line_opacity(story, 2160 + 150) == 0.0 and line_opacity(story, 2160 + 168) == 1.0
}

test "a sheet has each line in full from the frame that it's true, and the rest as the film does" {
  set_time_limit(120s)
  (week, first_tick) = each((1, 0), (2, 51), (3, 0), (4, 86), (5, 1), (6, 120), (7, 0))
  story = Story.tell()
  for tick in 0..walk.ticks {
    now = Time { week, tick }
    in_film = parts_at(story, now)
    line = in_film.line else panic("each of these walks has a line")
    opacity = if tick >= first_tick { 1.0 } else { 0.0 }
    on_sheet = parts_with(story, now, lines.on_sheet(story, now))
    is_same = on_sheet == Parts { ..in_film, line: Mark { ..line, opacity } }
    expect is_same
  }
}

data Bounds { left: F64, right: F64, top: F64, bottom: F64 }

fn bounds_of(mark: Mark) -> Bounds {
  corners = mark.shape.outlines.flat_map(outline => outline)
  (xs, ys) = (corners.map(p => p.x).sorted_by(x => x), corners.map(p => p.y).sorted_by(y => y))
  Bounds { left: xs[0], right: xs[xs.size - 1], top: ys[0], bottom: ys[ys.size - 1] }
}

fn bar_heights(aid: Fitting, now: Time) -> List<F64> {
  var canvas = Picture {}
  draw_aid(edit canvas, aid, now)
  canvas.marks[1..].map(mark => bounds_of(mark).bottom - bounds_of(mark).top)
}

test "the aid's word and bars stand apart in the margin, between the longest line and the row" {
  aid = fitting_of([[1, 50, 85, 90, 95], [2, 44, 30, 24, 24], [5, 10, 10, 10, 10]])
  parts = parts_at(Story.tell(aid), Time { week: 5, tick: 239 })
  expect parts.aid_label.shape == lettering.write("AID", point(54.8, top + 1.1), 1.0)
  longest_line = parts.line else panic("the last walk has a line")
  marks = [longest_line, parts.aid_label] + parts.bars + [parts.row[0]]
  for i in 1..marks.size {
    here = bounds_of(marks[i])
    expect here.left > bounds_of(marks[i - 1]).right + 0.25 and marks[i].opacity == 1.0
    expect top + 0.1 < here.top and here.bottom < 53.9
  }
}

test "each bar shows its own pitch, is taller the quieter its level, and is never invisible" {
  pitch = each(0..4)
  var shorter = 0.0
  for level in reverse 10..121 {
    var row = [1, 120, 120, 120, 120]
    row[pitch + 1] = level
    heights = bar_heights(fitting_of([row]), Time { week: 1, tick: 0 })
    expect heights.size == 4 and heights[pitch] > shorter
    shorter = heights[pitch]

    // The least is three pixels at the default width.
    for i, height in heights {
      expect height.is_near(0.3, 0.001) == (i != pitch or level == 120)
    }
  }
}

test "the bars grow over the first 18 frames after an adjustment, and otherwise stand still" {
  aid = patient()
  for frame in 1..2400 {
    now = Time.of_frame(frame)
    (earlier, heights) = (bar_heights(aid, Time.of_frame(frame - 1)), bar_heights(aid, now))
    for i, pitch in Pitch.all {
      level = aid.setting(now.week).level(pitch)
      is_new = now.week > 1 and level != aid.setting(now.week - 1).level(pitch)
      if is_new and 1 <= now.tick <= 18 {
        expect 0.0 < heights[i] - earlier[i] < 0.2
      } else {
        expect heights[i].is_near(earlier[i], 0.000001)
      }

      if now.tick >= 18 { expect heights[i].is_near(bar_height(level), 0.000001) }
    }
  }
}

test "each week's words fit before the aid" {
  (title, line) = ("Week {each(week_names)}", each(Line.all).words)
  expect lettering.write(title, point(2.0, 0.0), 1.0).outlines
    .all(part => part.all(p => p.x < 13.5))
  expect lettering.write(line, point(14.5, 0.0), 1.0).outlines
    .all(part => part.all(p => p.x < 53.0))
}
