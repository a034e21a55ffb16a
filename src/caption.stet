// The paper margin under the picture. It has a line for the week, and a row of the sounds that she
// has met so far.
import ./lettering
import ./motifs
import ./palette
import ./picture { Picture }
import ./shapes { point }
import ./sounds { Sound }
import ./story { Story }
import ./street
import ./walk { Time, Week }

const top = 50.8
const width = F64(street.columns)

table words(week: Week) -> (Str, Str) {
  1    => ("Week one", "Only the buses.")
  2    => ("Week two", "Somebody has a cello.")
  3    => ("Week three", "So there are still sparrows.")
  4    => ("Week four", "It is all far too much.")
  5    => ("Week five", "One thing at a time.")
  6    => ("Week six", "Every sound has its own door.")
  else => ("Week seven", "He has been whistling the whole time.")
}

// The last line waits until the viewer has had time to wonder about the yellow dots.
const last_line_tick = 150

const fade_ticks = 18

// No line is due before it's true. Those of weeks 1 and 3 are true before their walks begin.
fn is_line_due(story: Story, now: Time) -> Bool {
  match now.week {
    1 | 3 => true
    2 => story.has_met(:cello, now)
    4 => story.strain(now) == 1.0
    5 => story.lessons.any(lesson => now.since(lesson.time()) >= 0)
    6 => Sound.all.all(sound => sound == :whistle or story.settled(sound, now) == 1.0)
    else => now.tick >= last_line_tick
  }
}

// A line fades in by how long it has been due. Once due, it stays so for the rest of its walk.
fn line_shown(story: Story, now: Time) -> F64 {
  var ticks_due = 0
  while ticks_due < fade_ticks
      and is_line_due(story, Time { ..now, tick: now.tick - ticks_due - 1 }) {
    ticks_due += 1
  }

  shapes.ease(F64(ticks_due) / F64(fade_ticks))
}

pub fn draw(edit canvas: Picture, story: Story, now: Time) {
  canvas.fill(shapes.box(0.0, top, width, F64(street.rows) - top), palette.paper)
  (title, line) = words(now.week)
  canvas.fill(lettering.write(title, point(2.0, top + 1.1), 1.0), 0xc4566a)
  canvas.fill(
    lettering.write(line, point(14.5, top + 1.1), 1.0),
    palette.ink,
    line_shown(story, now),
  )

  for i, sound in Sound.all {
    center = point(width - 3.0 - F64(Sound.all.size - 1 - i) * 2.5, top + 1.6)
    if not story.has_met(sound, now) {
      canvas.fill(shapes.disc(center, 0.14), palette.ink, 0.25)
      continue
    }

    canvas.fill(shapes.disc(center, 1.05), palette.road)
    size = if sound == :whistle { 0.22 } else { 0.62 }
    canvas.fill(motifs.shape(sound).placed(center, size), motifs.color(sound, 0))
  }
}

test "each week's words fit before the row of sounds" {
  (title, line) = words(each(1..=7))
  expect lettering.write(title, point(2.0, 0.0), 1.0).outlines
    .all(part => part.all(p => p.x < 13.5))
  expect lettering.write(line, point(14.5, 0.0), 1.0).outlines
    .all(part => part.all(p => p.x < 63.0))
}
