// The paper margin under the picture. It has a line for the week, and a row of the sounds that she
// has met so far.
import ./lettering
import ./motifs
import ./palette
import ./picture { Picture }
import ./shapes { point }
import ./sounds { Sound }
import ./story { Story }
import ./street
import ./walk { Time, Week }

const top = 50.8
const width = F64(street.columns)

const week_names = ["one", "two", "three", "four", "five", "six", "seven", "eight", "nine", "ten"]

pub table Line | words: Str {
  buses        | "Only the buses."
  cello        | "Somebody has a cello."
  sparrows     | "So there are still sparrows."
  too_much     | "It is all far too much."
  one_thing    | "One thing at a time."
  own_door     | "Every sound has its own door."
  whistle      | "He has been whistling the whole time."
  blank        | ""
}

// A walk between the first and the last takes the first of these that comes true during it.
const news = [Line.too_much, :own_door, :one_thing, :sparrows, :cello]

pub fn Line.of(story: Story, week: Week) -> Line {
  if week == 1 { return :buses }
  if week == story.aid.last_week() { return :whistle }

  // Each walk has its own lessons, so that line can be news more than once.
  end = Time { week, tick: walk.ticks - 1 }
  news.first_where(line => {
    line.is_due(story, end)
      and (line == :one_thing or not line.is_due(story, Time { ..end, week: week - 1 }))
  }) else :blank
}

// The last line waits until the viewer has had time to wonder about the yellow dots.
const last_line_tick = 150

const fade_ticks = 18

// No line is due before it's true.
fn Line.is_due(self, story: Story, now: Time) -> Bool {
  match self {
    // If she has heard a bus by the first frame, the film opens with its line in full.
    :buses => story.has_met(:buses, Time { ..now, tick: max(now.tick, 0) })
    :cello => story.has_met(:cello, now)
    :sparrows => story.has_met(:sparrows, now)
    :too_much => story.strain(now) == 1.0
    :one_thing =>
      story.lessons.any(lesson => lesson.week == now.week and lesson.arrival.tick <= now.tick)
    :own_door => Sound.all.all(sound => sound == :whistle or story.settled(sound, now) == 1.0)
    :whistle => now.tick >= last_line_tick
    :blank => false
  }
}

// A line fades in by how long it has been due. Once due, it stays so for the rest of its walk.
fn Line.shown(self, story: Story, now: Time) -> F64 {
  var ticks_due = 0
  while ticks_due < fade_ticks and @is_due(story, Time { ..now, tick: now.tick - ticks_due - 1 }) {
    ticks_due += 1
  }

  shapes.ease(F64(ticks_due) / F64(fade_ticks))
}

pub fn draw(edit canvas: Picture, story: Story, now: Time) {
  canvas.fill(shapes.box(0.0, top, width, F64(street.rows) - top), palette.paper)
  title = "Week {week_names[now.week - 1]}"
  line = Line.of(story, now.week)
  canvas.fill(lettering.write(title, point(2.0, top + 1.1), 1.0), 0xc4566a)
  canvas.fill(
    lettering.write(line.words, point(14.5, top + 1.1), 1.0),
    palette.ink,
    line.shown(story, now),
  )

  for i, sound in Sound.all {
    center = point(width - 3.0 - F64(Sound.all.size - 1 - i) * 2.5, top + 1.6)
    if not story.has_met(sound, now) {
      canvas.fill(shapes.disc(center, 0.14), palette.ink, 0.25)
      continue
    }

    canvas.fill(shapes.disc(center, 1.05), palette.road)
    size = if sound == :whistle { 0.22 } else { 0.62 }
    canvas.fill(motifs.shape(sound).placed(center, size), motifs.color(sound, 0))
  }
}

test "each week's words fit before the row of sounds" {
  (title, line) = ("Week {each(week_names)}", each(Line.all).words)
  expect lettering.write(title, point(2.0, 0.0), 1.0).outlines
    .all(part => part.all(p => p.x < 13.5))
  expect lettering.write(line, point(14.5, 0.0), 1.0).outlines
    .all(part => part.all(p => p.x < 63.0))
}
