// The paper margin under the picture. It has a line for the week, how the aid is set, and a row of
// the sounds that she has met so far.
import ./fitting { Fitting, Level }
import ./lettering
import ./motifs
import ./palette
import ./picture { Picture }
import ./shapes { point }
import ./sounds { Pitch, Sound }
import ./story { Story }
import ./street
import ./walk { Tick, Time, Week }

const top = 50.8
const width = F64(street.columns)
const label_color: picture.Color = 0xc4566a

const week_names = ["one", "two", "three", "four", "five", "six", "seven", "eight", "nine", "ten"]

pub table Line | words: Str {
  buses        | "Only the buses."
  cello        | "Somebody has a cello."
  sparrows     | "So there are still sparrows."
  too_much     | "It is all far too much."
  one_thing    | "One thing at a time."
  own_door     | "Every sound has its own door."
  whistle      | "He has been whistling the whole time."
  blank        | ""
}

// A walk between the first and the last takes the first of these that comes true during it.
const news = [Line.too_much, :own_door, :one_thing, :sparrows, :cello]

pub fn Line.of(story: Story, week: Week) -> Line {
  if week == 1 { return :buses }
  if week == story.aid.last_week() { return :whistle }

  // Each walk has its own lessons, so that line can be news more than once.
  end = Time { week, tick: walk.ticks - 1 }
  news.first_where(line => {
    line.is_true(story, end)
      and (line == :one_thing or not line.is_true(story, Time { ..end, week: week - 1 }))
  }) else :blank
}

fn Line.is_true(self, story: Story, now: Time) -> Bool {
  match self {
    // If she has heard a bus by the first frame, the film opens with its line in full.
    :buses => story.has_met(:buses, Time { ..now, tick: max(now.tick, 0) })
    :cello => story.has_met(:cello, now)
    :sparrows => story.has_met(:sparrows, now)
    :too_much => story.strain(now) == 1.0
    :one_thing =>
      story.lessons.any(lesson => lesson.week == now.week and lesson.arrival.tick <= now.tick)
    :own_door => Sound.all.all(sound => sound == :whistle or story.settled(sound, now) == 1.0)
    :whistle => true
    :blank => false
  }
}

// The first tick of a walk, from `earliest` on, at which the line is true.
pub fn Line.first_true_tick(self, story: Story, week: Week, earliest: Tick) -> Tick? {
  for tick in earliest..walk.ticks {
    if @is_true(story, Time { week, tick }) { return tick }
  }

  none
}

// In the film, the last line waits until the viewer has had time to wonder about the yellow dots.
const last_line_tick = 150

const fade_ticks = 18

// No line is due before it's true.
fn Line.is_due(self, story: Story, now: Time) -> Bool {
  @is_true(story, now) and (self != :whistle or now.tick >= last_line_tick)
}

// A line fades in by how long it has been due. Once due, it stays so for the rest of its walk.
fn Line.shown(self, story: Story, now: Time) -> F64 {
  var ticks_due = 0
  while ticks_due < fade_ticks and @is_due(story, Time { ..now, tick: now.tick - ticks_due - 1 }) {
    ticks_due += 1
  }

  shapes.ease(F64(ticks_due) / F64(fade_ticks))
}

// On a page, a half-faded line would look like a misprint. It still has to be true.
fn Line.printed(self, story: Story, now: Time) -> F64 {
  claim result == 0.0 or result == 1.0
  claim if self == :whistle { result == 1.0 }

  // It never tells of a street sound that she hasn't met, and never holds back one that she has.
  claim if self == :buses and now.tick >= 0 { (result == 1.0) == story.has_met(:buses, now) }
  claim if self == :cello { (result == 1.0) == story.has_met(:cello, now) }
  claim if self == :sparrows { (result == 1.0) == story.has_met(:sparrows, now) }

  if @is_true(story, now) { 1.0 } else { 0.0 }
}

// Whether a frame is to be watched in the film, or read on a page.
pub type Medium = film | page

// The bars grow to a new setting over this many ticks.
const growing_ticks = 18.0

// The scale is the same in every fitting, or a later week's setting would move an earlier one's
// bars.
fn bar_height(level: Level) -> F64 { 0.3 + F64(120 - level) * 0.022 }

fn draw_aid(edit canvas: Picture, aid: Fitting, now: Time) {
  canvas.fill(lettering.write("Aid", point(54.8, top + 1.1), 1.0), label_color)
  (before, after) = (aid.setting(max(now.week - 1, 1)), aid.setting(now.week))
  grown = shapes.ease(F64(now.tick) / growing_ticks)
  for i, pitch in Pitch.all {
    (from, to) = (bar_height(before.level(pitch)), bar_height(after.level(pitch)))
    height = from + (to - from) * grown
    canvas.fill(shapes.box(58.4 + F64(i) * 1.1, top + 2.9 - height, 0.8, height), palette.ink)
  }
}

pub fn draw(edit canvas: Picture, story: Story, now: Time, medium: Medium = :film) {
  canvas.fill(shapes.box(0.0, top, width, F64(street.rows) - top), palette.paper)
  title = "Week {week_names[now.week - 1]}"
  line = Line.of(story, now.week)
  canvas.fill(lettering.write(title, point(2.0, top + 1.1), 1.0), label_color)
  canvas.fill(
    lettering.write(line.words, point(14.5, top + 1.1), 1.0),
    palette.ink,
    if medium == :page { line.printed(story, now) } else { line.shown(story, now) },
  )

  draw_aid(edit canvas, story.aid, now)
  for i, sound in Sound.all {
    center = point(width - 3.0 - F64(Sound.all.size - 1 - i) * 2.5, top + 1.6)
    if not story.has_met(sound, now) {
      canvas.fill(shapes.disc(center, 0.14), palette.ink, 0.25)
      continue
    }

    canvas.fill(shapes.disc(center, 1.05), palette.road)
    size = if sound == :whistle { 0.22 } else { 0.62 }
    canvas.fill(motifs.shape(sound).placed(center, size), motifs.color(sound, 0))
  }
}

test "each week's words fit before the aid" {
  (title, line) = ("Week {each(week_names)}", each(Line.all).words)
  expect lettering.write(title, point(2.0, 0.0), 1.0).outlines
    .all(part => part.all(p => p.x < 13.5))
  expect lettering.write(line, point(14.5, 0.0), 1.0).outlines
    .all(part => part.all(p => p.x < 53.0))
}
