// The line of words beside the week's name: which one a walk has, and when it shows.
//
// No line shows before it's true. From then on it fades in during the film, and is in full ink on a
// sheet. The last walk's is true all along, so the film holds it back to keep the surprise, as the
// plain sheet does by leaving it off that walk's first picture.
import ./shapes
import ./sounds { Sound }
import ./story { Story }
import ./walk { Tick, Time, Week }

pub table Line | words: Str {
  buses        | "Only the buses."
  cello        | "Somebody has a cello."
  sparrows     | "So there are still sparrows."
  too_much     | "It is all far too much."
  one_thing    | "One thing at a time."
  own_door     | "Every sound has its own door."
  whistle      | "He has been whistling the whole time."
}

// A walk between the first and the last takes the first of these that comes true during it.
const news = [Line.too_much, :own_door, :one_thing, :sparrows, :cello]

// A walk's line, which is true by the end of that walk. A walk with no news has none.
pub fn Line.of(story: Story, week: Week) -> Line? {
  if week == 1 { return Line.buses }
  if week == story.aid.last_week() { return Line.whistle }

  // Each walk has its own lessons, so that line can be news more than once.
  end = Time.end_of(week)
  news.first_where(line => {
    line.is_true(story, end)
      and (line == :one_thing or not line.is_true(story, Time.end_of(week - 1)))
  })
}

// Once a walk's line is true, it stays so for the rest of that walk.
fn Line.is_true(self, story: Story, now: Time) -> Bool {
  match self {
    // If she has heard a bus by the first frame, the film opens with its line in full.
    :buses => story.has_met(:buses, Time { ..now, tick: max(now.tick, 0) })
    :cello => story.has_met(:cello, now)
    :sparrows => story.has_met(:sparrows, now)
    :too_much => story.strain(now) == 1.0
    :one_thing =>
      story.lessons.any(lesson => lesson.week == now.week and lesson.arrival.tick <= now.tick)
    :own_door => Sound.all.all(sound => sound == :whistle or story.settled(sound, now) == 1.0)
    :whistle => true
  }
}

// The first tick of the line's own walk, from `earliest` on, at which it's true.
pub fn Line.first_true_tick(self, story: Story, week: Week, earliest: Tick) -> Tick {
  for tick in earliest..walk.ticks {
    if @is_true(story, Time { week, tick }) { return tick }
  }

  panic("a walk's line is true by the end of that walk")
}

// A line as it's drawn at one moment.
pub data Inked { line: Line, opacity: F64 }

pub fn in_film(story: Story, now: Time) -> Inked? {
  line = try Line.of(story, now.week)
  Inked { line, opacity: line.opacity_in_film(story, now) }
}

pub fn on_sheet(story: Story, now: Time) -> Inked? {
  line = try Line.of(story, now.week)
  Inked { line, opacity: line.opacity_on_sheet(story, now) }
}

// In the film, the last line waits until the viewer has had time to wonder about the yellow dots.
const last_line_tick = 150

const fade_in_ticks = 18

// A line fades in by how long it has been true, or the last one by how long ago its wait ended.
fn Line.opacity_in_film(self, story: Story, now: Time) -> F64 {
  elapsed = if self == :whistle { now.tick - last_line_tick } else { @ticks_true(story, now) }
  shapes.ease(F64(elapsed) / F64(fade_in_ticks))
}

// How long the line has been true, up to the length of its fade.
fn Line.ticks_true(self, story: Story, now: Time) -> Int {
  var count = 0
  while count < fade_in_ticks and @is_true(story, Time { ..now, tick: now.tick - count - 1 }) {
    count += 1
  }

  count
}

// On a sheet, a half-faded line would look like a misprint. It still has to be true.
fn Line.opacity_on_sheet(self, story: Story, now: Time) -> F64 {
  claim result == 0.0 or result == 1.0
  claim if self == :whistle { result == 1.0 }

  // It never tells of a street sound that she hasn't met, and never holds back one that she has.
  claim if self == :buses and now.tick >= 0 { (result == 1.0) == story.has_met(:buses, now) }
  claim if self == :cello { (result == 1.0) == story.has_met(:cello, now) }
  claim if self == :sparrows { (result == 1.0) == story.has_met(:sparrows, now) }

  if @is_true(story, now) { 1.0 } else { 0.0 }
}
