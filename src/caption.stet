// The paper margin under the picture. It has a line for the week, how the aid is set, and a row of
// the sounds that she has met so far.
import ./fitting { Fitting, Level }
import ./lettering
import ./lines { Inked }
import ./motifs
import ./palette
import ./picture { Picture }
import ./shapes { point }
import ./sounds { Pitch, Sound }
import ./story { Story }
import ./street
import ./walk { Time }

const top = 50.8
const width = F64(street.columns)
const label_color = palette.dusty_red

const week_names = ["one", "two", "three", "four", "five", "six", "seven", "eight", "nine", "ten"]

// The bars grow to a new setting over this many ticks.
const growing_ticks = 18.0

// The scale is the same in every fitting, or a later week's setting would move an earlier one's
// bars.
fn bar_height(level: Level) -> F64 { 0.3 + F64(120 - level) * 0.022 }

fn draw_aid(edit canvas: Picture, aid: Fitting, now: Time) {
  canvas.fill(lettering.write("Aid", point(54.8, top + 1.1), 1.0), label_color)
  (before, after) = (aid.setting(max(now.week - 1, 1)), aid.setting(now.week))
  grown = shapes.ease(F64(now.tick) / growing_ticks)
  for i, pitch in Pitch.all {
    (from, to) = (bar_height(before.level(pitch)), bar_height(after.level(pitch)))
    height = from + (to - from) * grown
    canvas.fill(shapes.box(58.4 + F64(i) * 1.1, top + 2.9 - height, 0.8, height), palette.ink)
  }
}

pub fn draw(edit canvas: Picture, story: Story, now: Time, line: Inked?) {
  canvas.fill(shapes.box(0.0, top, width, F64(street.rows) - top), palette.paper)
  title = "Week {week_names[now.week - 1]}"
  canvas.fill(lettering.write(title, point(2.0, top + 1.1), 1.0), label_color)
  if line is some(inked) {
    words = lettering.write(inked.line.words, point(14.5, top + 1.1), 1.0)
    canvas.fill(words, palette.ink, inked.opacity)
  }

  draw_aid(edit canvas, story.aid, now)
  for i, sound in Sound.all {
    center = point(width - 3.0 - F64(Sound.all.size - 1 - i) * 2.5, top + 1.6)
    if not story.has_met(sound, now) {
      canvas.fill(shapes.disc(center, 0.14), palette.ink, 0.25)
      continue
    }

    canvas.fill(shapes.disc(center, 1.05), palette.road)
    size = if sound == :whistle { 0.22 } else { 0.62 }
    canvas.fill(motifs.shape(sound).placed(center, size), motifs.color(sound, 0))
  }
}
