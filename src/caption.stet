// The paper margin under the picture. It has a line for the week, and a row of the sounds that she
// has met so far.
import ./lettering
import ./motifs
import ./palette
import ./picture { Picture }
import ./shapes { point }
import ./sounds { Sound }
import ./story { Story }
import ./street
import ./walk { Time, Week }

const top = 50.8
const width = F64(street.columns)

table words(week: Week) -> (Str, Str) {
  1    => ("Week one", "Only the buses.")
  2    => ("Week two", "Somebody has a cello.")
  3    => ("Week three", "So there are still sparrows.")
  4    => ("Week four", "It is all far too much.")
  5    => ("Week five", "One thing at a time.")
  6    => ("Week six", "Every sound has its own door.")
  else => ("Week seven", "He has been whistling the whole time.")
}

// The last line waits until the viewer has had time to wonder about the yellow dots.
const last_line_tick = 150.0

pub fn draw(edit canvas: Picture, story: Story, now: Time) {
  canvas.fill(shapes.box(0.0, top, width, F64(street.rows) - top), palette.paper)
  (title, line) = words(now.week)
  canvas.fill(lettering.write(title, point(2.0, top + 1.1), 1.0), 0xc4566a)
  shown = if now.week == walk.weeks {
    shapes.ease((F64(now.tick) - last_line_tick) / 18.0)
  } else {
    1.0
  }

  canvas.fill(lettering.write(line, point(14.5, top + 1.1), 1.0), palette.ink, shown)

  for i, sound in Sound.all {
    center = point(width - 3.0 - F64(Sound.all.size - 1 - i) * 2.5, top + 1.6)
    if not story.has_met(sound, now) {
      canvas.fill(shapes.disc(center, 0.14), palette.ink, 0.25)
      continue
    }

    canvas.fill(shapes.disc(center, 1.05), palette.road)
    size = if sound == :whistle { 0.22 } else { 0.62 }
    canvas.fill(motifs.shape(sound).placed(center, size), motifs.color(sound, 0))
  }
}

test "each week's words fit before the row of sounds" {
  (title, line) = words(each(1..=7))
  expect lettering.write(title, point(2.0, 0.0), 1.0).outlines
    .all(part => part.all(p => p.x < 13.5))
  expect lettering.write(line, point(14.5, 0.0), 1.0).outlines
    .all(part => part.all(p => p.x < 63.0))
}
