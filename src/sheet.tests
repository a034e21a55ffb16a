import ./film { frame }
import ./fitting { Fitting, harsh, patient }
import ./lines { line_comes_true }
import ./picture
import ./story { hearing_only }

// The film's frame, but with its walk's line in full ink, whether or not that's true yet.
pub fn with_line_in_full(story: Story, now: Time, width: Width) -> Image {
  inked = Line.of(story, now.week).map(line => Inked { line, opacity: 1.0 })
  Panel { now, line: inked }.paint(story, width)
}

test "the sheet has a frame from each week in order, and then the last frame" {
  story = Story.tell()
  moments = [40, 400, 600, 870, 1098, 1370, 1545, 1679].map(number => Time.of_frame(number))
  expect moments.map(now => now.week) == [1, 2, 3, 4, 5, 6, 7, 7]
  expect paint(story, 48)
    == raster.tile(moments.map(now => frame(story, now, 48)), 2, 1, palette.paper)
}

test "without a chosen moment, the sheet has a line in full that's still faint in the film" {
  story = hearing_only(Story.tell(), note => note.sound() != :cello or note.arrival.tick >= 150)
  moments = panels(story).map(panel => panel.now)
  expect frame(story, moments[1], 96) != with_line_in_full(story, moments[1], 96)
  expect paint(story, 96) == raster.tile(
    moments.map(now => if now.week < 7 {
      with_line_in_full(story, now, 96)
    } else {
      frame(story, now, 96)
    }),
    2,
    2,
    palette.paper,
  )
}

// Each walk before the last keeps its best moment unless its line comes true later, and has that
// line in full. The last walk's two pictures are the film's.
pub fn expect_telling_sheet(story: Story) {
  last = story.aid.last_week()
  pictures = List.filled_by(last - 1, i => {
    week = i + 1
    best = Line.of(story, week).map(line => best_tick(line)) else 120
    tick = max(best, line_comes_true(story, week) else best)
    with_line_in_full(story, Time { week, tick }, 96)
  }) + [105, 239].map(tick => frame(story, Time { week: last, tick }, 96))

  is_same = paint(story, 96) == raster.tile(pictures, 2, 2, palette.paper)
  expect is_same
}

test "however late she hears things, the plain sheet has each walk's line in full" {
  set_time_limit(120s)
  from = each(0, 30, 150, 200)
  expect_telling_sheet(hearing_only(Story.tell(patient()), note => note.arrival.tick >= from))
}

test "a sheet of ten walks has eleven pictures, and paper in the twelfth place" {
  story = Story.tell(patient())
  moments = panels(story).map(panel => panel.now)
  expect moments.map(now => now.week) == [1, 2, 3, 4, 5, 6, 7, 8, 9, 10, 10]
  expect moments[10] == Time.of_frame(2399)
  paper = Image {
    width: 48,
    height: 27,
    pixels: List.filled_by(48 * 27 * 3, at => picture.channels(palette.paper)[at % 3]),
  }

  expect paint(story, 48)
    == raster.tile(moments.map(now => frame(story, now, 48)) + [paper], 2, 1, palette.paper)
}

// The top rows of the sheet's picture in a place, counting from 0.
fn cut_out(page: Image, place: Int, width: Width, rows: Int) -> List<u8> {
  gap = width / 48
  (left, top) = (gap + place % 2 * (width + gap), gap + place / 2 * (width * 9 / 16 + gap))
  var pixels = List<u8>()
  for y in top..top + rows {
    start = (y * page.width + left) * 3
    pixels.extend(page.pixels[start..start + width * 3])
  }

  pixels
}

// These moments have the dips in the light, the tremble, the close-up and lines that are fading in.
test "above its margin, each picture on a sheet of one moment is the film's own frame" {
  set_time_limit(120s)
  story = Story.tell(each(Fitting.usual(), patient(), harsh()))
  (at, width) = each((0, 96), (3, 16), (60, 101), (95, 96), (160, 192), (236, 47))
  last = story.aid.last_week()
  page = paint(story, width, at)

  // The margin begins 50.8 cells down, and a frame is 96 cells wide.
  rows = width * 508 / 960
  for place, number in List.filled_by(last, i => i * 240 + at) + [last * 240 - 1] {
    own = frame(story, Time.of_frame(number), width)
    is_same = cut_out(page, place, width, rows) == own.pixels[..rows * width * 3]
    expect is_same
  }
}
