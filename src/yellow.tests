// Nothing in the film is yellow but the whistle.
import ./film { frame, frame_marks, scene_marks, walks_of }
import ./fitting { Fitting, harsh, patient }
import ./picture { Mark }
import ./shapes { point }
import ./story { Story }
import ./walk { Time }

// Any color that a viewer might call yellow, and not only the whistle's own.
fn is_yellow(pixel: [u8]) -> Bool {
  (red, green, blue) = (Int(pixel[0]), Int(pixel[1]), Int(pixel[2]))
  min(red, green) - blue > 90 and (red - green).abs() < 50
}

// Painting only mixes colors, and a mix is no greener beside its blue than its greenest part. So
// colors that pass this can't make a yellow where their edges meet, at any width.
fn can_mix_to_yellow(mark: Mark) -> Bool {
  [_, green, blue] = picture.channels(mark.color)
  Int(green) - Int(blue) > 80
}

// A pale yellow has too much blue for that, but its red and green still lie together, above it.
fn is_yellowish(mark: Mark) -> Bool {
  [red, green, blue] = picture.channels(mark.color)
  can_mix_to_yellow(mark) or (Int(red) - Int(green)).abs() < Int(min(red, green)) - Int(blue)
}

test "no frame before the last week has a color that's yellow, or can mix to it" {
  set_time_limit(120s)
  (aid, week) = each(
    walks_of(Fitting.usual(), [1, 2, 3, 4, 5, 6])
      + walks_of(patient(), [7, 8, 9])
      + walks_of(harsh(), [3])
  )
  story = Story.tell(aid)
  for tick in 0..walk.ticks {
    expect not frame_marks(story, Time { week, tick }).any(mark => is_yellowish(mark))
  }
}

// The edge of an orange shape once made a mustard pixel on a mint one, in frame 827.
test "no pixel is yellow in the crowded fourth week" {
  set_time_limit(120s)
  story = Story.tell()
  for tick in 0..walk.ticks {
    image = frame(story, Time { week: 4, tick }, 96)
    expect not image.pixels.chunks(3).any(pixel => is_yellow(pixel))
  }
}

test "in the last week the only yellow is a thread of tiny dots beside her" {
  set_time_limit(120s)
  story = Story.tell(each(Fitting.usual(), patient()))
  week = story.aid.last_week()
  for tick in 0..walk.ticks {
    dots = scene_marks(story, Time { week, tick }).filter(mark => is_yellowish(mark))
    expect dots.size >= 25 and dots.all(dot => is_yellow(picture.channels(dot.color)))

    // The finished frame adds just the whistle's dot in the caption.
    finished = frame_marks(story, Time { week, tick })
    expect finished.count(mark => is_yellowish(mark)) == dots.size + 1

    her_ear = walk.her_place(F64(tick)) - point(0.0, 4.0)
    for dot in dots {
      outline = dot.shape.outlines[0]
      expect outline.all(p => (p - her_ear).length() < 4.0 and (p - outline[0]).length() < 0.3)
    }
  }
}

test "the thread can be seen in the last frame" {
  image = frame(Story.tell(), Time.of_frame(1679), 480)
  expect image.pixels.chunks(3).filter(pixel => is_yellow(pixel)).size > 200
}
