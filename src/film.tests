test "the street covers the whole frame" {
  image = frame(Story.tell(), Time { week: each(1, 7), tick: 0 }, 96)
  expect (image.width, image.height) == (96, 54)
  expect image.pixels.chunks(3).all(pixel => pixel[2] > 50)
}

test "the couple can be seen all along the walk" {
  story = Story.tell()
  for tick in 0..walk.ticks by 20 {
    image = frame(story, Time { week: 1, tick }, 384)
    coat = (walk.her_place(F64(tick)) + point(0.2, -1.6)) * 4.0
    at = (coat.y.to_int_clamped() * 384 + coat.x.to_int_clamped()) * 3
    expect image.pixels[at..at + 3] == [0xf2, 0xe3, 0xdc]
  }
}

// Any color that a viewer might call yellow, and not only the whistle's own.
fn is_yellow(pixel: [u8]) -> Bool {
  (red, green, blue) = (Int(pixel[0]), Int(pixel[1]), Int(pixel[2]))
  min(red, green) - blue > 90 and (red - green).abs() < 50
}

test "nothing is yellow before the last week" {
  story = Story.tell()
  for number in 0..6 * walk.ticks by 13 {
    marks = compose(story, Time.of_frame(number)).marks
    expect not marks.any(mark => is_yellow(picture.channels(mark.color)))
  }
}

test "in the last week the only yellow is a thread of tiny dots beside her" {
  story = Story.tell()
  for tick in 0..walk.ticks by 13 {
    dots = scene(story, Time { week: 7, tick }).marks
      .filter(mark => is_yellow(picture.channels(mark.color)))
    expect dots.size >= 25
    her_ear = walk.her_place(F64(tick)) - point(0.0, 4.0)
    for dot in dots {
      outline = dot.shape.outlines[0]
      expect outline.all(p => (p - her_ear).length() < 4.0 and (p - outline[0]).length() < 0.3)
    }
  }
}

test "the thread can be seen in the last frame" {
  image = frame(Story.tell(), Time.of_frame(1679), 480)
  expect image.pixels.chunks(3).filter(pixel => is_yellow(pixel)).size > 200
}
