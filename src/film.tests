test "the street covers the whole frame" {
  image = frame(Story.tell(), Time { week: each(1, 7), tick: 0 }, 96)
  expect (image.width, image.height) == (96, 54)
  expect image.pixels.chunks(3).all(pixel => pixel[2] > 50)
}

test "the couple can be seen all along the walk" {
  story = Story.tell()
  for tick in 0..walk.ticks by 20 {
    image = frame(story, Time { week: 1, tick }, 384)
    coat = (walk.her_place(F64(tick)) + point(0.2, -1.6)) * 4.0
    at = (coat.y.to_int_clamped() * 384 + coat.x.to_int_clamped()) * 3
    expect image.pixels[at..at + 3] == [0xf2, 0xe3, 0xdc]
  }
}
