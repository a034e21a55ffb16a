test "the street covers the whole frame" {
  image = frame(Time { week: each(1, 7), tick: 0 }, 96)
  expect (image.width, image.height) == (96, 54)
  expect image.pixels.chunks(3).all(pixel => pixel[2] > 50)
}
