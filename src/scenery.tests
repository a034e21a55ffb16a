import ./raster

// The top left corner of the sky, at the usual width.
fn corner_of(frame: walk.Frame) -> List<u8> {
  var canvas = Picture {}
  draw_sky(edit canvas, Time.of_frame(frame))
  raster.paint(canvas, 40, 40, 10.0).pixels
}

test "no piece of cloud appears from nowhere in frame 1027" {
  (before, after) = (corner_of(1026), corner_of(1027))
  var changed = 0
  for i, byte in before {
    if byte != after[i] { changed += 1 }
  }

  // Drifting changes only the pixels at a cloud's two round ends.
  expect changed <= 3 * 40
}
