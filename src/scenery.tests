import ./raster

fn spring_in(week: Week) -> Picture {
  var canvas = Picture {}
  draw_sky(edit canvas, Time { week, tick: 0 })

  // The clouds are somewhere else on every walk.
  canvas.marks.retain(mark => mark.opacity == 1.0)
  for tree in trees { tree.draw(edit canvas, week) }
  canvas
}

test "spring comes on until the seventh week, and then stays as it is" {
  week: Week = each(2..=10)
  is_same = spring_in(week) == spring_in(week - 1)
  expect is_same == (week > 7)
}

// The top left corner of the sky, at the usual width.
fn corner_of(frame: walk.Frame) -> List<u8> {
  var canvas = Picture {}
  draw_sky(edit canvas, Time.of_frame(frame))
  raster.paint(canvas, 40, 40, 10.0).pixels
}

test "no piece of cloud appears from nowhere in frame 1027" {
  (before, after) = (corner_of(1026), corner_of(1027))
  var changed = 0
  for i, byte in before {
    if byte != after[i] { changed += 1 }
  }

  // Drifting changes only the pixels at a cloud's two round ends.
  expect changed <= 3 * 40
}

// The left and right ends of what can be seen of each cloud, however the camera trembles.
fn clouds_in_view(now: Time) -> List<(F64, F64)> {
  var canvas = Picture {}
  draw_sky(edit canvas, now)
  canvas.marks.filter(mark => mark.opacity < 1.0).map(cloud => {
    xs = cloud.shape.outlines.flat_map(outline => outline.map(p => p.x.clamp(-0.2, 96.2)))
    (xs.min() else panic("it has corners"), xs.max() else panic("it has corners"))
  })
}

test "in every week a cloud only drifts, and comes and goes at the edges" {
  week: Week = each(1..=10)
  for tick in 1..walk.ticks {
    before = clouds_in_view(Time { week, tick: tick - 1 })
    after = clouds_in_view(Time { week, tick })
    expect before.size == 4 and after.size == 4
    for i, (left, right) in after {
      (was_left, was_right) = before[i]
      is_out_of_view = left == right and was_left == was_right
      expect is_out_of_view or (0.0 <= left - was_left < 0.02 and 0.0 <= right - was_right < 0.02)
    }
  }
}
