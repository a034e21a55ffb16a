fn power(samples: [F64]) -> F64 { samples.sum(sample => sample * sample) }

// The share of the power that's in the steps between samples, which is small for low sounds.
fn sharpness(samples: [F64]) -> F64 {
  power(List.filled_by(samples.size - 1, i => samples[i + 1] - samples[i])) / power(samples)
}

test "the first week is a low hum, the fourth is loud and sharp, and the sixth is quiet" {
  story = Story.tell()
  (first, fourth, sixth) = (record(story, 1), record(story, 4), record(story, 6))
  expect power(first) > 0.0 and sharpness(first) < 0.005
  expect sharpness(fourth) > 20.0 * sharpness(first)
  expect power(fourth) > 4.0 * power(first) and power(fourth) > 4.0 * power(sixth)
}

test "in the last week his whistle is most of what she hears" {
  story = Story.tell()
  var whistle = List.filled(walk.ticks * samples_per_tick, 0.0)
  for heard in story.heard {
    if heard.sound() == :whistle { play(edit whistle, story, heard) }
  }

  expect power(whistle) > 0.5 * power(record(story, 7))
}
