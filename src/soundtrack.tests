import ./fitting { Fitting, harsh, late, patient, quick }
import ./spread
import ./story { hearing_only, unstrained }

fn power(samples: [F64]) -> F64 { samples.sum(sample => sample * sample) }

// The share of the power that's in the steps between samples, which is small for low sounds.
fn sharpness(samples: [F64]) -> F64 {
  power(List.filled_by(samples.size - 1, i => samples[i + 1] - samples[i])) / power(samples)
}

test "the first week is a low hum, the fourth is loud and sharp, and the sixth is quiet" {
  story = Story.tell()
  (first, fourth, sixth) = (record(story, 1), record(story, 4), record(story, 6))
  expect power(first) > 0.0 and sharpness(first) < 0.005
  expect sharpness(fourth) > 20.0 * sharpness(first)
  expect power(fourth) > 4.0 * power(first) and power(fourth) > 4.0 * power(sixth)
}

test "in the last week his whistle is most of what she hears" {
  story = Story.tell()
  var whistle = List.filled(walk.ticks * samples_per_tick, 0.0)
  for heard in story.heard {
    if heard.sound() == :whistle { play(edit whistle, story, heard) }
  }

  expect power(whistle) > 0.5 * power(record(story, 7))
}

// A WAV file as a player reads it.
data Saved { per_second: Int, samples: List<F64> }

fn saved(story: Story) -> Saved {
  wav = to_wav(story)
  per_second = wav.le32(24) else panic("the header is cut off")
  samples = List.filled_by((wav.size - 44) / 2, i => {
    F64(i16.wrap(wav.le16(44 + i * 2) else panic("a sample is cut off")))
  })

  Saved { per_second, samples }
}

// The frame that's showing when a sample is played.
fn Saved.frame_at(self, sample: Int) -> Int { sample * 12 / @per_second }

// Half the number of times in a second that the wave crosses zero.
fn Saved.hertz(self, from: Int, to: Int) -> Int {
  crossings = @samples[from..to].filter(sample => sample != 0.0).chunks_by(sample => sample > 0.0)
  crossings.size * @per_second / 2 / (to - from)
}

test "in the saved file a note begins in the frame that it blooms, at about its sound's pitch" {
  set_time_limit(120s)
  sound = each(Sound.all)
  story = Story.tell()

  // This one took a while to get to her, unless it's the whistle.
  note = story.heard
      .filter(heard => heard.sound() == sound and 10 <= heard.arrival.tick < 180)
      .max_by(heard => heard.arrival.way.length)
    else panic("she hears every sound")
  track = saved(hearing_only(story, heard => heard == note))
  first = track.samples.find_where(sample => sample != 0.0) else panic("it's silent")
  last = track.samples.find_last_where(sample => sample != 0.0) else panic("it's silent")
  expect track.frame_at(first) == (note.week - 1) * 240 + note.arrival.tick
  expect last - first < 4 * track.per_second

  (lowest, highest) = match sound.pitch {
    :low => (30, 200)
    :middle => (200, 2500)
    :high if sound == :sparrows => (800, 6100)  // Their top note averages 6,054.
    :high => (800, 6000)
    :highest => (4000, 12_000)
  }

  expect lowest <= track.hertz(first, last) <= highest
}

test "the saved file has the seven walks in order, each with all the notes that she hears on it" {
  set_time_limit(120s)
  story = Story.tell()
  track = saved(story)
  expect track.frame_at(track.samples.size) == 1680
  length = track.samples.size / 7
  var mix = List<F64>()
  for week in 1..=7 {
    var walk_mix = List.filled(length, 0.0)
    for heard in story.heard {
      if heard.week == week { play(edit walk_mix, story, heard) }
    }

    // Each walk fades in and out over seven frames.
    fade = F64(7 * track.per_second / 12)
    for i, sample in walk_mix {
      mix.push(sample * min(F64(min(i, length - 1 - i)) / fade, 1.0))
    }
  }

  // One gain serves all the weeks, so the fourth is as much louder in the file as it is to her.
  gain = 30_000.0 / (mix.map(sample => sample.abs()).max() else panic("the film isn't empty"))
  var worst = 0.0
  for i, sample in mix { worst = max(worst, (track.samples[i] - sample * gain).abs()) }
  expect worst < 1.001
}

test "a note is louder when it's all too much, and quieter once she has learned it" {
  story = Story.tell()
  note = story.heard.first_where(heard => heard.sound() == :bell and heard.arrival.tick > 140)
    else panic("she hears the bell")
  powers = [2, 4, 7].map(week => {
    var samples = List.filled(walk.ticks * samples_per_tick, 0.0)
    play(edit samples, story, Heard { ..note, week, setting: story.aid.setting(week) })
    power(samples)
  })

  expect powers[1] > 4.0 * powers[0] and powers[2] < powers[0] / 2.0
}

test "he whistles the tune that the thread rises and falls with" {
  story = Story.tell()
  for note in story.heard.filter(
    heard => heard.sound() == :whistle and 0 <= heard.arrival.tick < 120
  ) {
    start = note.arrival.tick * samples_per_tick
    var samples = List.filled(start + 4 * samples_per_tick, 0.0)
    play(edit samples, story, note)
    hertz = Saved { per_second: sample_rate, samples }.hertz(start, samples.size)
    semitones_up = 12.0 * (F64(hertz) / 880.0).log2()
    expect semitones_up.is_near(F64(sounds.whistled_at(note.arrival.note.tick)), 0.4)
  }
}

// The amplitude of one note, played alone.
fn loudness(story: Story, note: Heard) -> F64 {
  var samples = List.filled(walk.ticks * samples_per_tick, 0.0)
  play(edit samples, story, note)
  power(samples).sqrt()
}

test "the sparrows' note at frame 997 is no louder for her strain, since they have settled" {
  story = Story.tell()
  now = Time.of_frame(997)
  note = story.heard.first_where(heard => heard.sound() == :sparrows and heard.time() == now)
    else panic("she hears them then")
  calm = hearing_only(story, heard => heard.sound() == :sparrows)
  expect story.settled(:sparrows, now) == 1.0 and calm.settled(:sparrows, now) == 1.0
  expect story.strain(now) > 0.7 and calm.strain(now) == 0.0
  expect loudness(story, note) / loudness(calm, note) == 1.0
}

test "strain lifts each note only by the share of its sound that she hasn't yet learned" {
  set_time_limit(120s)
  sound = each(Sound.all)
  story = Story.tell(each(Fitting.usual(), quick()))
  calm = unstrained(story, sound)
  for note in calm.heard {
    now = Time { week: note.week, tick: max(note.arrival.tick, 0) }
    unlearned = if story.lesson(sound) is some(lesson) {
      1.0 - F64(now.since(lesson.time()).clamp(0, 30)) / 30.0
    } else {
      1.0
    }

    // Full strain makes an unfamiliar sound two and a half times as loud.
    lift = 1.0 + 1.5 * story.strain(now) * unlearned
    expect loudness(story, note).is_near(loudness(calm, note) * lift, 0.000001)
  }
}

test "the saved bell is louder at frame 356, in the square, than at 243, behind the terrace" {
  set_time_limit(120s)
  moments = [Time.of_frame(243), Time.of_frame(356)]
  story = hearing_only(Story.tell(), heard => heard.sound() == :bell and moments.has(heard.time()))
  expect story.heard.size == 2
  track = saved(story)

  // Each is measured for a second from four frames in, since the walk is fading in until frame 247.
  [faint, clear] = [247, 360].map(frame => {
    start = frame * track.per_second / 12
    power(track.samples[start..start + track.per_second])
  }) else panic("there are two")

  expect clear > 1.5 * faint
}

test "a note that she hears clearly is louder than one that she only just hears" {
  sound = each(Sound.all)
  story = Story.tell()
  note = story.heard.first_where(heard => heard.sound() == sound and heard.arrival.tick >= 0)
    else panic("she hears every sound")

  // The same note, from right beside her out to as far as she can hear it.
  ways = List
    .filled_by(20, i => spread.Way { length: i * 100, detour: 0, blocked: 0 })
    .filter(way => hearing.hears(note.setting, sound, way))
  levels = ways.map(way => loudness(story, Heard {
    ..note,
    arrival: sounds.Arrival { ..note.arrival, way },
  }))

  expect levels.reversed().is_sorted()
  expect levels[0] > 1.1 * levels[levels.size - 1]
}

test "the saved file is as long as the fitting makes the film" {
  story = hearing_only(Story.tell(patient()), heard => heard.sound() == :whistle)
  track = saved(story)
  first = track.samples.find_where(sample => sample != 0.0) else panic("it's silent")
  expect track.frame_at(first) == 2160 and track.frame_at(track.samples.size) == 2400
}

test "the buses settle at frame 705, and open the fourth walk just as they do the next two" {
  told = Story.tell(late())
  expect told.settled(:buses, Time.of_frame(704)) < 1.0
  expect told.settled(:buses, Time.of_frame(705)) == 1.0
  story = unstrained(told, :buses)
  [fourth, fifth, sixth] = [4, 5, 6].map(week => power(record(story, week)[..6 * samples_per_tick]))
    else panic("there are three")
  expect fourth == fifth and fifth == sixth and sixth > 0.0
}

// How much her strain and her lessons change a note's amplitude. `fresh` has neither.
fn gain(story: Story, fresh: Story, note: Heard) -> F64 {
  loudness(story, note) / loudness(fresh, note)
}

test "a note from before a walk is as loud as if it had reached her at the first frame" {
  set_time_limit(120s)
  story = Story.tell(each(Fitting.usual(), late(), quick(), harsh()))
  fresh = hearing_only(story, _ => false)
  for note in story.heard {
    // These are the notes that are still ringing when their walk begins.
    if not (-timbre(note.sound()).ticks < note.arrival.tick < 0) { continue }
    on_time = Heard { ..note, arrival: sounds.Arrival { ..note.arrival, tick: 0 } }
    expect gain(story, fresh, note).is_near(gain(story, fresh, on_time), 0.000001)
  }
}
