// The walks as she hears them, in time with the frames. Each note that blooms is also played.
import math { pi, tau }
import parallel
import random
import ./hearing { Heard }
import ./sounds { Sound }
import ./story { Story, wildness_of }
import ./walk { Time, Week }

const samples_per_tick = 2000
const sample_rate = samples_per_tick * walk.ticks_per_second

// A note's pitch is multiplied by `glide` over its length. `overtones` is the strength of each
// harmonic beside the one below it, and `hiss` is the share that's noise. A note either swells and
// fades, or is struck and dies away.
data Timbre {
  hertz: F64,
  ticks: Int,
  volume: F64,
  glide: F64 = 1.0,
  overtones: F64 = 0.0,
  hiss: F64 = 0.0,
  swells: Bool = false,
}

table timbre(sound: Sound) -> Timbre {
  :buses        => Timbre { hertz: 55.0, ticks: 44, volume: 0.1, overtones: 0.6, swells: true }
  :bell         => Timbre { hertz: 440.0, ticks: 34, volume: 0.09, overtones: 0.35 }
  :cello        => Timbre { hertz: 220.0, ticks: 12, volume: 0.05, overtones: 0.6, swells: true }
  :dog          => Timbre { hertz: 400.0, ticks: 2, volume: 0.07, glide: 0.6, overtones: 0.7, hiss: 0.1 }
  :hammer       => Timbre { hertz: 1760.0, ticks: 1, volume: 0.08, overtones: 0.4, hiss: 0.3 }
  :sparrows     => Timbre { hertz: 3000.0, ticks: 1, volume: 0.04, glide: 1.4, swells: true }
  :chain        => Timbre { hertz: 2640.0, ticks: 1, volume: 0.04, hiss: 0.5 }
  :cups         => Timbre { hertz: 4400.0, ticks: 4, volume: 0.06 }
  :scissors     => Timbre { hertz: 6000.0, ticks: 1, volume: 0.05, glide: 1.2, hiss: 0.7, swells: true }
  :watering_can => Timbre { hertz: 4700.0, ticks: 1, volume: 0.05, glide: 1.5 }
  :paper_bag    => Timbre { hertz: 7000.0, ticks: 2, volume: 0.07, hiss: 1.0 }
  :whistle      => Timbre { hertz: 880.0, ticks: 4, volume: 0.14, hiss: 0.03, swells: true }
}

// The street keeps to the key of his tune.
const pentatonic = [0, 7, 4, 9, 2]

fn semitones(note: sounds.Note) -> Int {
  match note.sound {
    :whistle => sounds.whistled_at(note.tick)
    :buses => note.voice * 7
    :cello | :sparrows | :cups | :watering_can => pentatonic[note.tick.floor_mod(pentatonic.size)]
    else => 0
  }
}

fn play(edit samples: List<F64>, story: Story, heard: Heard) {
  sound = heard.sound()
  tone = timbre(sound)

  // A note from before the walk finds her as she is at its first frame, and not in the walk before.
  now = Time { week: heard.week, tick: max(heard.arrival.tick, 0) }
  tameness = story.settled(sound, now)
  wildness = wildness_of(story.strain(now), tameness)
  volume = tone.volume * heard.clarity() * (1.0 + wildness * 1.5) * (1.0 - tameness * 0.65)
  hertz = tone.hertz * (F64(semitones(heard.arrival.note)) / 12.0).exp2()
  start = heard.arrival.tick * samples_per_tick
  length = tone.ticks * samples_per_tick
  var dice = random.new(start)

  // The phase counts from the start of the walk, so that overlapping notes join into one tone.
  var phase = (hertz * F64(start) / F64(sample_rate)).floor_mod(1.0)
  for i in 0..length {
    along = F64(i) / F64(length)
    phase = (phase + hertz * (1.0 + (tone.glide - 1.0) * along) / F64(sample_rate)).floor_mod(1.0)
    if not (0 <= start + i < samples.size) { continue }
    var wave = 0.0, strength = 1.0
    for harmonic in 1..=if tone.overtones > 0.0 { 5 } else { 1 } {
      wave += (phase * tau * F64(harmonic)).sin() * strength
      strength *= tone.overtones
    }

    envelope = if tone.swells {
      (along * pi).sin().powi(2)
    } else {
      min(F64(i) / 40.0, 1.0) * (1.0 - along).powi(4)
    }

    samples[start + i] += (wave * (1.0 - tone.hiss) + (dice.float() * 2.0 - 1.0) * tone.hiss)
      * envelope * volume
  }
}

// One walk's samples. They fade in and out, as the light does between walks.
fn record(story: Story, week: Week) -> List<F64> {
  var samples = List.filled(walk.ticks * samples_per_tick, 0.0)
  for heard in story.heard_so_far(Time.end_of(week)) { play(edit samples, story, heard) }

  for i in 0..samples.size {
    ticks_from_edge = F64(min(i, samples.size - 1 - i)) / F64(samples_per_tick)
    samples[i] *= min(ticks_from_edge / walk.dip_ticks, 1.0)
  }

  samples
}

// A mono WAV file, scaled so that its loudest moment is just short of the limit.
pub fn to_wav(story: Story) -> List<u8> {
  samples =
    parallel.filled_by(story.aid.last_week(), i => record(story, i + 1)).flat_map(week => week)
  peak = samples.map(sample => sample.abs()).max() else panic("the film isn't empty")
  var wav = concat(["RIFF", u32(36 + samples.size * 2).le_bytes(), "WAVEfmt "])
  wav.put_le32(16)  // The size of the format
  wav.put_le16(1)   // Uncompressed
  wav.put_le16(1)   // One channel
  wav.put_le32(sample_rate)
  wav.put_le32(sample_rate * 2)  // Bytes in a second
  wav.put_le16(2)                // Bytes in a sample
  wav.put_le16(16)               // Bits in a sample
  wav.extend("data")
  wav.put_le32(u32(samples.size * 2))
  for sample in samples {
    level =
      (sample / peak * 30_000.0).to_int(-30_000, 30_000) else panic("no sample is above the peak")
    wav.put_le16(u16.wrap(level))
  }

  wav
}
