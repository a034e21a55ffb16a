// What she hears, as shapes that open at the source of each note.
import math { pi, tau }
import random
import ./hearing { Heard }
import ./motifs
import ./palette
import ./people
import ./picture { Picture }
import ./shapes { Point, disc, point }
import ./sounds { Sound }
import ./spread { Spread }
import ./story { Story, wildness_of }
import ./street { Cell }
import ./walk { Time }

// A note opens into `pieces` shapes, which start at `mouth` and fly up to `reach` cells from it.
// `life` is in ticks.
data Habit { size: F64, pieces: Int, reach: F64, life: F64, mouth: Point }

table habit(sound: Sound) -> Habit {
  :buses        => Habit { size: 6.0, pieces: 1, reach: 0.0, life: 76.0, mouth: point(0.0, -1.2) }
  :bell         => Habit { size: 3.4, pieces: 1, reach: 3.0, life: 44.0, mouth: point(-1.0, -3.0) }
  :cello        => Habit { size: 2.3, pieces: 1, reach: 8.0, life: 36.0, mouth: point(-0.9, -1.8) }
  :dog          => Habit { size: 1.8, pieces: 1, reach: 7.0, life: 28.0, mouth: point(-1.6, -1.8) }
  :hammer       => Habit { size: 0.8, pieces: 2, reach: 6.0, life: 18.0, mouth: point(-1.7, -1.6) }
  :sparrows     => Habit { size: 0.75, pieces: 2, reach: 6.0, life: 16.0, mouth: point(0.0, -0.6) }
  :chain        => Habit { size: 0.8, pieces: 1, reach: 0.0, life: 44.0, mouth: point(0.6, -0.9) }
  :cups         => Habit { size: 0.62, pieces: 3, reach: 6.0, life: 16.0, mouth: point(-1.3, -3.3) }
  :scissors     => Habit { size: 0.58, pieces: 3, reach: 6.0, life: 14.0, mouth: point(-1.5, -3.4) }
  :watering_can => Habit { size: 0.5, pieces: 3, reach: 6.0, life: 16.0, mouth: point(-2.0, -2.0) }
  :paper_bag    => Habit { size: 0.36, pieces: 12, reach: 7.0, life: 20.0, mouth: point(-1.0, -2.2) }
  :whistle      => Habit { size: 0.11, pieces: 1, reach: 0.0, life: 60.0, mouth: people.his_lips }
}

// One note at one moment. `spent` goes from 0 to 1 over its life. `tameness` is how well she has
// learned this sound, and `wildness` is her strain on the share of it that she hasn't.
data Bloom { heard: Heard, age: F64, spent: F64, wildness: F64, tameness: F64 }

fn blooms_at(story: Story, now: Time) -> List<Bloom> {
  // Nothing blooms unless it has reached her by now, and she can hear it this week.
  claim every bloom in result {
    story.street.arrivals.has(bloom.heard.arrival)
      and bloom.heard.arrival.tick <= now.tick
      and hearing.hears(
        story.aid.setting(now.week),
        bloom.heard.arrival.note.sound,
        bloom.heard.arrival.way,
      )
  }

  strain = story.strain(now)
  story.heard_so_far(now).filter_map(heard => {
    tameness = story.settled(heard.sound(), now)
    wildness = wildness_of(strain, tameness)
    age = F64(now.tick - heard.arrival.tick + 1)
    spent = age / (habit(heard.sound()).life * (1.0 + wildness * 0.7))
    if spent < 1.0 { Bloom { heard, age, spent, wildness, tameness } } else { none }
  })
}

// The layers of sound in a frame. Ripples lie on the ground, the buses' discs roll on the far or
// the near side of the lower terrace, and all the smaller shapes fly in front.
pub data Layers {
  ripples: Picture = Picture {},
  far_discs: Picture = Picture {},
  near_discs: Picture = Picture {},
  front: Picture = Picture {},
}

pub fn draw(story: Story, now: Time) -> Layers {
  var layers = Layers {}
  for bloom in blooms_at(story, now) {
    note = bloom.heard.arrival.note
    if note.sound.pitch is :low | :middle {
      bloom.ripple(edit layers.ripples, story.street.spread_of(note))
    }

    match note.sound {
      // A disc keeps to the side where its note was made, so it never jumps across a house.
      :buses if note.source().y > street.House.home.door().y => bloom.roll(edit layers.near_discs)
      :buses => bloom.roll(edit layers.far_discs)
      :chain => bloom.zigzag(edit layers.front)
      :whistle => bloom.thread(edit layers.front, now)
      else => bloom.scatter(edit layers.front)
    }
  }

  layers
}

// The same note always blooms in the same way.
fn Bloom.dice(self) -> random.Rng {
  note = @heard.arrival.note
  random.new((note.tick * 100 + Int(note.sound)) * 10 + note.voice)
}

// Which of its sound's colors the note takes.
fn Bloom.turn(self) -> Int {
  note = @heard.arrival.note
  if note.sound == :buses {
    note.tick.floor_div(note.sound.rhythm.size) + note.voice
  } else {
    note.tick
  }
}

// A shape opens, holds and closes. It's larger the more clearly she hears it.
fn Bloom.size(self) -> F64 {
  opening = quickly(min(@spent / 0.25, 1.0)) * quickly(min((1.0 - @spent) / 0.4, 1.0))
  habit(@heard.sound()).size * @heard.clarity() * opening * (1.0 - @tameness * 0.55)
}

// Goes from 0 to 1 as `amount` does, quickly at first.
fn quickly(amount: F64) -> F64 { 1.0 - (1.0 - amount) * (1.0 - amount) }

// Retraces the note's wave front with a dot on each cell, so that it's seen to bend at corners.
fn Bloom.ripple(self, edit canvas: Picture, wave: Spread) {
  sound = @heard.sound()
  (range, depth, largest) = if sound.pitch == :low { (38.0, 2.6, 0.34) } else { (18.0, 1.3, 0.24) }
  color = motifs.color(sound, @turn())
  for index in 0..street.columns * street.rows {
    cell = Cell.from_index(index)
    way = wave.way_to(cell) else continue
    nearness = 1.0 - (F64(way.length) / 10.0 - @spent * range).abs() / depth
    radius = largest * nearness * (1.0 - @spent).sqrt() * (1.0 - @tameness)
    if radius > 0.04 and hearing.hears(@heard.setting, sound, way) {
      canvas.fill(disc(cell.center(), radius), color, 0.5)
    }
  }
}

// A disc opens on the bus, and rolls along the road behind it, slowly losing ground. Its halves
// have two tints, so that it's seen to turn.
fn Bloom.roll(self, edit canvas: Picture) {
  note = @heard.arrival.note
  place = note.sound.source(note.voice, F64(@heard.arrival.tick) + @age * 0.15 - 6.0)
  center = place + habit(:buses).mouth
  color = motifs.color(:buses, @turn())
  for band, share in [1.0, 0.68, 0.36] {
    radius = @size() * share * (1.0 + @wildness * 0.35)
    angle = @age * 0.045 + F64(@turn()) * 2.0 + F64(band) * pi
    tint = picture.mix(color, palette.paper, 0.26 + F64(band) * 0.14)
    canvas.fill(disc(center, radius), color)
    canvas.fill(shapes.polygon(shapes.arc(center, radius, angle, angle + pi)), tint)
  }
}

// Each note adds one tooth to a line that trails from the bicycle.
fn Bloom.zigzag(self, edit canvas: Picture) {
  note = @heard.arrival.note
  var dice = @dice()
  start = note.source() + habit(:chain).mouth
  tooth = note.sound.source(0, F64(note.tick - note.sound.rhythm.size)) - note.source()
  height = @size() * (1.0 + @wildness * dice.float().powi(2) * 14.0)
  corners = [0.0, 0.25, 0.75, 1.0].map(
    along => start + tooth * along + point(0.0, -(along * tau).sin() * height)
  )
  canvas.fill(shapes.stroke(corners, @size() * (0.3 + @wildness * 0.2)), motifs.color(:chain, 0))
}

// The control points of a curve from his lips that arches over her, and curls back to her side.
const thread_curve = [
  point(0.1, 0.0),
  point(1.9, -0.3),
  point(-0.6, -3.0),
  point(2.6, -3.8),
  point(5.9, -2.0),
  point(4.8, 2.4),
  point(2.4, 1.2),
]

// Each note is a dot that travels along the thread. The thread rises and falls with his tune.
fn Bloom.thread(self, edit canvas: Picture, now: Time) {
  var curve = thread_curve
  for last in reverse 1..curve.size {
    for i in 0..last { curve[i] = curve[i].mix(curve[i + 1], @spent) }
  }

  sung_at = @heard.arrival.note.tick
  pitch = F64([-4, -2, 0, 2, 4].sum(nearby => sounds.whistled_at(sung_at + nearby))) / 5.0
  lift = point(0.0, (5.0 - pitch) * 0.09 * shapes.ease(@spent * 4.0))
  center = walk.his_place(F64(now.tick)) + habit(:whistle).mouth + curve[0] + lift
  radius =
    habit(:whistle).size * min(0.6 + @spent * 3.0, 1.0) * quickly(min((1.0 - @spent) * 4.0, 1.0))
  canvas.fill(disc(center, radius), motifs.color(:whistle, 0))
}

// Shapes fan upward. Under strain there are more, and they're larger and fly far in all directions.
fn Bloom.scatter(self, edit canvas: Picture) {
  sound = @heard.sound()
  style = habit(sound)
  var dice = @dice()
  motif = motifs.shape(sound)
  pieces = F64(style.pieces) * (1.0 + @wildness * 2.0) * (1.0 - @tameness * 0.6)
  swell = if sound.pitch == :middle { 0.6 } else { 2.2 }
  for piece in 0..pieces.ceil().to_int_clamped() {
    heading = -pi / 2.0 + (dice.float() - 0.5) * (1.9 + @wildness * (tau - 1.9))
    reach =
      style.reach * (0.45 + dice.float() * 0.55) * (1.0 + @wildness * 4.0) * (1.0 - @tameness * 0.6)
    center = @heard.arrival.note.source()
      + style.mouth
      + shapes.direction(heading) * reach * quickly(@spent)
    size = @size() * (1.0 + @wildness * dice.float().powi(2) * swell)
      * min((pieces - F64(piece)) * 2.5, 1.0)
    spin = (dice.float() - 0.5) * (1.0 + @wildness * @age * 0.5) * (1.0 - @tameness)
    canvas.fill(motif.placed(center, size, spin), motifs.color(sound, @turn() + piece))
  }
}
