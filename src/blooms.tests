import ./fitting { Fitting, harsh }
import ./motifs { figure_of, middle, span }
import ./picture { Mark }
import ./story { hearing_only, unstrained }
import ./walk { Week }

// A bus's note as it's drawn in one frame.
pub data Disc { note: sounds.Note, marks: List<Mark>, center: Point, radius: F64 }

pub fn discs_at(story: Story, now: Time) -> List<Disc> {
  blooms_at(story, now).filter(bloom => bloom.heard.sound() == :buses).map(bloom => {
    var canvas = Picture {}
    bloom.roll(edit canvas)
    rim = canvas.marks[0].shape.outlines[0]
    center = middle(rim)
    Disc {
      note: bloom.heard.arrival.note,
      center,
      radius: (rim[0] - center).length(),
      marks: canvas.marks,
    }
  })
}

// The shapes of a note of any sound but the whistle, without its ripples.
fn Bloom.draw_street_sound(self, edit canvas: Picture) {
  match @heard.sound() {
    :buses => @roll(edit canvas)
    :chain => @zigzag(edit canvas)
    else => @scatter(edit canvas)
  }
}

test "only a note that she has heard blooms, and it opens on the tick that it reaches her" {
  story = Story.tell()
  for frame in 0..story.aid.last_week() * walk.ticks {
    now = Time.of_frame(frame)
    setting = story.aid.setting(now.week)
    open = blooms_at(story, now).map(bloom => bloom.heard.arrival)
    for arrival in open {
      expect arrival.tick <= now.tick and hearing.hears(setting, arrival.note.sound, arrival.way)
    }

    for arrival in story.street.arrivals {
      if arrival.tick == now.tick and hearing.hears(setting, arrival.note.sound, arrival.way) {
        expect open.has(arrival)
      }
    }
  }
}

test "a bloom opens at its source" {
  for heard in Story.tell().heard.filter(note => note.week == 4) {
    bloom = Bloom { heard, age: 1.0, spent: 0.02, wildness: 0.0, tameness: 0.0 }
    var canvas = Picture {}
    bloom.draw_street_sound(edit canvas)
    corners = canvas.marks.flat_map(mark => mark.shape.outlines[0])
    expect not corners.is_empty()
    expect corners.all(corner => (corner - heard.arrival.note.source()).length() < 5.0)
  }
}

test "the first week has a few discs in every frame, and nothing sharp" {
  story = Story.tell()
  for tick in 0..walk.ticks by 7 {
    now = Time { week: 1, tick }
    expect 4 <= blooms_at(story, now).size <= 8
    expect draw(story, now).front.marks.is_empty()
  }
}

test "the fourth week has far more in the air than the second or the sixth" {
  story = Story.tell()
  counts = [2, 4, 6].map(week => draw(story, Time { week, tick: 150 }).front.marks.size)
  expect counts[1] > 500 and counts[1] > 5 * max(counts[0], counts[2])
}

fn Layers.disc_marks(self) -> List<Mark> { @far_discs.marks + @near_discs.marks }

// The shapes of one sound, without its ripples.
fn marks_of(story: Story, sound: Sound, now: Time) -> List<Mark> {
  layers = draw(hearing_only(story, heard => heard.sound() == sound), now)
  layers.disc_marks() + layers.front.marks
}

test "a sound that scatters keeps its own shape and colors, however wild or tame" {
  sound = each(Sound.bell, :dog, :hammer, :sparrows, :paper_bag)
  story = Story.tell()
  colors = [0, 1, 2].map(turn => motifs.color(sound, turn))
  for week in [4, 7] {
    var canvas = Picture {}
    for tick in 0..walk.ticks by 20 {
      for bloom in blooms_at(story, Time { week, tick }) {
        if bloom.heard.sound() == sound { bloom.scatter(edit canvas) }
      }
    }

    expect canvas.marks.size >= 10
    for mark in canvas.marks {
      expect figure_of(mark.shape) == figure_of(motifs.shape(sound)) and colors.has(mark.color)
    }
  }
}

test "the sparrows are triangles, and the paper bag is a shower of small scraps in many colors" {
  story = Story.tell()
  now = Time { week: 4, tick: 150 }
  birds = marks_of(story, :sparrows, now)
  expect birds.size >= 6 and birds.all(mark => figure_of(mark.shape) == :triangle)
  confetti = marks_of(story, :paper_bag, now)
  expect confetti.size >= 40 and Set.of(confetti.map(mark => mark.color)).size >= 3
  expect confetti.all(mark => figure_of(mark.shape) == :scrap and span(mark.shape) < 1.0)
}

test "the chain is one unbroken zigzag behind the bicycle" {
  teeth = marks_of(Story.tell(), :chain, Time { week: 3, tick: 120 }).map(mark => mark.shape)
  expect teeth.size >= 8 and teeth.all(tooth => motifs.bends(tooth.outlines) == 2)
  places = teeth.map(tooth => middle(tooth.outlines.flat_map(outline => outline)))
  for i in 1..teeth.size { expect 0.0 < places[i - 1].x - places[i].x <= span(teeth[i]) }

  expect 0.0 < places[places.size - 1].x - walk.bicycle_place(120.0).x < 4.0
}

test "a bus's note is a big slow disc, which rolls along the road and around a corner" {
  story = Story.tell()
  road = List.filled_by(410, i => street.on_route(F64(i) / 2.0))
  var has_turned = false
  for note in story.heard.filter(heard => heard.week == 1) {
    alone = hearing_only(story, heard => heard == note)
    discs = [20, 30, 40].map(
      age => draw(alone, Time { week: 1, tick: note.arrival.tick + age }).disc_marks()[0].shape
    )
    expect discs.all(one => figure_of(one) == :disc and span(one) > 7.0)
    places = discs.map(one => middle(one.outlines[0]))
    expect places.all(place => road.any(p => (p - place).length() < 1.5))
    (first, second) = (places[1] - places[0], places[2] - places[1])
    expect 0.2 < first.length() < 1.0 and 0.2 < second.length() < 1.0
    if first.cross(second) > 0.01 { has_turned = true }
  }

  expect has_turned
}

test "the whistle is one thread of round dots, which starts at his lips" {
  story = Story.tell()
  for tick in 0..walk.ticks by 5 {
    dots = marks_of(story, :whistle, Time { week: 7, tick })
    expect dots.all(dot => figure_of(dot.shape) == :disc)
    places = dots.map(dot => middle(dot.shape.outlines[0]))
    for i in 1..places.size { expect 0.05 < (places[i] - places[i - 1]).length() < 0.6 }
    lips = walk.his_place(F64(tick)) + people.his_lips
    expect (places[places.size - 1] - lips).length() < 0.6
  }
}

// The widest that a sound's shapes get on one walk, if it's all that she hears.
fn widest(story: Story, sound: Sound, week: Week) -> F64 {
  alone = hearing_only(story, heard => heard.sound() == sound)
  var most = 0.0
  for tick in 100..walk.ticks by 9 {
    layers = draw(alone, Time { week, tick })
    for mark in layers.disc_marks() + layers.front.marks { most = max(most, span(mark.shape)) }
  }

  most
}

test "each adjustment admits smaller shapes than all before it" {
  story = Story.tell()
  admitted: List<List<Sound>> = [
    [:buses],
    [:bell, :cello, :dog],
    [:hammer, :sparrows, :chain],
    [:cups, :scissors, :watering_can, :paper_bag],
    [:whistle],
  ]
  var smallest = F64.infinity()
  for group in admitted {
    sizes = group.map(sound => widest(story, sound, if sound == :whistle { 7 } else { 4 }))
    expect sizes.all(size => 0.0 < size < smallest)
    smallest = sizes.min() else panic("each group has a sound")
  }
}

test "a learned sound still blooms, but small, and makes no more ripples" {
  story = Story.tell()
  for sound in Sound.all.filter(sound => sound != :whistle) {
    expect 0.0 < widest(story, sound, 7) < 0.8 * widest(story, sound, 4)
  }

  for tick in 0..walk.ticks by 9 {
    expect not draw(story, Time { week: 1, tick }).ripples.marks.is_empty()
    expect draw(story, Time { week: 7, tick }).ripples.marks.is_empty()
  }
}

// All that's drawn for one sound's notes at one moment, with all the strain that she's under then.
fn drawn_in_story(story: Story, sound: Sound, now: Time) -> List<Mark> {
  var canvas = Picture {}
  for bloom in blooms_at(story, now).filter(bloom => bloom.heard.sound() == sound) {
    bloom.draw_street_sound(edit canvas)
  }

  canvas.marks
}

test "in frame 1010 the learned sparrows are as small and few as under no strain" {
  story = Story.tell()
  now = Time.of_frame(1010)
  expect story.settled(:sparrows, now) == 1.0 and story.strain(now) > 0.6
  calm = draw(unstrained(story, :sparrows), now).front.marks
  birds = draw(story, now).front.marks.filter(mark => figure_of(mark.shape) == :triangle)
  expect birds.size > 0 and birds.size == calm.size
  expect birds == calm
}

test "strain changes a sound's blooms until she has learned it, and never afterwards" {
  set_time_limit(120s)
  sound = each(Sound.all.filter(sound => sound != :whistle))
  story = Story.tell(each(Fitting.usual(), harsh()))
  calm = unstrained(story, sound)
  for frame in 0..story.aid.last_week() * walk.ticks {
    now = Time.of_frame(frame)
    is_left_alone = drawn_in_story(story, sound, now) == drawn_in_story(calm, sound, now)
    if story.settled(sound, now) == 1.0 or story.strain(now) == 0.0 {
      expect is_left_alone
    } else if not blooms_at(calm, now).is_empty() {
      expect not is_left_alone
    }
  }
}

test "a ripple bends around the houses, and goes only where she could hear the note" {
  story = Story.tell()
  var deepest = 0
  for heard in story.heard.filter(note => note.week == 2) {
    wave = story.street.spread_of(heard.arrival.note)
    for spent in [0.3, 0.6, 0.9] {
      var canvas = Picture {}
      Bloom { heard, age: 1.0, spent, wildness: 0.0, tameness: 0.0 }.ripple(edit canvas, wave)
      ways = canvas.marks.map(
        dot => wave.way_to(Cell.at(middle(dot.shape.outlines[0]))) else panic("it's in a house")
      )
      expect not ways.is_empty()

      // The dots have all come about as far, counting the way around the corners.
      lengths = ways.map(way => way.length).sorted()
      expect lengths[lengths.size - 1] - lengths[0] < 52
      for way in ways { deepest = max(deepest, way.detour) }

      // In the first week she could hear only a bus.
      var early = Picture {}
      Bloom {
        heard: Heard { ..heard, week: 1, setting: story.aid.setting(1) },
        age: 1.0,
        spent,
        wildness: 0.0,
        tameness: 0.0,
      }.ripple(edit early, wave)

      expect early.marks.is_empty() == (heard.sound() != :buses)
    }
  }

  expect deepest > 100
}
