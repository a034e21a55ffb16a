import ./fitting { Fitting, harsh, patient }
import ./motifs
import ./picture { Mark }
import ./story { hearing_only }
import ./walk { Week }

// All that's painted in some frames of a walk.
pub fn pictures_of(story: Story, week: Week, ticks: [Int]) -> List<Picture> {
  ticks.map(tick => compose(story, Time { week, tick }))
}

// All that's painted in one frame.
pub fn frame_marks(story: Story, now: Time) -> List<Mark> { compose(story, now).marks }

// The same without the camera, the dip in the light or the caption.
pub fn scene_marks(story: Story, now: Time) -> List<Mark> { scene(story, now).marks }

pub fn walks_of(aid: Fitting, weeks: [Week]) -> List<(Fitting, Week)> {
  weeks.map(week => (aid, week))
}

// Where a drawing's marks lie in a picture, if they're all there and in order.
fn find_drawing(marks: [Mark], drawing: [Mark]) -> Int? {
  for at in 0..=marks.size - drawing.size {
    if marks[at..at + drawing.size] == drawing { return at }
  }

  none
}

// It isn't told the week, so whoever it draws is doing the same thing on every walk.
fn maker_of(sound: Sound, voice: Int, tick: Int) -> Prop {
  place = sound.source(voice, F64(tick))
  beat = tick - sound.delay(voice)
  match sound {
    :buses => prop(place.y, (edit part) => buses.draw(edit part, Bus.all[voice], F64(tick)))
    :whistle => figure(place, 1.0, (edit part) => people.draw_him(edit part, F64(tick)))
    else => figure(place, -1.0, (edit part) => people.draw_maker(edit part, sound, beat))
  }
}

// What a frame is made of

test "the street covers the whole frame" {
  image = frame(Story.tell(), Time { week: each(1, 7), tick: 0 }, 96)
  expect (image.width, image.height) == (96, 54)
  expect image.pixels.chunks(3).all(pixel => pixel[2] > 50)
}

test "the couple can be seen all along the walk" {
  story = Story.tell()
  for tick in 0..walk.ticks by 20 {
    image = frame(story, Time { week: 1, tick }, 384)
    coat = (walk.her_place(F64(tick)) + point(0.2, -1.6)) * 4.0
    at = (coat.y.to_int_clamped() * 384 + coat.x.to_int_clamped()) * 3
    expect image.pixels[at..at + 3] == [0xf2, 0xe3, 0xdc]
  }
}

test "whoever makes a sound is at its source in every walk, from the first frame" {
  story = Story.tell()
  for week in 1..=story.aid.last_week() {
    for tick in [0, 1, 119, 239] {
      marks = scene(story, Time { week, tick }).marks
      for sound in Sound.all {
        for voice in 0..sound.voices() {
          maker = maker_of(sound, voice, tick).drawing.marks
          expect maker.size >= 5
          expect find_drawing(marks, maker) is not none
        }
      }
    }
  }
}

// The layers of a frame that come from her hearing.
fn heard_layers(story: Story, now: Time) -> List<Picture> {
  sound = blooms.draw(story, now)
  patterns = Sound.all.map(one => doorways.draw(story, one, now))
  patterns.map(pattern => pattern.on_wall)
    + patterns.map(pattern => pattern.in_air)
    + [sound.ripples, sound.far_discs, sound.near_discs, sound.front]
}

test "every scene is the street that she'd see if she heard nothing, and all that she hears" {
  set_time_limit(120s)
  week: Week = each(1..=7)
  story = Story.tell()
  deaf = hearing_only(story, _ => false)
  for tick in 0..walk.ticks {
    now = Time { week, tick }
    var left = scene(story, now).marks
    for layer in heard_layers(story, now) {
      at = find_drawing(left, layer.marks) else panic("a layer is missing at tick {tick}")
      left.remove_range(at, at + layer.marks.size)
    }

    silent = scene(deaf, now).marks
    expect left.size == silent.size

    // When it's too much, her arm and her hand go up to her ear.
    var changed = List<Mark>()
    for i, mark in left {
      if mark != silent[i] { changed.push(mark) }
    }

    expect changed.size == if story.strain(now) > 0.9 { 2 } else { 0 }
    her = walk.her_place(F64(tick))
    expect changed.all(mark => (mark.shape.outlines[0][0] - her).length() < 4.5)
  }
}

test "a frame is the whole scene through the camera, and then the fade and the caption" {
  set_time_limit(120s)
  week: Week = each(1..=7)
  story = Story.tell()
  for tick in 0..walk.ticks {
    now = Time { week, tick }
    view = View.at(now, story.strain(now), week == 7)
    var expected = Picture {}
    expected.overlay(scene(story, now), place => view.project(place))
    marks = compose(story, now).marks

    // The light dips only for the half second on each side of the change from one walk to the next.
    is_dim = (week > 1 and tick < 6) or (week < 7 and tick >= walk.ticks - 6)
    if is_dim { expected.marks.push(marks[expected.marks.size]) }
    caption.draw(edit expected, story, now, lines.in_film(story, now))
    is_whole = marks == expected.marks
    expect is_whole
  }
}

// What hides what

// A drawing with a later turn hides one with an earlier.
fn turn_of(marks: [Mark], drawing: [Mark]) -> Int {
  find_drawing(marks, drawing) else panic("a part of the scene is missing")
}

// The couple, the buses, the neighbors and the trees, each with the row that it stands on.
fn figures(story: Story, now: Time) -> List<Prop> {
  tick = F64(now.tick)
  pose = her_pose(story, now)
  facing = if pose == :turned { -1.0 } else { 1.0 }
  her = figure(walk.her_place(tick), facing, (edit part) => people.draw_her(edit part, tick, pose))
  makers = Sound.all.flat_map(
    sound => List.filled_by(sound.voices(), voice => maker_of(sound, voice, now.tick))
  )
  trees =
    scenery.trees.map(tree => prop(tree.foot.y, (edit part) => tree.draw(edit part, now.week)))
  trees + makers + [her]
}

fn house_fronts() -> List<Prop> {
  House.all.map(house => prop(house.door().y, (edit part) => houses.draw(edit part, house)))
}

// What she has learned so far, on the houses' walls.
fn wall_patterns(story: Story, now: Time) -> List<Prop> {
  Sound.all
    .filter_map(sound => sound.doorway.map(house => Prop {
      foot: house.door().y,
      drawing: doorways.draw(story, sound, now).on_wall,
    }))
    .filter(pattern => not pattern.drawing.marks.is_empty())
}

fn painted(parts: [Prop]) -> Image {
  raster.paint(Picture { marks: parts.flat_map(part => part.drawing.marks) }, 384, 216, 4.0)
}

test "among the houses and all that stands around them, the nearer hides the further" {
  set_time_limit(120s)
  story = Story.tell()
  for tick in 0..walk.ticks {
    now = Time { week: 6, tick }
    marks = scene(story, now).marks
    parts = house_fronts() + wall_patterns(story, now) + figures(story, now)
    looks_right = painted(parts.sorted_by(part => turn_of(marks, part.drawing.marks)))
      == painted(parts.sorted_by(part => part.foot))
    expect looks_right
  }
}

// The shapes that a frame has only because of what she hears.
fn added_by_hearing(story: Story, deaf: Story, now: Time) -> List<shapes.Shape> {
  silent = scene(deaf, now).marks
  scene(story, now).marks.filter(mark => not silent.has(mark)).map(mark => mark.shape)
}

test "all through a lesson, what's on the doorway is behind whatever stands in front of the house" {
  set_time_limit(120s)
  sound = each(Sound.all)
  house = sound.doorway else return
  told = Story.tell()
  lesson = told.lesson(sound) else panic("she learns every sound that has a doorway")
  (story, deaf) = (hearing_only(told, heard => heard == lesson), hearing_only(told, _ => false))
  finished = added_by_hearing(story, deaf, Time { week: 7, tick: 0 })
  for elapsed in 1..=31 {
    now = Time.of_frame((lesson.week - 1) * walk.ticks + lesson.arrival.tick + elapsed)
    marks = scene(story, now).marks
    on_doorway = marks.find_last_where(mark => finished.has(mark.shape)) else panic("it's bare")
    nearer = props(deaf, now)
      .filter(part => part.foot > house.door().y + 0.1 and not part.drawing.marks.is_empty())
    expect not nearer.is_empty()

    // Shapes that are still on their way are in front of it all.
    flying = doorways.draw(story, sound, now).in_air.marks
    expect flying.is_empty() == (elapsed >= 29)
    for part in nearer {
      turn = turn_of(marks, part.drawing.marks)
      expect on_doorway < turn
      expect not marks[..turn].any(mark => flying.has(mark))
    }
  }
}

// The harsh fitting's discs are the largest and the longest lived that there can be.
fn walks_with_discs() -> List<(Fitting, Week)> {
  walks_of(Fitting.usual(), [1, 2, 3, 4, 5, 6, 7]) + walks_of(harsh(), [1, 3, 4])
}

test "a disc is in front of the houses behind it, and keeps to one side of each house all its life" {
  set_time_limit(120s)
  (aid, week) = each(walks_with_discs())
  story = Story.tell(aid)
  var was_in_front = Map<(sounds.Note, Int), Bool>()
  for tick in 0..walk.ticks {
    now = Time { week, tick }
    marks = scene(story, now).marks
    walls = (house_fronts() + wall_patterns(story, now)).map(
      wall => (wall.foot, turn_of(marks, wall.drawing.marks))
    )
    for disc in blooms.discs_at(story, now) {
      turn = turn_of(marks, disc.marks)

      // A disc's middle is 1.2 cells above the road that it rolls on.
      row = disc.center.y + 1.2
      for (front, wall_turn) in walls {
        is_in_front = turn > wall_turn
        if row > front { expect is_in_front }

        // The far road is behind the lower terrace, whose houses are ten cells deep.
        if row < front - 10.0 { expect not is_in_front }
        expect was_in_front.get_or_insert((disc.note, front.to_int_clamped()), is_in_front)
          == is_in_front
      }
    }
  }
}

// Whether any edge of a drawing comes inside a disc.
fn reaches_into(drawing: Picture, disc: blooms.Disc) -> Bool {
  for outline in drawing.marks.flat_map(mark => mark.shape.outlines) {
    for i, from in outline {
      edge = outline[(i + 1) % outline.size] - from
      length = edge.dot(edge)
      along = if length > 0.0 {
        ((disc.center - from).dot(edge) / length).clamp(0.0, 1.0)
      } else {
        0.0
      }

      if (from + edge * along - disc.center).length() < disc.radius { return true }
    }
  }

  false
}

test "a disc in front of the lower terrace hides none of the couple, buses, neighbors or trees" {
  set_time_limit(120s)
  (aid, week) = each(walks_with_discs())
  story = Story.tell(aid)
  for tick in 0..walk.ticks {
    now = Time { week, tick }
    marks = scene(story, now).marks
    terrace = house_fronts().last() else panic("there are houses")
    standing = figures(story, now)
    for disc in blooms.discs_at(story, now) {
      turn = turn_of(marks, disc.marks)
      if turn < turn_of(marks, terrace.drawing.marks) { continue }
      for part in standing {
        expect turn_of(marks, part.drawing.marks) > turn or not reaches_into(part.drawing, disc)
      }
    }
  }
}

// How a walk ends, and how the film does

test "the light dips gradually between two walks" {
  story = Story.tell()
  light = List.filled_by(14, i => {
    frame(story, Time.of_frame(233 + i), 48).pixels.sum(byte => Int(byte))
  })

  for i in 1..7 {
    expect light[i] < light[i - 1] and light[6 + i] < light[7 + i]
  }

  expect light[6] < light[0] / 2
}

test "she turns to him at the end of the last walk, and at no other time" {
  story = Story.tell()
  turned =
    walk.frames(7, none, 1).filter(number => her_pose(story, Time.of_frame(number)) == :turned)
  expect turned == walk.frames(7, 7, 1).last_items(32)
}

test "in a longer film only the last walk has the close-up, her turn and the snail" {
  story = Story.tell(patient())
  week: Week = each(1..=10)
  now = Time { week, tick: 239 }
  expect (her_pose(story, now) == :turned) == (week == 10)
  expect (darkness(story, now) == 0.0) == (week == 10)

  marks = scene(story, now).marks
  in_turn = [Surprise.swans, :balloon, :cat, :umbrella, :paper_boats, :rainbow]
  expected = (in_turn + in_turn[..3] + [Surprise.snail])[week - 1]
  for surprise in Surprise.all {
    drawing = prop(0.0, (edit part) => surprise.draw(edit part, now)).drawing
    expect (find_drawing(marks, drawing.marks) is not none) == (surprise == expected)
  }

  // The first mark is a band of the sky.
  zoom = motifs.span(compose(story, now).marks[0].shape) / motifs.span(marks[0].shape)
  expect zoom.is_near(if week == 10 { 3.4 } else { 1.0 }, 0.001)
}
