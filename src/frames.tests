// These tests look only at the pixels of finished frames, as a viewer does.
import ./blooms
import ./film
import ./houses
import ./motifs
import ./palette
import ./picture
import ./raster { Image }
import ./shapes { Point, point }
import ./sounds { Sound }
import ./story { Story, hearing_only }
import ./street { House }
import ./walk { Time, Week }

const width = 960
const pixels_per_cell = 10.0

// The caption begins on this row of pixels.
const caption_top = 508

// A pixel's place is in cells, and is its place in the street while the camera is still.
data Pixel { place: Point, color: picture.Color }

fn street_pixels(image: Image) -> List<Pixel> {
  List.filled_by(width * caption_top, i => Pixel {
    place: point(F64(i % width) + 0.5, F64(i / width) + 0.5) / pixels_per_cell,
    color: (image.pixels.be32(i * 3) else panic("the caption comes after")) >> 8,
  })
}

// The pixels that would be another color if she had never heard anything.
fn painted_by_hearing(story: Story, now: Time) -> List<Pixel> {
  heard = street_pixels(film.frame(story, now, width))
  silent = street_pixels(film.frame(hearing_only(story, _ => false), now, width))
  var changed = List<Pixel>()
  for i, pixel in heard {
    if pixel.color != silent[i].color { changed.push(pixel) }
  }

  changed
}

// Thin shapes blend with what's behind them, so a pixel only has to come close.
fn Pixel.shows(self, sound: Sound) -> Bool {
  seen = picture.channels(@color)
  [0, 1, 2].any(turn => {
    own = picture.channels(motifs.color(sound, turn))
    [0, 1, 2].all(i => (Int(seen[i]) - Int(own[i])).abs() < 60)
  })
}

test "a note is seen at its source from the frame that she hears it, and then it's gone" {
  set_time_limit(120s)
  sound = each(Sound.all)
  story = Story.tell()
  note = story.heard.first_where(heard => heard.sound() == sound and heard.arrival.tick >= 10)
    else panic("she hears every sound")
  alone = hearing_only(story, heard => heard == note)
  (week, tick) = (note.week, note.arrival.tick)
  expect painted_by_hearing(alone, Time { week, tick: tick - 1 }).is_empty()
  expect not painted_by_hearing(alone, Time { week, tick }).is_empty()

  open = painted_by_hearing(alone, Time { week, tick: tick + 6 })
  expect open.any(pixel => pixel.shows(sound))
  expect open.all(pixel => (pixel.place - note.arrival.note.source()).length() < 9.0)
  expect painted_by_hearing(alone, Time { week, tick: tick + 80 }).is_empty()
}

test "the buses' discs are plain to see all through the first walk" {
  set_time_limit(120s)
  story = Story.tell()
  for tick in 0..walk.ticks by 12 {
    discs = painted_by_hearing(story, Time { week: 1, tick }).count(pixel => pixel.shows(:buses))
    expect discs > width * caption_top / 40
  }
}

// How many squares of four by four cells have any of a high sound's colors that no other uses.
fn clutter(story: Story, week: Week) -> Int {
  sharp = [palette.mint, palette.cyan, palette.magenta, palette.orange]
  pixels = street_pixels(film.frame(story, Time { week, tick: 150 }, width))
  squares =
    pixels.filter(pixel => sharp.has(pixel.color)).map(pixel => street.Cell.at(pixel.place / 4.0))
  Set.of(squares).size
}

test "sharp shapes are all over the fourth week's street, and tidied away by the sixth" {
  story = Story.tell()
  counts = [1, 2, 3, 4, 6].map(week => clutter(story, week))
  expect counts[0] == 0 and counts[1] == 0 and counts[2] > 0
  expect counts[3] > 150 and counts[3] > 4 * max(counts[2], counts[4])
}

table home_of(sound: Sound) -> House? {
  :buses        => :depot
  :bell         => :chapel
  :cello        => :cellist
  :dog          => :kennel
  :hammer       => :cobbler
  :sparrows     => :nest
  :chain        => :cycle_shop
  :cups         => :cafe
  :scissors     => :barber
  :watering_can => :florist
  :paper_bag    => :bakery
  :whistle      => none
}

test "a sound that she has learned is seen on its own doorway, even while she can't hear it" {
  sound = each(Sound.all)
  story = hearing_only(Story.tell(), heard => heard.week == 5 and heard.sound() == sound)
  pattern = painted_by_hearing(story, Time { week: 6, tick: 120 })
  house = home_of(sound) else {
    expect pattern.is_empty()
    return
  }

  expect pattern.count(pixel => pixel.shows(sound)) >= 10
  for pixel in pattern {
    from_door = pixel.place - house.door()
    expect from_door.x.abs() < 3.2 and -6.1 < from_door.y < 0.2
  }
}

test "her face is clear as she passes a doorway where a sound is settling" {
  told = Story.tell()
  lesson = told.lesson(:sparrows) else panic("she learns the sparrows")
  story = hearing_only(told, heard => heard == lesson)

  // The last triangle has just landed, and she's in front of the arch's right side.
  now = Time { week: 5, tick: 30 }
  face = walk.her_place(30.0) + point(0.1, -4.05)
  expect 0.95 < story.settled(:sparrows, now) < 1.0
  expect 1.5 < face.x - House.nest.door().x < 3.0
  expect painted_by_hearing(story, now).count(pixel => (pixel.place - face).length() < 0.35) == 0
}

test "no house of the lower terrace shows through the top of a disc on the near road" {
  story = Story.tell()
  now = Time.of_frame(each(800, 1010))
  var terrace = picture.Picture {}
  for house in [House.home, :nest, :cycle_shop] { houses.draw(edit terrace, house) }
  bare = street_pixels(raster.paint(terrace, width, 540, pixels_per_cell))
  discs = blooms.discs_at(story, now).filter(disc => disc.center.y > 35.0)
  var over_houses = 0, cut_off = 0
  for i, pixel in street_pixels(film.frame(story, now, width)) {
    if bare[i].color == 0 { continue }
    if not discs.any(disc => (pixel.place - disc.center).length() < disc.radius - 0.3) { continue }
    over_houses += 1
    if pixel.color == bare[i].color { cut_off += 1 }
  }

  expect over_houses > 100
  expect cut_off == 0
}
