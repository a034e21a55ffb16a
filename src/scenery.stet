// The sky, the ground and the trees. Spring comes on as the weeks go by.
import ./palette
import ./picture { Color, Picture }
import ./shapes { Point, box, disc, line, oval, point, ring, stroke }
import ./street
import ./walk { Time, Week }

const width = F64(street.columns)

// Spring stays as it is after this week.
const full_spring = 7

// From 0 in the first week to 1 in full spring.
fn spring(week: Week) -> F64 { F64(min(week, full_spring) - 1) / F64(full_spring - 1) }

// The clouds go around a track that's wider than the street. A cloud reaches 9.4 cells to the right
// of its place, so it's out of sight on both sides when it starts over.
const track_start = -10
const track_length = 110.0

// Where a cloud's left end is. All of these lengths are in cells.
fn cloud_place(cloud: Int, now: Time) -> F64 {
  first_place = -7
  spacing = 27
  shift_per_week = 11
  drift_per_tick = 0.015
  at_first_frame = first_place + cloud * spacing + now.week * shift_per_week
  along_track = F64(at_first_frame - track_start) + F64(now.tick) * drift_per_tick
  along_track.floor_mod(track_length) + F64(track_start)
}

pub fn draw_sky(edit canvas: Picture, now: Time) {
  season = spring(now.week)
  high = picture.mix(0x7b7fc0, 0x9fb4e0, season)
  low = picture.mix(0xf0b9b0, 0xffd6c2, season)
  for band in 0..6 {
    canvas.fill(
      box(-5.0, F64(band) * 1.7 - 0.2, width + 10.0, 7.0),
      picture.mix(high, low, F64(band) / 5.0),
    )
  }

  canvas.fill(disc(point(64.2, 7.4 - season * 4.2), 2.4), 0xfff1ea)
  for cloud in 0..4 {
    x = cloud_place(cloud, now)
    y = 1.2 + F64(cloud % 2) * 1.1
    puffs = [
      line(point(x, y), point(x + 6.0, y), 0.8),
      line(point(x + 2.0, y + 0.7), point(x + 9.0, y + 0.7), 0.8),
    ]
    canvas.fill(
      shapes.Shape { outlines: puffs.flat_map(puff => puff.outlines) },
      palette.paper,
      0.35,
    )
  }

  for hill in 0..6 {
    center = point(F64(hill) * 19.0 - 3.0, 14.0)
    canvas.fill(
      oval(center, 14.0, 5.2 + F64(hill % 2)),
      if hill % 2 == 0 { 0x66729f } else { 0x566a98 },
    )
  }
}

pub fn draw_ground(edit canvas: Picture, now: Time) {
  canvas.fill(box(-5.0, 13.5, width + 10.0, 2.0), 0x2f5570)
  canvas.fill(box(-5.0, F64(street.top_row), width + 10.0, 45.0), palette.pavement)
  for circle in 0..3 {
    radius = 6.2 - F64(circle) * 2.1
    canvas.fill(ring(point(52.0, 31.5), radius, radius - 1.05), palette.paving_pattern)
  }

  draw_road(edit canvas)
  draw_canal(edit canvas, now)
}

fn draw_road(edit canvas: Picture) {
  // The road's two curbs, with the inner one drawn backward to cut the hole.
  var outer = List<Point>(), inner = List<Point>()
  for step in 0..300 {
    distance = street.route_length * F64(step) / 300.0
    here = street.on_route(distance)
    inward =
      (street.on_route(distance + 0.1) - street.on_route(distance - 0.1)).perpendicular() * 5.0
    outer.push(here - inward * street.road_half_width)
    inner.push(here + inward * street.road_half_width)
  }

  canvas.fill(shapes.Shape { outlines: [outer, inner.reversed()] }, palette.road)
  for dash in 0..50 {
    distance = street.route_length * F64(dash) / 50.0
    if (street.on_route(distance + 0.7) - point(57.0, 21.0)).length() < 3.6 { continue }
    ends = [street.on_route(distance), street.on_route(distance + 1.4)]
    canvas.fill(stroke(ends, 0.2), palette.paving_pattern)
  }

  for stripe in 0..5 {
    canvas.fill(box(54.6, 18.7 + F64(stripe), 4.4, 0.55), 0x7884b8)
  }
}

fn draw_canal(edit canvas: Picture, now: Time) {
  canvas.fill(box(-5.0, 46.8, width + 10.0, 0.5), 0x6470a5)
  canvas.fill(box(-5.0, 47.2, width + 10.0, 12.0), palette.water)
  for glint in 0..26 {
    x = F64(glint) * 3.8 + (F64(now.tick) * 0.04 + F64(glint)).sin() * 0.7
    y = 47.9 + F64(glint * 3 % 5) * 0.6
    canvas.fill(line(point(x, y), point(x + 1.0 + F64(glint % 3) * 0.6, y), 0.16), 0x4b7fa6)
  }
}

pub data Tree { foot: Point, radius: F64 }

pub const trees = [
  Tree { foot: point(15.5, 15.0), radius: 1.7 },
  Tree { foot: point(28.5, 15.0), radius: 1.9 },
  Tree { foot: point(81.5, 15.2), radius: 1.9 },
  Tree { foot: point(95.5, 15.4), radius: 2.2 },
  Tree { foot: point(0.3, 15.4), radius: 2.0 },
  Tree { foot: point(42.5, 32.2), radius: 3.3 },
  Tree { foot: point(63.4, 29.6), radius: 2.1 },
  Tree { foot: point(1.2, 29.0), radius: 2.2 },
  Tree { foot: point(1.0, 42.0), radius: 2.4 },
  Tree { foot: point(94.8, 27.0), radius: 2.2 },
  Tree { foot: point(95.0, 40.0), radius: 2.4 },
]

pub fn Tree.draw(self, edit canvas: Picture, week: Week) {
  crown = @foot - point(0.0, @radius + 2.2)
  green: Color = picture.mix(palette.leaves, 0x3c8a82, spring(week))
  canvas.fill(oval(@foot, @radius * 0.7, 0.35), palette.ink, 0.3)
  canvas.fill(disc(crown, @radius), picture.mix(green, palette.ink, 0.2))
  canvas.fill(disc(crown - point(0.12, 0.12) * @radius, @radius * 0.8), green)
  canvas.fill(line(@foot, crown, 0.3), palette.ink)
  for side in [-1.0, 1.0] {
    fork = crown + point(0.0, @radius * (0.6 + side * 0.12))
    canvas.fill(line(fork, fork + point(side * 0.42, -0.42) * @radius, 0.2), palette.ink)
  }

  // Blossoms open along a sunflower's spiral, so that they're evenly spread however many there are.
  count = min(week, full_spring) * 3
  for i in 0..count {
    reach = ((F64(i) + 0.5) / F64(count)).sqrt() * @radius * 0.88
    canvas.fill(
      disc(crown + shapes.direction(F64(i) * 2.4 + @foot.x) * reach, 0.19),
      palette.blossom,
    )
  }
}
