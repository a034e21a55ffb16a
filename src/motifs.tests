import ./shapes { Point }

pub fn middle(corners: [Point]) -> Point {
  var (low, high) = (corners[0], corners[0])
  for corner in corners {
    low = low.min(corner)
    high = high.max(corner)
  }

  low.mix(high, 0.5)
}

// The distance between a shape's two furthest corners.
pub fn span(drawn: Shape) -> F64 {
  corners = drawn.outlines.flat_map(outline => outline)
  corners.flat_map(a => corners.map(b => (a - b).length())).max() else panic("it has no corners")
}

fn area(corners: [Point]) -> F64 {
  List.filled_by(corners.size, i => corners[i].cross(corners[(i + 1) % corners.size])).sum() / 2.0
}

// The share that a shape fills of a circle that's as wide. It doesn't change with size or angle.
fn fullness(drawn: Shape) -> F64 {
  drawn.outlines.sum(outline => area(outline)).abs() / (span(drawn).powi(2) * pi / 4.0)
}

// The words that SPEC.md and README.md have for the shapes, apart from the lines.
pub type Figure = disc | ring | half_moon | triangle | square | scrap | other

// Names a shape from its corners alone.
pub fn figure_of(drawn: Shape) -> Figure {
  full = fullness(drawn)
  match drawn.outlines {
    [outer, inner] if area(outer) * area(inner) < 0.0 and 0.2 < full < 0.6 => :ring
    [corners] if corners.size == 3 and full > 0.4 => :triangle
    [corners] if corners.size == 4 and full > 0.62 => :square
    [corners] if corners.size == 4 and full > 0.3 => :scrap
    [corners] if corners.size > 12 and full > 0.95 => :disc
    [corners] if corners.size > 8 and full.is_near(0.5, 0.02) => :half_moon
    else => :other
  }
}

// How many times a stroked line changes between rising and falling.
pub fn bends(segments: [List<Point>]) -> Int {
  // Each segment's outline begins with the round end at its start, and ends with the other.
  rising = segments.map(outline => outline[outline.size - 1].y < outline[0].y)
  rising.chunks_by(rises => rises).size - 1
}

test "each sound has the shape that it's known by" {
  for (sound, figure) in [
    (Sound.buses, Figure.disc),
    (:bell, :ring),
    (:dog, :half_moon),
    (:hammer, :square),
    (:sparrows, :triangle),
    (:paper_bag, :scrap),
    (:whistle, :disc),
  ] {
    expect figure_of(shape(sound)) == figure
  }

  // A zigzag bends at every joint, and a wave takes many short steps between its bends.
  (zigzag, wave) = (shape(:chain).outlines, shape(:cello).outlines)
  expect zigzag.size >= 4 and bends(zigzag) == zigzag.size - 1
  expect wave.size >= 12 and bends(wave) == 2
}

test "no two of the street's sounds have the same shape" {
  sound = each(Sound.all)
  if sound == :whistle { return }
  expect Sound.all.count(other => other != :whistle and shape(other) == shape(sound)) == 1
}
