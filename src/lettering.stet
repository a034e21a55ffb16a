// Capital letters, drawn with a round pen.
import ./shapes { Point, Shape, point }

// A letter is 4 wide and 6 high. Its strokes are separated by spaces, and each pair of digits is an
// x and a y. A stroke curves toward a pair that follows a ~, without touching it.
table strokes(letter: Char) -> Str? {
  'A'  => "062046 1434"
  'B'  => "0323~4341~4020000626~4645~4323"
  'C'  => "41~4020~0003~0626~4645"
  'D'  => "000616~4643~401000"
  'E'  => "40000646 0333"
  'F'  => "400006 0333"
  'G'  => "41~4020~0003~0626~46444323"
  'H'  => "0006 4046 0343"
  'I'  => "2026 1030 1636"
  'J'  => "4044~4626~0605"
  'K'  => "0006 400346"
  'L'  => "000646"
  'M'  => "0600244046"
  'N'  => "06004640"
  'O'  => "20~0003~0626~4643~4020"
  'P'  => "060020~4042~442404"
  'Q'  => "20~0003~0626~4643~4020 3547"
  'R'  => "060020~4041~432303 2346"
  'S'  => "41~4020~0001~0323~4345~4626~0605"
  'T'  => "0040 2026"
  'U'  => "0004~0626~464440"
  'V'  => "002640"
  'W'  => "0016223640"
  'X'  => "0046 4006"
  'Y'  => "002340 2326"
  'Z'  => "00400646"
  '.'  => "1616"
  ','  => "1607"
  ' '  => ""
  else => none
}

const advance = 6.2

// A line of text whose letters are `height` high, with its top left corner at `corner`.
pub fn write(text: Str, corner: Point, height: F64) -> Shape {
  var outlines = List<List<Point>>()
  for column, letter in text.upper_ascii().char_list() {
    codes = strokes(letter) else panic("the captions use only letters that can be drawn")
    for code in codes.words() {
      points = trace_stroke(code).map(p => p + point(F64(column) * advance, 0.0))
      outlines.append(shapes.stroke(points, 0.85).outlines)
    }
  }

  Shape { outlines }.placed(corner, height / 6.0)
}

fn trace_stroke(code: [u8]) -> List<Point> {
  var points = List<Point>(), at = 0
  while at < code.size {
    if code[at] != '~' {
      points.push(pair(code, at))
      at += 2
      continue
    }

    (from, pull, to) = (points[points.size - 1], pair(code, at + 1), pair(code, at + 3))
    for step in 1..=5 {
      along = F64(step) / 5.0
      points.push(from.mix(pull, along).mix(pull.mix(to, along), along))
    }

    at += 5
  }

  points
}

fn pair(code: [u8], at: Int) -> Point { point(F64(code[at] - '0'), F64(code[at + 1] - '0')) }

test "every letter leaves ink, and stays in its own place" {
  for letter in "abcdefghijklmnopqrstuvwxyz.,".chars {
    corners = write(" {letter}", point(0.0, 0.0), 6.0).outlines.flat_map(outline => outline)
    expect not corners.is_empty()
    expect corners.all(p => 5.7 < p.x < 10.7 and -0.5 < p.y < 7.5)
  }
}
