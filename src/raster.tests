import math { pi }
import ./shapes { Shape, box, disc, point, ring, stroke }

fn in_white(shape: Shape) -> Image {
  var drawing = Picture {}
  drawing.fill(shape, 0xffffff)
  paint(drawing, 40, 40, 1.0)
}

fn painted_area(shape: Shape) -> F64 { F64(in_white(shape).pixels.sum(byte => Int(byte))) / 765.0 }

test "a PPM has its header and then each pixel" {
  var drawing = Picture {}
  drawing.fill(box(0.0, 0.0, 1.5, 1.0), 0xff8000)
  pixels: [u8; 6] = [255, 128, 0, 128, 64, 0]
  expect paint(drawing, 2, 1, 1.0).to_ppm() == concat(["P6\n2 1\n255\n", pixels])
}

test "round shapes cover their area" {
  center = point(20.3, 19.6)
  expect painted_area(disc(center, 15.0)).is_near(pi * 225.0, 1.0)
  expect painted_area(ring(center, 15.0, 10.0)).is_near(pi * 125.0, 1.0)
}

test "a line that doubles back leaves no hole" {
  there_and_back = stroke([point(5.0, 20.0), point(35.0, 20.0), point(5.0, 20.0)], 4.0)
  expect in_white(there_and_back).pixels[(20 * 40 + 20) * 3] == 255
}

test "a box covers just its own pixels, wherever it lies" (
  left: i8,
  top: i8,
  width: u8,
  height: u8,
) {
  image = in_white(box(F64(left), F64(top), F64(width), F64(height)))
  for y in 0..40 {
    for x in 0..40 {
      is_inside = 0 <= x - Int(left) < Int(width) and 0 <= y - Int(top) < Int(height)
      expect image.pixels[(y * 40 + x) * 3] == if is_inside { 255 } else { 0 }
    }
  }
}

test "a shape leaves nothing behind for the next one" (x: i8, y: i8, radius: u8) {
  var drawing = Picture {}
  drawing.fill(disc(point(F64(x) / 3.0, F64(y) / 3.0), F64(radius) / 7.0), 0xffffff)
  drawing.fill(box(0.0, 0.0, 40.0, 40.0), 0x102030)
  expect paint(drawing, 40, 40, 1.0).pixels.chunks(3).all(pixel => pixel == [0x10, 0x20, 0x30])
}

test "tiles go across and then down, with a gap around each" {
  dots = [1, 2, 3].map(level => Image { width: 1, height: 1, pixels: List.filled(3, u8(level)) })
  page = tile(dots, 2, 1, 0x090909)
  expect (page.width, page.height) == (5, 5)
  expect page.pixels.chunks(3).map(pixel => "{pixel[0]}").join("") == "9999991929999999399999999"
}
