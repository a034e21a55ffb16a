// Turns a picture into pixels, with smooth edges.
import ./picture { Color, Mark, Picture }
import ./shapes { Point }

// Each row of pixels is sampled along this many lines.
const lines_per_row = 8

// `pixels` has a red, a green and a blue byte for each pixel, a row at a time.
pub data Image { width: Int, height: Int, pixels: List<u8> }

pub fn Image.to_ppm(self) -> List<u8> { concat(["P6\n{@width} {@height}\n255\n", @pixels]) }

// Paints a picture on black. `scale` is the number of pixels in one of the picture's units.
pub fn paint(drawing: Picture, width: Int, height: Int, scale: F64) -> Image {
  var painter = Painter {
    image: Image { width, height, pixels: List.filled(width * height * 3, u8(0)) },
    scale,
    changes: List.filled((width + 2) * height, 0.0),
  }

  for mark in drawing.marks { painter.fill(mark) }
  painter.image
}

// Lays out images of one size in rows of `across`, with a gap around each.
pub fn tile(images: [Image], across: Int, gap: Int, background: Color) -> Image {
  require not images.is_empty()

  (step_x, step_y) = (images[0].width + gap, images[0].height + gap)
  (width, height) = (gap + across * step_x, gap + images.size.ceil_div(across) * step_y)
  paper = picture.channels(background)
  var pixels = List.filled_by(width * height * 3, at => paper[at % 3])
  for i, image in images {
    corner = (gap + i / across * step_y) * width + gap + i % across * step_x
    for y in 0..image.height {
      for byte in 0..image.width * 3 {
        pixels[(corner + y * width) * 3 + byte] = image.pixels[y * image.width * 3 + byte]
      }
    }
  }

  Image { width, height, pixels }
}

// `changes` says how much more of each pixel a shape covers than of the pixel to its left. It's all
// zeros between shapes. Each of its rows has two spare places, for edges beyond the right side.
type Painter { image: Image, scale: F64, changes: List<F64> }

fn Painter.fill(edit self, mark: Mark) {
  var low = shapes.point(F64.infinity(), F64.infinity())
  var high = -low
  for outline in mark.shape.outlines {
    for i, corner in outline {
      from = corner * @scale
      @add_edge(from, outline[(i + 1) % outline.size] * @scale)
      low = low.min(from)
      high = high.max(from)
    }
  }

  width = @image.width
  left = low.x.to_int_clamped(0, width)
  right = high.x.to_int_clamped(0, width) + 2
  paint_bytes = picture.channels(mark.color)
  for y in low.y.to_int_clamped(0, @image.height)..high.y.ceil().to_int_clamped(0, @image.height) {
    var covered = 0.0
    for x in left..right {
      covered += replace(edit @changes[y * (width + 2) + x], 0.0)
      amount = min(covered.abs(), 1.0) * mark.opacity
      if x >= width or amount < 0.001 { continue }
      at = (y * width + x) * 3
      for i in 0..3 {
        @image.pixels[at + i] = picture.blend(@image.pixels[at + i], paint_bytes[i], amount)
      }
    }
  }
}

fn Painter.add_edge(edit self, from: Point, to: Point) {
  (top, bottom, sign) = if from.y < to.y { (from, to, 1.0) } else { (to, from, -1.0) }
  weight = sign / F64(lines_per_row)
  for line in @first_line_below(top.y)..@first_line_below(bottom.y) {
    y = (F64(line) + 0.5) / F64(lines_per_row)
    crossing = top.x + (bottom.x - top.x) * (y - top.y) / (bottom.y - top.y)

    // Rounding mustn't put a crossing outside the shape's bounds, where `fill` wouldn't clear it.
    x = crossing.clamp(min(top.x, bottom.x), max(top.x, bottom.x)).clamp(0.0, F64(@image.width))
    column = x.to_int_clamped(0, @image.width)
    at = line / lines_per_row * (@image.width + 2) + column
    @changes[at] += weight * (1.0 - (x - F64(column)))
    @changes[at + 1] += weight * (x - F64(column))
  }
}

fn Painter.first_line_below(self, y: F64) -> Int {
  (y * F64(lines_per_row) - 0.5).ceil().to_int_clamped(0, @image.height * lines_per_row)
}
