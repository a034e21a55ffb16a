// A bus is a box, seen from the south and above, so that it can turn a corner.
import ./palette
import ./picture { Picture }
import ./shapes { Point, Shape, box, disc, point, polygon }
import ./walk { Bus }

const half_length = 4.4
const half_width = 1.4
const height = 3.7

pub fn draw(edit canvas: Picture, bus: Bus, tick: F64) {
  nose = bus.place(tick, half_length)
  tail = bus.place(tick, -half_length)
  across = (nose - tail).normalize_or_zero().perpendicular() * half_width

  // These go counterclockwise on the screen, so a wall that runs to the right faces the viewer.
  corners = [tail + across, nose + across, nose - across, tail - across]
  for i, from in corners {
    to = corners[(i + 1) % 4]
    if to.x > from.x { draw_wall(edit canvas, from, to, i % 2 == 0) }
  }

  roof = corners.map(corner => corner - point(0.0, height))
  canvas.fill(polygon(roof), 0xe9c4c0)
  for along in [0.3, 0.7] {
    hatch = tail.mix(nose, along) - point(0.0, height)
    canvas.fill(disc(hatch, 0.45), 0xd9a5aa)
  }
}

fn draw_wall(edit canvas: Picture, from: Point, to: Point, is_side: Bool) {
  length = (to - from).length()
  canvas.fill(on_wall(box(0.0, -height - 0.05, length, height - 0.35), from, to), palette.dusty_red)
  windows = if is_side { 5 } else { 1 }
  spacing = (length - 0.4) / F64(windows)
  for i in 0..windows {
    pane = box(0.35 + F64(i) * spacing, 0.4 - height, spacing - 0.3, 1.4)
    canvas.fill(on_wall(pane, from, to), palette.lamplight)
  }

  for along in [0.2, 0.8] {
    hub = point(length * along, -0.45)
    if is_side { canvas.fill(on_wall(disc(hub, 0.62), from, to), palette.ink) }
    spot = if is_side { hub } else { hub - point(0.0, 0.5) }
    canvas.fill(on_wall(disc(spot, 0.22), from, to), palette.lamplight)
  }
}

// Stands a shape upright, with its x axis along the foot of a wall.
fn on_wall(shape: Shape, from: Point, to: Point) -> Shape {
  along = (to - from).normalize_or_zero()
  shape.mapped(p => from + along * p.x + point(0.0, p.y))
}
