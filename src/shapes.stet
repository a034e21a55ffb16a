// Flat shapes. Each is a list of closed outlines, so the painter has only one thing to fill.
import math { pi, tau }
import vectors

// x runs to the right, and y runs down.
pub type Point = vectors.Vec2<F64>

pub fn point(x: F64, y: F64) -> Point { vectors.vec2(x, y) }

// The point at distance 1 from the origin. An angle of 0 is to the right, and angles go clockwise.
pub fn direction(angle: F64) -> Point { point(angle.cos(), angle.sin()) }

// Goes gently from 0 to 1 as `amount` does, and stays there beyond the ends.
pub fn ease(amount: F64) -> F64 {
  part = amount.clamp(0.0, 1.0)
  part * part * (3.0 - 2.0 * part)
}

// Outlines that run the same way around merge, and one that runs the other way cuts a hole.
pub data Shape { outlines: List<List<Point>> }

pub fn polygon(take corners: List<Point>) -> Shape { Shape { outlines: [corners] } }

pub fn box(left: F64, top: F64, width: F64, height: F64) -> Shape {
  right = left + width
  bottom = top + height
  polygon([point(left, top), point(right, top), point(right, bottom), point(left, bottom)])
}

// Points along a circle, from one angle to another. A larger circle gets more of them.
pub fn arc(center: Point, radius: F64, from: F64, to: F64) -> List<Point> {
  steps = ((to - from).abs() * (3.0 + radius * 3.0)).to_int_clamped(2, 120)
  List.filled_by(
    steps + 1,
    i => center + direction(from + (to - from) * F64(i) / F64(steps)) * radius,
  )
}

pub fn disc(center: Point, radius: F64) -> Shape { polygon(arc(center, radius, 0.0, tau)) }

pub fn oval(center: Point, half_width: F64, half_height: F64) -> Shape {
  disc(point(0.0, 0.0), half_width).mapped(p => center + point(p.x, p.y * half_height / half_width))
}

pub fn ring(center: Point, outer: F64, inner: F64) -> Shape {
  Shape { outlines: [arc(center, outer, 0.0, tau), arc(center, inner, tau, 0.0)] }
}

// A box with a round top, which stands with the middle of its base on `foot`.
pub fn arch(foot: Point, width: F64, height: F64) -> Shape {
  radius = width / 2.0
  var corners = arc(foot - point(0.0, height - radius), radius, pi, tau)
  corners.push(foot + point(radius, 0.0))
  corners.push(foot - point(radius, 0.0))
  polygon(corners)
}

// A line through some points, with round ends and corners.
pub fn stroke(points: [Point], width: F64) -> Shape {
  var outlines = List<List<Point>>()
  for i in 1..points.size {
    along = points[i] - points[i - 1]
    side = along.y.atan2(along.x) + pi / 2.0
    back = arc(points[i - 1], width / 2.0, side, side + pi)
    outlines.push(back + arc(points[i], width / 2.0, side + pi, side + tau))
  }

  Shape { outlines }
}

pub fn line(from: Point, to: Point, width: F64) -> Shape { stroke([from, to], width) }

pub fn Shape.mapped(self, move: fn(Point) -> Point) -> Shape {
  Shape { outlines: @outlines.map(outline => outline.map(p => move(p))) }
}

// Scales and turns a shape that was drawn around the origin, and moves it to `center`.
pub fn Shape.placed(self, center: Point, scale: F64, angle: F64 = 0.0) -> Shape {
  turn = direction(angle)
  @mapped(p => center + p.rotate(turn) * scale)
}
