// One small surprise for each walk. They're all silent, so that only her hearing changes.
import math { pi, tau }
import ./palette
import ./picture { Picture }
import ./shapes { Point, arc, box, disc, line, oval, point, polygon, stroke }
import ./walk { Time }

// Each is drawn around the origin, begins at `start`, and drifts by `drift` during the walk. `foot`
// is the row that it stands on, which decides what hides it.
pub table Surprise | start: Point      | drift: Point      | foot: F64 {
  swans            | point(58.0, 49.6) | point(14.0, 0.0)  | 49.0
  balloon          | point(8.0, 5.0)   | point(7.0, -1.4)  | 1.0
  cat              | point(31.5, 23.8) | point(3.0, 0.0)   | 35.5
  umbrella         | point(30.0, 4.0)  | point(52.0, -1.0) | 60.0
  paper_boats      | point(20.0, 49.6) | point(22.0, 0.0)  | 49.0
  rainbow          | point(51.0, 12.5) | point(0.0, 0.0)   | 1.0
  snail            | point(73.5, 17.6) | point(-1.2, 0.0)  | 17.6
}

// The snail is kept for the close-up, and the other walks take the rest in turn.
pub fn Surprise.of(now: Time, is_last_walk: Bool) -> Surprise {
  if is_last_walk { :snail } else { Surprise.all[(now.week - 1) % (Surprise.all.size - 1)] }
}

pub fn Surprise.draw(self, edit canvas: Picture, now: Time) {
  sway = (F64(now.tick) * 0.12).sin()
  var sketch = Picture {}
  match self {
    :swans => {
      draw_swan(edit sketch, point(0.0, 0.0), 1.0)
      for i in 1..=3 {
        draw_swan(edit sketch, point(-1.2 - F64(i) * 1.9, sway * 0.06), 0.42)
      }
    }
    :balloon => {
      for side in [-1.0, 1.0] {
        sketch.fill(line(point(side * 1.2, -0.6), point(side * 0.3, 1.2), 0.08), palette.ink)
      }

      stripes = [(1.7, palette.dusty_red), (1.1, palette.paper), (0.45, palette.dusty_red)]
      for (half_width, color) in stripes {
        sketch.fill(oval(point(0.0, -1.5), half_width, 1.8), color)
      }

      sketch.fill(box(-0.4, 1.1, 0.8, 0.55), 0x7c5144)
    }
    :cat => draw_cat(edit sketch, sway)
    :umbrella => {
      handle = stroke([point(0.0, -1.7)] + arc(point(-0.3, 1.3), 0.3, 0.0, pi), 0.13)
      sketch.fill(handle.placed(point(0.0, sway), 1.0, sway * 0.5), palette.ink)
      sketch.fill(
        polygon(arc(point(0.0, 0.0), 1.5, pi, tau)).placed(point(0.0, sway), 1.0, sway * 0.5),
        palette.ink,
      )
    }
    :paper_boats => {
      hull = polygon([point(-1.2, -0.55), point(1.2, -0.55), point(0.7, 0.0), point(-0.7, 0.0)])
      sail = polygon([point(-0.55, -0.5), point(0.0, -1.4), point(0.55, -0.5)])
      for i in 0..3 {
        place = point(F64(i) * -3.6, F64(i % 2) * 0.5)
        sketch.fill(sail.placed(place, 1.0, sway * 0.12), 0xc3c6e6)
        sketch.fill(hull.placed(place, 1.0, sway * 0.12), palette.paper)
      }
    }
    :rainbow => {
      // It has no yellow band. That color hasn't come back yet.
      for band, color in [palette.coral, palette.rose, palette.mint, palette.blue, palette.violet] {
        outer = 12.2 - F64(band) * 0.55
        center = point(0.0, 0.0)
        sketch.fill(
          polygon(arc(center, outer, pi, tau) + arc(center, outer - 0.55, tau, pi)),
          color,
          0.6,
        )
      }
    }
    :snail => {
      sketch.fill(stroke([point(0.45, 0.0), point(-0.4, 0.0), point(-0.5, -0.22)], 0.15), 0xd9b29a)
      for lean in [-0.15, 0.07] {
        sketch.fill(line(point(-0.5, -0.25), point(-0.5 + lean, -0.5), 0.04), 0xd9b29a)
      }

      sketch.fill(disc(point(0.05, -0.3), 0.3), 0xb5654f)
      sketch.fill(shapes.ring(point(0.05, -0.3), 0.17, 0.1), 0xd9b29a)
    }
  }

  place = @start + @drift * F64(now.tick) / F64(walk.ticks)
  canvas.overlay(sketch, p => place + p)
}

fn draw_swan(edit canvas: Picture, place: Point, size: F64) {
  body = polygon(arc(point(0.0, -0.9), 1.2, 0.0, 2.7) + [point(-1.7, -1.4)])
  neck = stroke([point(0.9, -0.7)] + arc(point(1.15, -2.1), 0.35, pi, tau), 0.34)
  canvas.fill(line(point(1.55, -2.05), point(1.9, -1.8), 0.16).placed(place, size), 0xcf7f8c)
  for part in [body, neck] { canvas.fill(part.placed(place, size), palette.paper) }
}

fn draw_cat(edit canvas: Picture, sway: F64) {
  for x in [-0.55 + sway * 0.15, 0.5 - sway * 0.15] {
    canvas.fill(line(point(x, 0.0), point(x, -0.7), 0.2), palette.paper)
  }

  canvas.fill(line(point(-0.5, -0.75), point(0.45, -0.75), 0.55), palette.paper)
  canvas.fill(
    stroke([point(-0.7, -0.8), point(-1.0, -1.3), point(-0.95 + sway * 0.3, -1.9)], 0.16),
    palette.paper,
  )
  canvas.fill(disc(point(0.85, -1.15), 0.36), palette.paper)
  ears = [
    point(0.5, -1.15),
    point(0.52, -1.75),
    point(0.85, -1.4),
    point(1.18, -1.75),
    point(1.2, -1.15),
  ]
  canvas.fill(polygon(ears), palette.paper)
}

test "each week has its own surprise, which stays in the picture" {
  now = Time { week: each(1..=7), tick: each(0, 239) }
  surprise = Surprise.of(now, now.week == 7)
  expect Surprise.all.size == 7 and surprise == Surprise.all[now.week - 1]
  var canvas = Picture {}
  surprise.draw(edit canvas, now)
  corners = canvas.marks.flat_map(mark => mark.shape.outlines[0])
  expect not corners.is_empty() and corners.all(p => 0.0 < p.x < 96.0 and 0.0 < p.y < 50.8)
}
