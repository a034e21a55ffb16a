// The couple and their neighbors. Each is drawn facing right, with their feet at the origin.
import math { pi, tau }
import ./palette
import ./picture { Color, Picture }
import ./shapes { Point, arch, box, disc, line, oval, point, polygon, ring, stroke }
import ./sounds { Sound }
import ./walk

data Person { coat: Color, skin: Color, hair: Color, height: F64 = 4.3 }

const her = Person { coat: 0xf2e3dc, skin: 0xd99c7c, hair: 0xe4e2f4, height: 4.7 }
const him = Person { coat: 0x4fa59b, skin: 0xa9705a, hair: 0xd0cfe4, height: 5.1 }

pub const his_lips = point(0.62, -4.28)

fn Person.head(self) -> Point { point(0.0, 0.58 - @height) }
fn Person.shoulder(self) -> Point { point(0.0, 1.6 - @height) }

// `stride` is how far each foot is from the middle, and `hand` is where the near arm reaches.
fn Person.draw(self, edit canvas: Picture, stride: F64, hand: Point) {
  canvas.fill(oval(point(0.0, 0.0), 1.0, 0.22), palette.ink, 0.35)
  for side in [-1.0, 1.0] {
    heel = point(side * (0.2 + stride), -0.1)
    canvas.fill(stroke([point(side * 0.2, -1.4), heel, heel + point(0.25, 0.0)], 0.26), palette.ink)
  }

  coat = shapes.arc(@shoulder(), 0.52, pi, tau) + [point(0.82, -1.1), point(-0.82, -1.1)]
  canvas.fill(polygon(coat), @coat)
  canvas.fill(disc(@head() + point(-0.08, -0.07), 0.57), @hair)
  canvas.fill(disc(@head() + point(0.08, 0.07), 0.46), @skin)
  canvas.fill(disc(@head() + point(0.53, 0.04), 0.1), @skin)
  canvas.fill(disc(@head() + point(0.29, -0.04), 0.055), palette.ink)
  canvas.fill(line(@shoulder(), hand, 0.3), picture.mix(@coat, palette.ink, 0.2))
  canvas.fill(disc(hand, 0.18), @skin)
}

fn stride(tick: F64) -> F64 {
  progress = walk.progress(tick)
  (progress * pi * 30.0).sin() * 0.42
}

// She reaches back for his hand, or covers her ear, or has turned to face him.
pub table Pose | hand: Point {
  walking      | point(-1.1, -2.2)
  wincing      | point(-0.1, -3.95)
  turned       | point(1.1, -2.2)
}

pub fn draw_her(edit canvas: Picture, tick: F64, pose: Pose) {
  head = her.head()
  canvas.fill(disc(head + point(-0.55, -0.42), 0.3), her.hair)
  her.draw(edit canvas, stride(tick), pose.hand)
  flutter = point(-1.0, 0.95 + (tick * 0.3).sin() * 0.12)
  canvas.fill(
    stroke([head + point(0.32, 0.66), head + point(-0.35, 0.62), head + flutter], 0.28),
    0xd9485f,
  )

  // The hearing aid, and her smile.
  canvas.fill(stroke(shapes.arc(head + point(-0.12, 0.08), 0.17, 2.0, 4.7), 0.11), 0x5f6aa6)
  if pose == :turned {
    canvas.fill(stroke(shapes.arc(head + point(0.36, 0.12), 0.2, 1.1, 2.7), 0.05), palette.ink)
  }
}

// His lips are pursed in every frame, for anyone who looks closely.
pub fn draw_him(edit canvas: Picture, tick: F64) {
  him.draw(edit canvas, -stride(tick), point(1.1, -2.05))
  brim = him.head() + point(0.0, -0.22)
  canvas.fill(polygon(shapes.arc(brim, 0.6, pi, tau)), 0x9aa3d6)
  canvas.fill(line(brim - point(0.55, 0.0), brim + point(0.85, 0.0), 0.13), 0x9aa3d6)
  canvas.fill(disc(his_lips - point(0.12, 0.0), 0.12), him.skin)
  canvas.fill(disc(his_lips - point(0.12, 0.0), 0.06), palette.ink)
}

// Whoever makes a sound, moving in time with it. The buses and the whistler are drawn elsewhere.
pub fn draw_maker(edit canvas: Picture, sound: Sound, tick: Int) {
  beat = if sound.is_made_at(tick) { 1.0 } else if sound.is_made_at(tick - 1) { 0.5 } else { 0.0 }
  sway = (F64(tick) * 0.26).sin()
  match sound {
    :buses | :whistle => {}
    :dog => draw_dog(edit canvas, beat, sway)
    :sparrows => draw_sparrows(edit canvas, beat)
    :chain => draw_cyclist(edit canvas, F64(tick) * 0.5)
    :bell => {
      hand = point(1.0, -3.2 - beat * 0.4)
      Person { coat: 0x34346e, skin: 0xe3b49c, hair: 0xd0cfe4 }.draw(edit canvas, 0.0, hand)
      canvas.fill(
        arch(point(0.0, 0.85), 0.7, 0.75).placed(hand, 1.0, -beat * 0.7),
        palette.lamplight,
      )
    }
    :cello => {
      hand = point(-0.2 + sway * 0.35, -1.8)
      Person { coat: 0x8d86b8, skin: 0x7c5144, hair: palette.ink }.draw(edit canvas, 0.1, hand)
      for (y, radius) in [(-0.9, 0.7), (-1.85, 0.55)] {
        canvas.fill(disc(point(0.9, y), radius), 0xb5654f)
      }

      canvas.fill(line(point(0.9, 0.0), point(0.9, -3.8), 0.13), palette.ink)
      canvas.fill(line(hand, hand + point(2.1, 0.3), 0.08), palette.paper)
    }
    :hammer => {
      hand = point(0.9, -2.9 + beat * 0.8)
      Person { coat: 0x94566a, skin: 0xe3b49c, hair: 0x583e6e }.draw(edit canvas, 0.1, hand)
      canvas.fill(stroke([point(1.5, 0.0), point(1.5, -1.4), point(2.0, -1.4)], 0.35), palette.ink)
      for part in [box(0.0, -0.06, 0.8, 0.12), box(0.65, -0.3, 0.3, 0.6)] {
        canvas.fill(part.placed(hand, 1.0, beat * 1.1 - 0.9), 0xc3c6e6)
      }
    }
    :cups => {
      hand = point(1.0, -2.7)
      Person { coat: 0x34346e, skin: 0xc48a68, hair: palette.ink }.draw(edit canvas, 0.0, hand)
      canvas.fill(line(hand + point(-0.3, -0.2), hand + point(1.0, -0.2), 0.1), 0xc3c6e6)
      for x in [0.0, 0.65] {
        canvas.fill(
          polygon(shapes.arc(hand + point(x, -0.55 - beat * 0.1), 0.28, 0.0, pi)),
          palette.paper,
        )
      }
    }
    :scissors => {
      hand = point(1.0, -3.0)
      Person { coat: 0xc3c6e6, skin: 0x8f5f4c, hair: palette.ink }.draw(edit canvas, 0.0, hand)
      for side in [-1.0, 1.0] {
        blade = line(point(-0.2, 0.0), point(0.8, 0.0), 0.1)
        canvas.fill(blade.placed(hand, 1.0, side * (0.45 - beat * 0.4) - 0.6), palette.paper)
      }
    }
    :watering_can => {
      hand = point(0.9, -2.2 + sway * 0.1)
      Person { coat: 0x558a8d, skin: 0xe3b49c, hair: 0xb5654f }.draw(edit canvas, 0.0, hand)
      canvas.fill(box(hand.x - 0.2, hand.y + 0.1, 0.7, 0.6), 0xc3c6e6)
      canvas.fill(line(hand + point(0.4, 0.5), hand + point(1.1, 0.2), 0.13), 0xc3c6e6)
      canvas.fill(disc(point(2.1, -0.85), 0.45), palette.blossom)
      canvas.fill(box(1.75, -0.6, 0.7, 0.6), 0xb5654f)
    }
    :paper_bag => {
      for y in [-0.9, -1.5, -2.0] {
        canvas.fill(line(point(-1.8, y), point(1.8, y), 0.28), 0x94688f)
      }

      for x in [-1.5, 1.5] {
        canvas.fill(line(point(x, 0.0), point(x, -2.0), 0.18), palette.ink)
      }

      hand = point(0.7, -1.7)
      Person { coat: 0x7fa3d6, skin: 0x8f5f4c, hair: palette.ink, height: 3.4 }.draw(
        edit canvas,
        0.0,
        hand,
      )
      canvas.fill(box(-0.1, -0.6, 0.8, 0.95).placed(hand, 1.0, beat * 0.3), 0xd9b29a)
    }
  }
}

fn draw_dog(edit canvas: Picture, beat: F64, wag: F64) {
  fur: Color = 0xd9b29a
  for x in [-0.7, 0.6] { canvas.fill(line(point(x, -0.1), point(x, -0.9), 0.25), fur) }
  canvas.fill(line(point(-0.6, -0.95), point(0.5, -0.95), 0.7), fur)
  canvas.fill(line(point(-0.8, -1.1), point(-1.2 + wag * 0.25, -1.8), 0.16), fur)
  head = point(0.8, -1.5)
  nose = head + point(0.55, 0.1 - beat * 0.4)
  canvas.fill(line(head, nose, 0.55), fur)
  canvas.fill(disc(nose + point(0.22, -0.08), 0.11), palette.ink)
  canvas.fill(line(head + point(-0.1, -0.15), head + point(-0.3, 0.3), 0.28), 0x7c5144)
}

fn draw_sparrows(edit canvas: Picture, beat: F64) {
  for body in [point(-0.9, -0.3 - beat * 0.3), point(0.8, 0.1)] {
    canvas.fill(
      polygon(shapes.arc(body, 0.38, -0.3, pi - 0.3) + [body + point(-0.7, -0.2)]),
      0xc9a08e,
    )
    canvas.fill(disc(body + point(0.27, -0.15), 0.2), 0xc9a08e)
    canvas.fill(line(body + point(0.45, -0.15), body + point(0.58, -0.12), 0.07), palette.ink)
  }
}

fn draw_cyclist(edit canvas: Picture, crank: F64) {
  (back, front, pedals) = (point(-1.2, -0.8), point(1.3, -0.8), point(0.0, -0.8))
  (saddle, bars) = (point(-0.4, -2.0), point(0.9, -2.4))
  for hub in [back, front] { canvas.fill(ring(hub, 0.82, 0.66), 0xc3c6e6) }
  canvas.fill(stroke([front, bars, pedals, back, saddle, pedals], 0.13), 0xcf7f8c)
  foot = pedals + shapes.direction(crank) * 0.35
  canvas.fill(stroke([saddle, saddle.mix(foot, 0.5) + point(0.5, -0.2), foot], 0.26), palette.ink)
  canvas.fill(line(saddle - point(0.0, 0.2), point(0.0, -3.1), 0.8), 0x7fa3d6)
  canvas.fill(line(point(0.0, -3.1), bars, 0.25), 0x7fa3d6)
  canvas.fill(disc(point(0.3, -3.85), 0.44), 0xc48a68)
  canvas.fill(polygon(shapes.arc(point(0.27, -3.95), 0.52, pi, tau)), 0xcf7f8c)
}
