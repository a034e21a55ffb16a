// The shape and colors of each sound. The higher the sound, the smaller and sharper its shape.
import math { pi, tau }
import ./palette
import ./picture { Color }
import ./shapes { Shape, arc, box, disc, point, polygon, ring, stroke }
import ./sounds { Sound }

// The shape lies around the origin, and reaches about 1 from it.
pub fn shape(sound: Sound) -> Shape {
  origin = point(0.0, 0.0)
  match sound {
    :buses | :whistle => disc(origin, 1.0)
    :bell => ring(origin, 1.0, 0.78)
    :cello => stroke(
      List.filled_by(17, i => point(F64(i) / 8.0 - 1.0, (F64(i) * tau / 16.0).sin() * 0.36)),
      0.4,
    )
    :dog => polygon(arc(point(0.0, 0.45), 1.0, pi, tau))
    :hammer => box(-0.72, -0.72, 1.44, 1.44)
    :sparrows => polygon([point(0.0, -1.15), point(0.85, 0.7), point(-0.85, 0.7)])
    :chain =>
      stroke(List.filled_by(5, i => point(F64(i) * 0.5 - 1.0, F64(i % 2) * 0.7 - 0.35)), 0.26)
    :cups => star(4, 0.36)
    :scissors => star(4, 0.2).placed(origin, 1.15, pi / 4.0)
    :watering_can => polygon(arc(point(0.0, 0.35), 0.6, -0.4, pi + 0.4) + [point(0.0, -1.1)])
    :paper_bag =>
      polygon([point(-0.9, -0.3), point(0.7, -0.55), point(0.9, 0.35), point(-0.7, 0.55)])
  }
}

fn star(points: Int, waist: F64) -> Shape {
  polygon(List.filled_by(points * 2, i => {
    shapes.direction(F64(i) * pi / F64(points)) * if i % 2 == 0 { 1.15 } else { waist }
  }))
}

// Its hue is within 30 degrees of pure yellow's.
spec fn has_yellow_hue(paint: Color) -> Bool {
  (red, green, blue) = (Int(paint) / 65536 % 256, Int(paint) / 256 % 256, Int(paint) % 256)
  (red - green).abs() < min(red, green) - blue
}

// A sound's shapes take its colors in turn.
pub fn color(sound: Sound, turn: Int) -> Color {
  // Yellow is the whistle's alone.
  claim (result == palette.yellow) == (sound == :whistle)

  // No other sound's color comes near it. A yellow has far more green than blue.
  claim if sound != :whistle { Int(result) / 256 % 256 - Int(result) % 256 <= 80 }

  // The whistle's color has a yellow's hue, and no other does, however pale or dark.
  claim has_yellow_hue(result) == (sound == :whistle)

  (first, second, third) = match sound {
    :buses => (palette.coral, palette.rose, palette.blue)
    :bell => (palette.white, palette.rose, palette.white)
    :cello => (palette.violet, palette.rose, palette.violet)
    :dog => (palette.red, palette.coral, palette.red)
    :hammer => (palette.orange, palette.orange, palette.white)
    :sparrows => (palette.mint, palette.mint, palette.mint)
    :chain => (palette.cyan, palette.cyan, palette.cyan)
    :cups => (palette.white, palette.white, palette.rose)
    :scissors => (palette.magenta, palette.white, palette.magenta)
    :watering_can => (palette.cyan, palette.blue, palette.white)
    :paper_bag => (palette.magenta, palette.orange, palette.cyan)
    :whistle => (palette.yellow, palette.yellow, palette.yellow)
  }

  match turn.floor_mod(3) {
    0 => first
    1 => second
    else => third
  }
}
