// A picture is a list of flat colored shapes, with the furthest first.
import ./shapes { Point, Shape }

// Red, green and blue, as in 0xff8000.
pub type Color = u32

pub fn channels(color: Color) -> [u8; 3] {
  [u8.wrap(color >> 16), u8.wrap(color >> 8), u8.wrap(color)]
}

// Goes from `from` to `to` as `amount` goes from 0 to 1.
pub fn blend(from: u8, to: u8, amount: F64) -> u8 {
  u8((F64(from) + (F64(to) - F64(from)) * amount + 0.5).to_int_clamped(0, 255))
}

pub fn mix(from: Color, to: Color, amount: F64) -> Color {
  var mixed: Color = 0
  for i in 0..3 {
    mixed = (mixed <<% 8) | u32(blend(channels(from)[i], channels(to)[i], amount))
  }

  mixed
}

pub data Mark { shape: Shape, color: Color, opacity: F64 }
pub data Picture { marks: List<Mark> = [] }

pub fn Picture.fill(edit self, take shape: Shape, color: Color, opacity: F64 = 1.0) {
  @marks.push(Mark { shape, color, opacity })
}

// Lays another picture over this one, with each of its points moved.
pub fn Picture.overlay(edit self, other: Picture, move: fn(Point) -> Point) {
  for mark in other.marks {
    @fill(mark.shape.mapped(p => move(p)), mark.color, mark.opacity)
  }
}

expect mix(0x000000, 0xff8040, 0.5) == 0x804020
expect mix(0x123456, 0xffffff, 0.0) == 0x123456
