// The fronts of the houses.
import math { pi, tau }
import ./lettering
import ./palette
import ./picture { Color, Picture }
import ./shapes { Point, arch, box, disc, line, oval, point, polygon }
import ./street { House }

type Roof = gable | hipped | barrel | stepped | steeple
data Look { wall: Color, tiles: Color, roof: Roof, height: F64 }

table look(house: House) -> Look {
  :depot      => Look { wall: 0x5f6aa6, tiles: 0x3b4580, roof: :barrel, height: 8.6 }
  :chapel     => Look { wall: 0x8d86b8, tiles: 0x4b4482, roof: :steeple, height: 8.6 }
  :cellist    => Look { wall: 0x4f7f93, tiles: 0x313f6e, roof: :hipped, height: 9.6 }
  :barber     => Look { wall: 0x94688f, tiles: 0x94688f, roof: :stepped, height: 9.0 }
  :cafe       => Look { wall: 0x558a8d, tiles: 0x394a78, roof: :gable, height: 8.8 }
  :bakery     => Look { wall: 0xa5667a, tiles: 0x583e6e, roof: :hipped, height: 9.6 }
  :florist    => Look { wall: 0x6f68a5, tiles: 0x3f3f7a, roof: :gable, height: 8.8 }
  :home       => Look { wall: 0xb07f8c, tiles: 0x66456f, roof: :gable, height: 8.6 }
  :nest       => Look { wall: 0x5c78ab, tiles: 0x5c78ab, roof: :stepped, height: 8.8 }
  :cycle_shop => Look { wall: 0x7d649c, tiles: 0x6a6fae, roof: :hipped, height: 8.8 }
  :kennel     => Look { wall: 0x4f8490, tiles: 0x6a6fae, roof: :gable, height: 8.6 }
  :cobbler    => Look { wall: 0x8f7fb0, tiles: 0x66456f, roof: :hipped, height: 9.0 }
}

pub const door_width = 2.2
pub const door_height = 4.0

pub fn draw(edit canvas: Picture, house: House) {
  style = look(house)
  door = house.door()
  half = F64(house.width) / 2.0
  eaves = door - point(0.0, style.height)
  draw_roof(edit canvas, style, eaves, half)
  canvas.fill(box(door.x - half, eaves.y, half * 2.0, style.height), style.wall)
  shade = picture.mix(style.wall, palette.ink, 0.3)
  canvas.fill(box(door.x - half, door.y - 0.6, half * 2.0, 0.6), shade)

  windows = house.width / 3
  for i in 0..windows {
    x = (F64(i) - F64(windows - 1) / 2.0) * 2.8
    is_lit = (i + house.left) % 3 != 1
    draw_window(
      edit canvas,
      eaves + point(x, 2.5),
      style.wall,
      if is_lit { palette.lamplight } else { shade },
    )
  }

  canvas.fill(
    arch(door, door_width + 0.5, door_height + 0.25),
    picture.mix(style.wall, palette.paper, 0.3),
  )
  canvas.fill(arch(door, door_width, door_height), picture.mix(style.wall, palette.ink, 0.72))
  canvas.fill(disc(door + point(0.6, -1.8), 0.13), palette.lamplight)
  if house == :bakery {
    canvas.fill(lettering.write("Bakery", eaves + point(-3.6, -1.75), 1.2), palette.lamplight)
    for side in [-1.0, 1.0] {
      draw_bread_window(edit canvas, door + point(side * 5.0, -1.2))
    }
  }
}

fn draw_roof(edit canvas: Picture, style: Look, eaves: Point, half: F64) {
  (x, y) = (eaves.x, eaves.y + 0.1)
  left = point(x - half - 0.3, y)
  right = point(x + half + 0.3, y)
  match style.roof {
    :gable => {
      canvas.fill(polygon([left, point(x, y - 3.6), right]), style.tiles)
      canvas.fill(disc(point(x, y - 1.4), 0.55), style.wall)
    }
    :hipped => {
      canvas.fill(box(x + half - 3.2, y - 3.5, 1.0, 2.0), style.wall)
      ridge = point(1.7, -2.5)
      canvas.fill(
        polygon([left, left + ridge, right + point(-ridge.x, ridge.y), right]),
        style.tiles,
      )
    }
    :barrel => canvas.fill(oval(point(x, y), half, 2.8), style.tiles)
    :stepped => {
      for step in 1..4 {
        inset = F64(step) * half / 4.0
        canvas.fill(box(x - half + inset, y - F64(step), (half - inset) * 2.0, 1.1), style.tiles)
      }

      canvas.fill(disc(point(x, y - 1.2), 0.55), palette.lamplight)
    }
    :steeple => {
      canvas.fill(polygon([left, point(x, y - 2.6), right]), style.tiles)
      canvas.fill(box(x - 1.4, y - 3.6, 2.8, 3.6), style.wall)
      canvas.fill(
        polygon([point(x - 1.8, y - 3.5), point(x, y - 6.0), point(x + 1.8, y - 3.5)]),
        style.tiles,
      )
      canvas.fill(arch(point(x, y - 0.8), 1.6, 2.2), palette.ink)
      canvas.fill(arch(point(x, y - 1.3), 0.9, 1.1), palette.lamplight)
    }
  }
}

fn draw_window(edit canvas: Picture, sill: Point, bars: Color, glass: Color) {
  canvas.fill(box(sill.x - 0.65, sill.y - 1.7, 1.3, 1.7), glass)
  canvas.fill(box(sill.x - 0.06, sill.y - 1.8, 0.12, 1.9), bars)
  canvas.fill(box(sill.x - 0.7, sill.y - 1.0, 1.4, 0.12), bars)
}

fn draw_bread_window(edit canvas: Picture, sill: Point) {
  canvas.fill(box(sill.x - 1.4, sill.y - 3.4, 2.8, 3.4), 0x583e6e)
  for shelf in [0.2, 1.4] {
    canvas.fill(line(sill - point(1.3, shelf), sill + point(1.3, -shelf), 0.1), 0xa5667a)
    for x in [-0.65, 0.65] {
      canvas.fill(polygon(shapes.arc(sill + point(x, -shelf), 0.55, pi, tau)), 0xd9966f)
    }
  }

  for stripe in 0..5 {
    top = sill + point(F64(stripe - 2) * 0.66, -3.9)
    scallop = arch(point(0.0, 0.0), 0.66, 1.4).placed(top, 1.0, pi)
    canvas.fill(scallop, if stripe % 2 == 0 { 0x7a4a78 } else { 0xc27f8e })
  }
}
