// A sound that she has learned lives on its own doorway, as a neat arch of its shapes.
import math { pi }
import ./houses
import ./motifs
import ./palette
import ./picture { Picture }
import ./shapes { Point, point }
import ./sounds { Sound }
import ./story { Story }
import ./walk { Time }

const places = 11
const arch_radius = 2.25
const arch_center = point(0.0, houses.door_width / 2.0 - houses.door_height)

// A place in the arch, from the doorstep. A shape there is turned by `angle` to point outward.
data Place { offset: Point, angle: F64 }

// Two places go up the left side, seven go over the top, and two go down the right.
fn place(number: Int) -> Place {
  over_top = number.clamp(2, 8)
  angle = F64(over_top - 5) * pi / 6.0
  drop = F64((number - over_top).abs()) * 1.17
  Place {
    offset: arch_center + shapes.direction(angle - pi / 2.0) * arch_radius + point(0.0, drop),
    angle,
  }
}

// What has reached the doorway, and the shapes that are still on their way there.
pub data Pattern { on_wall: Picture = Picture {}, in_air: Picture = Picture {} }

// While she learns a sound, its shapes fly one by one from where she heard it to their places.
// After that, a swell runs around the arch whenever she hears it.
pub fn draw(story: Story, sound: Sound, now: Time) -> Pattern {
  var pattern = Pattern {}
  house = sound.doorway else return pattern
  lesson = story.lesson(sound) else return pattern
  settled = story.settled(sound, now)
  if settled == 0.0 { return pattern }

  door = house.door()
  backing = shapes.arc(door + arch_center, arch_radius + 0.75, pi, pi * 2.0)
    + [door + point(arch_radius + 0.75, 0.0), door - point(arch_radius + 0.75, 0.0)]
  doorway = shapes.arch(door, houses.door_width + 0.5, houses.door_height + 0.25).outlines[0]
  surround = shapes.Shape { outlines: [backing, doorway.reversed()] }
  pattern.on_wall.fill(surround, palette.ink, settled * 0.62)

  recent = story.heard_so_far(now)
    .filter(heard => heard.sound() == sound and now.tick - heard.arrival.tick < 16)
  for number in 0..places {
    flight = shapes.ease(settled * 2.0 - F64(number) / F64(places))
    if flight == 0.0 { continue }
    swell = recent
        .map(heard => 1.0 - (F64(now.tick - heard.arrival.tick - number - 2) / 2.5).abs())
        .max()
      else 0.0
    home = place(number)
    center = lesson.arrival.note.source().mix(door + home.offset, flight)
      - point(0.0, (flight * pi).sin() * 4.0)
    size =
      0.46 * (1.0 + max(swell, 0.0) * 0.25) * min(flight * 6.0, 1.0) + (flight * pi).sin() * 0.6
    edit canvas = if flight < 1.0 { pattern.in_air } else { pattern.on_wall }
    canvas.fill(
      motifs.shape(sound).placed(center, size, home.angle * flight),
      motifs.color(sound, (number - 5).abs()),
    )
  }

  pattern
}
