// Puts a frame together.
import ./blooms
import ./buses
import ./camera { View }
import ./caption
import ./doorways
import ./houses
import ./lines
import ./palette
import ./people
import ./picture { Picture }
import ./raster { Image }
import ./scenery
import ./shapes { Point, point }
import ./sounds { Sound }
import ./story { Story }
import ./street { House }
import ./surprises { Surprise }
import ./walk { Bus, Time }

pub type Width = Int where 16 <= it <= 7680, "a width is from 16 to 7680 pixels"

// Something that stands on the ground. The larger `foot` is, the nearer it stands.
data Prop { foot: F64, drawing: Picture }

fn prop(foot: F64, draw: fn(edit Picture)) -> Prop {
  var drawing = Picture {}
  draw(edit drawing)
  Prop { foot, drawing }
}

// A figure that's drawn around the origin, stood at a place. It faces left if `facing` is -1.
fn figure(place: Point, facing: F64, draw: fn(edit Picture)) -> Prop {
  sketch = prop(0.0, draw).drawing
  prop(place.y, (edit part) => part.overlay(sketch, p => place + point(p.x * facing, p.y)))
}

fn her_pose(story: Story, now: Time) -> people.Pose {
  if story.strain(now) > 0.9 { return :wincing }
  if story.is_last_walk(now) and walk.progress(F64(now.tick)) == 1.0 { :turned } else { :walking }
}

// The lower terrace hides nothing on this side of the far road, so it's painted as if it stood at
// that road's curb. Then a disc can come after its houses, but before the trees and people that
// stand beside them.
fn foot_of(house: House) -> F64 { min(house.door().y, street.far_road_curb) }

fn props(story: Story, now: Time) -> List<Prop> {
  tick = F64(now.tick)
  var standing = List<Prop>()
  for house in House.all {
    standing.push(prop(foot_of(house), (edit part) => houses.draw(edit part, house)))
  }

  for tree in scenery.trees {
    standing.push(prop(tree.foot.y, (edit part) => tree.draw(edit part, now.week)))
  }

  for bus in Bus.all {
    standing.push(prop(bus.place(tick).y, (edit part) => buses.draw(edit part, bus, tick)))
  }

  for sound in Sound.all {
    if sound.doorway is some(house) {
      pattern = doorways.draw(story, sound, now)
      standing.push(Prop { foot: foot_of(house) + 0.05, drawing: pattern.on_wall })

      // Shapes that are still on their way fly over everything.
      standing.push(Prop { foot: F64.infinity(), drawing: pattern.in_air })
    }

    for voice in 0..sound.voices() {
      // The cyclist rides to the left, and the neighbors face away from their doors.
      place = sound.source(voice, tick)
      beat = now.tick - sound.delay(voice)
      standing.push(figure(place, -1.0, (edit part) => people.draw_maker(edit part, sound, beat)))
    }
  }

  surprise = Surprise.of(now, story.is_last_walk(now))
  standing.push(prop(surprise.foot, (edit part) => surprise.draw(edit part, now)))

  pose = her_pose(story, now)
  facing = if pose == :turned { -1.0 } else { 1.0 }
  standing.push(figure(walk.his_place(tick), 1.0, (edit part) => people.draw_him(edit part, tick)))
  standing.push(
    figure(walk.her_place(tick), facing, (edit part) => people.draw_her(edit part, tick, pose))
  )
  standing
}

fn scene(story: Story, now: Time) -> Picture {
  sound = blooms.draw(story, now)
  var canvas = Picture {}
  scenery.draw_sky(edit canvas, now)
  scenery.draw_ground(edit canvas, now)
  canvas.marks.append(sound.ripples.marks)

  // The far discs come just after the upper terrace and its patterns, and the near ones just after
  // the lower. So both pass behind the couple, the buses and the neighbors.
  var standing = props(story, now)
  standing.push(Prop { foot: F64(street.top_row) + 0.1, drawing: sound.far_discs })
  standing.push(Prop { foot: street.far_road_curb + 0.1, drawing: sound.near_discs })
  standing.sort_by(part => part.foot)
  for part in take standing { canvas.marks.append(part.drawing.marks) }
  canvas.marks.append(sound.front.marks)
  canvas
}

// How dark the frame is. The light dips between one walk and the next.
fn darkness(story: Story, now: Time) -> F64 {
  fading_in = if now.week > 1 { 1.0 - F64(now.tick + 1) / walk.dip_ticks } else { 0.0 }
  fading_out = if not story.is_last_walk(now) {
    1.0 - F64(walk.ticks - now.tick) / walk.dip_ticks
  } else {
    0.0
  }

  shapes.ease(max(fading_in, fading_out))
}

// All of a frame but its caption: the scene through the camera, in the light of that moment.
pub fn shot(story: Story, now: Time) -> Picture {
  view = View.at(now, story.strain(now), story.is_last_walk(now))
  var canvas = Picture {}
  canvas.overlay(scene(story, now), place => view.project(place))
  everything = shapes.box(0.0, 0.0, F64(street.columns), F64(street.rows))
  dark = darkness(story, now)
  if dark > 0.0 { canvas.fill(everything, palette.ink, dark) }
  canvas
}

fn compose(story: Story, now: Time) -> Picture {
  var canvas = shot(story, now)
  caption.draw(edit canvas, story, now, lines.in_film(story, now))
  canvas
}

// Turns a picture of the whole street into pixels.
pub fn paint(canvas: Picture, width: Width) -> Image {
  height = width * street.rows / street.columns
  raster.paint(canvas, width, height, F64(width) / F64(street.columns))
}

pub fn frame(story: Story, now: Time, width: Width) -> Image { paint(compose(story, now), width) }
