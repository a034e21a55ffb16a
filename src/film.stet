// Puts a frame together.
import ./houses
import ./picture { Picture }
import ./raster { Image }
import ./scenery
import ./street { House }
import ./walk { Time }

pub type Width = Int where 16 <= it <= 16384, "a width is from 16 to 16384 pixels"

// Something that stands on the ground. The larger `foot` is, the nearer it stands.
data Prop { foot: F64, drawing: Picture }

fn prop(foot: F64, draw: fn(edit Picture)) -> Prop {
  var drawing = Picture {}
  draw(edit drawing)
  Prop { foot, drawing }
}

fn scene(now: Time) -> Picture {
  var canvas = Picture {}
  scenery.draw_sky(edit canvas, now)
  scenery.draw_ground(edit canvas, now)

  var props = List<Prop>()
  for house in House.all {
    props.push(prop(house.door().y, (edit part) => houses.draw(edit part, house)))
  }

  for tree in scenery.trees {
    props.push(prop(tree.foot.y, (edit part) => tree.draw(edit part, now.week)))
  }

  props.sort_by(standing => standing.foot)
  for standing in take props { canvas.marks.append(standing.drawing.marks) }
  canvas
}

pub fn frame(now: Time, width: Width) -> Image {
  height = width * street.rows / street.columns
  raster.paint(scene(now), width, height, F64(width) / F64(street.columns))
}
