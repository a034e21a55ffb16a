// The camera shows the whole street. It trembles when she's overwhelmed, and in the last week it
// draws close enough to see the whistle.
import ./shapes { Point, point }
import ./street
import ./walk { Time }

const whole_view = point(F64(street.columns), F64(street.rows))
const closest_zoom = 3.4

pub data View { top_left: Point, zoom: F64 }

pub fn View.at(now: Time, strain: F64, is_last_walk: Bool) -> View {
  tick = F64(now.tick)
  closeness = if is_last_walk { shapes.ease((tick - 20.0) / 190.0) } else { 0.0 }
  zoom = closest_zoom.pow(closeness)

  // This looks at an average of where she has been, so that it doesn't jerk when she turns.
  var subject = point(1.0, -2.6)
  for step in -10..10 { subject += walk.her_place(tick + F64(step) * 2.0) / 20.0 }
  size = whole_view / zoom
  top_left = (subject - size / 2.0).max(point(0.0, 0.0)).min(whole_view - size)
  tremble = point((tick * 2.1).sin(), (tick * 1.7).cos()) * 0.14 * strain.powi(3)
  View { top_left: top_left + tremble, zoom }
}

// Where a place in the street appears in the frame.
pub fn View.project(self, place: Point) -> Point { (place - @top_left) * @zoom }

test "the camera is still until the last week, unless it's all too much" {
  expect View.at(Time { week: each(1..=9), tick: 200 }, 0.0, false)
    == View { top_left: point(0.0, 0.0), zoom: 1.0 }
}

test "she stays well inside the frame as it closes in" {
  for tick in 0..walk.ticks {
    seen = View.at(Time { week: 7, tick }, 0.0, true).project(walk.her_place(F64(tick)))
    expect 15.0 < seen.x < 81.0 and 15.0 < seen.y < 45.0
  }
}
