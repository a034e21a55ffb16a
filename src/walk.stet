// The walk's clock, and where everybody is at each moment of it. It's the same walk every week.
import ./shapes { Point, point }
import ./street

// A tick is the time of one frame.
pub const ticks_per_second = 12
pub const ticks = 240

// No fitting has more walks than this.
pub const max_weeks = 10

// The street has been awake for this many ticks when a walk begins.
pub const lead_in = 60

// Between one walk and the next, the light and the sound dip for this many ticks on each side.
pub const dip_ticks = 7.0

pub type Week = Int where 1 <= it <= max_weeks
pub type Tick = Int where 0 <= it < ticks
pub type Frame = Int where 0 <= it < max_weeks * ticks

// A moment in the film. The tick is negative during the lead-in.
pub data Time { week: Week, tick: Int }

pub fn Time.of_frame(frame: Frame) -> Time {
  // The frames run through each walk in turn, with 240 in each.
  claim 0 <= result.tick < 240 and (result.week - 1) * 240 + result.tick == frame

  Time { week: frame / ticks + 1, tick: frame % ticks }
}

// A walk's last frame. Every note that reaches her on that walk has done so by then.
pub fn Time.end_of(week: Week) -> Time { Time { week, tick: ticks - 1 } }

// Every `step`th frame of one week, or of a whole film of `weeks` walks.
pub fn frames(weeks: Week, week: Week?, step: Int) -> List<Frame> {
  require step >= 1

  (first, count) = if week is some(chosen) {
    ((chosen - 1) * ticks, ticks)
  } else {
    (0, weeks * ticks)
  }

  var numbers = List<Frame>()
  for offset in 0..count {
    if offset % step == 0 { numbers.push(first + offset) }
  }

  numbers
}

// The number of frames from an earlier moment to this one.
pub fn Time.since(self, earlier: Time) -> Int {
  (@week - earlier.week) * ticks + @tick - earlier.tick
}

// From their door, along the pavement, over the square and the crossing, to the bakery.
const footpath = [
  point(19.0, 37.8),
  point(44.0, 37.8),
  point(49.0, 36.2),
  point(53.0, 32.5),
  point(56.5, 26.0),
  point(57.5, 19.0),
  point(59.5, 17.4),
  point(67.0, 17.4),
]

const sets_off = 6.0
const arrives = 208.0

// How much of the walk is behind them, from 0 to 1.
pub fn progress(tick: F64) -> F64 { ((tick - sets_off) / (arrives - sets_off)).clamp(0.0, 1.0) }

pub fn her_place(tick: F64) -> Point {
  legs = List.filled_by(footpath.size - 1, i => (footpath[i + 1] - footpath[i]).length())
  var left = progress(tick) * legs.sum()
  for i, leg in legs {
    if left < leg { return footpath[i].mix(footpath[i + 1], left / leg) }
    left -= leg
  }

  footpath[legs.size]
}

pub fn his_place(tick: F64) -> Point { her_place(tick) - point(2.2, 0.15) }

// `start` is how far along the route the bus is when a walk begins.
pub table Bus | start: F64 {
  first       | 32.0
  second      | 150.0
}

// `ahead` is a distance along the route from the middle of the bus.
pub fn Bus.place(self, tick: F64, ahead: F64 = 0.0) -> Point {
  street.on_route(@start + tick * 0.33 + ahead)
}

// The postwoman rides along the towpath.
pub fn bicycle_place(tick: F64) -> Point { point(78.0 - tick * 0.29, 46.2) }

// A boy sits in the square with a bag of buns.
pub const bench = point(61.5, 33.5)

// The sparrows keep to the tree in the square, the house with the nest and the bakery's garden.
pub const perches = [point(42.5, 32.5), point(24.5, 35.5), point(81.5, 15.5)]

test "they walk from home to the bakery" {
  expect (her_place(0.0) - street.House.home.door()).length() < 5.0
  expect (her_place(F64(ticks - 1)) - street.House.bakery.door()).length() < 7.0
}

test "they keep to open ground, and no bus comes near them" {
  for step in -lead_in..ticks {
    tick = F64(step)
    for walker in [her_place(tick), his_place(tick)] {
      expect street.Cell.at(walker).is_open()
      for bus in Bus.all {
        for ahead in -5..=5 { expect (bus.place(tick, F64(ahead)) - walker).length() > 3.0 }
      }
    }
  }
}
