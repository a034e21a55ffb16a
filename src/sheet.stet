// The whole story on one page: a picture from each walk, and then the film's last frame.
import parallel
import ./caption
import ./film { Width }
import ./lines { Inked, Line }
import ./palette
import ./raster { Image }
import ./story { Story }
import ./walk { Tick, Time, Week }

// One of the sheet's pictures. It's the film's own frame, but for its line.
data Panel { now: Time, line: Inked? }

fn Panel.at(story: Story, now: Time) -> Panel { Panel { now, line: lines.on_sheet(story, now) } }

fn Panel.paint(self, story: Story, width: Width) -> Image {
  var canvas = film.shot(story, @now)
  caption.draw(edit canvas, story, @now, @line)
  film.paint(canvas, width)
}

// The moment of a walk that best shows what its line is about.
table best_tick(line: Line) -> Tick {
  :buses     => 40
  :cello     => 160
  :sparrows  => 120
  :too_much  => 150
  :one_thing => 138
  :own_door  => 170
  :whistle   => 105
}

// A walk at its line's best moment, or as the line comes true if that's later. A walk with no line
// is shown halfway through.
fn telling_panel(story: Story, week: Week) -> Panel {
  line = Line.of(story, week)
    else return Panel { now: Time { week, tick: walk.ticks / 2 }, line: none }
  now = Time { week, tick: line.first_true_tick(story, week, best_tick(line)) }

  // The last line is kept for the last frame, which comes next, so that it's still a surprise.
  if line == :whistle { Panel { now, line: none } } else { Panel.at(story, now) }
}

// A moment from each walk, and the last frame. The moment is `at`, or else each walk's own.
fn panels(story: Story, at: Tick? = none) -> List<Panel> {
  spec weeks = story.aid.last_week()
  claim result.size == weeks + 1 and result[weeks].now == Time { week: weeks, tick: 239 }
  claim if at is some(tick) {
    every i in 0..weeks { result[i].now == Time { week: i + 1, tick } }
  }

  last = story.aid.last_week()
  walks = List.filled_by(last, i => match at {
    some(tick) => Panel.at(story, Time { week: i + 1, tick })
    none => telling_panel(story, i + 1)
  })

  walks + [Panel.at(story, Time.end_of(last))]
}

// The pictures are two to a row, and each is `width` wide.
pub fn paint(story: Story, width: Width, at: Tick? = none) -> Image {
  pictures = parallel.map(panels(story, at), panel => panel.paint(story, width))
  raster.tile(pictures, 2, width / 48, palette.paper)
}
