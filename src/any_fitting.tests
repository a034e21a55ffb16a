// These tests draw fittings at random, and check what has to hold whichever one is given.
import random
import ./film { pictures_of }
import ./fitting { fitting_of }
import ./lines { expect_true_lines }
import ./reports { diary }
import ./sheet { expect_telling_sheet }
import ./sounds { Arrival, Sound, Soundscape }
import ./story { Story }
import ./walk { Time }

// The levels lie around the sounds' own, so that each check is sometimes met and sometimes not.
fn draw_rows(edit dice: random.Rng) -> List<[Int; 5]> {
  last = 3 + dice.below(8)
  var rows: List<[Int; 5]> = []
  for week in 1..=last {
    if 1 < week < last and dice.below(2) == 0 { continue }
    ranges = if week == 1 {
      [(10, 96), (64, 120), (58, 120), (55, 120)]
    } else {
      [(10, 120), (10, 68), if week == last { (10, 21) } else { (20, 60) }, (10, 55)]
    }

    var row = [week, 0, 0, 0, 0]
    for i, (least, most) in ranges {
      row[i + 1] = least + dice.below(most - least + 1)
      if rows.last() is some(before) { row[i + 1] = min(row[i + 1], before[i + 1]) }
    }

    rows.push(row)
  }

  rows
}

fn draw_accepted(edit dice: random.Rng) -> (List<[Int; 5]>, Story) {
  loop {
    rows = draw_rows(edit dice)
    story = Story.tell(fitting_of(rows)) catch _ { continue }
    return (rows, story)
  }
}

// The model follows README.md on when she hears a note, when she learns a sound and which fittings
// are refused. It shares only the notes and their levels with the code.
data Model { at_fault: Sound?, settled_at: Map<Sound, Int> }

fn notes_heard(rows: [[Int; 5]], arrivals: [Arrival], week: Int) -> List<Arrival> {
  row = rows.last_where(row => row[0] <= week) else panic("the weeks start at 1")
  arrivals.filter(arrival => {
    sound = arrival.note.sound
    sound.level_after(arrival.way) >= row[1 + Int(sound.pitch)]
  })
}

fn model_of(rows: [[Int; 5]], arrivals: [Arrival]) -> Model {
  last = rows[rows.size - 1][0]
  var first_week = Map<Sound, Int>(), settled_at = Map<Sound, Int>()
  var is_learning = false, free_at = 0
  for week in 1..=last {
    for arrival in notes_heard(rows, arrivals, week) {
      (sound, frame) = (arrival.note.sound, (week - 1) * 240 + arrival.tick)
      _ = first_week.get_or_insert(sound, week)
      if not is_learning or arrival.tick < 0 or frame < free_at { continue }
      if sound == :whistle or settled_at.has(sound) { continue }
      free_at = frame + 30
      settled_at[sound] = free_at
    }

    // Eleven sounds fill her strain, and she never meets one too late in a walk for it to build.
    is_learning = first_week.size >= 11
  }

  others = Sound.all[..11]
  faults = Sound.all.filter(sound => (first_week.get(sound) == 1) != (sound == :buses))
    + Sound.all[11..].filter(sound => first_week.get(sound) != last)
    + others.filter(sound => (first_week.get(sound) else last) >= last)
    + others.filter(sound => (settled_at.get(sound) else 2400) >= (last - 1) * 240)
  Model { at_fault: faults.first(), settled_at }
}

test "a fitting is refused for the sound that the model names, or else she learns as it says" {
  set_time_limit(120s)
  var dice = random.new(each(0..6)), accepted = 0
  arrivals = Soundscape.simulate().arrivals
  for _ in 0..12 {
    rows = draw_rows(edit dice)
    model = model_of(rows, arrivals)
    story = Story.tell(fitting_of(rows)) catch e {
      expect Sound.all.first_where(sound => e.message.contains(sound.title())) == model.at_fault
      expect model.at_fault is not none
      continue
    }

    accepted += 1
    expect model.at_fault is none
    for sound, frame in model.settled_at {
      expect story.settled(sound, Time.of_frame(frame - 1)) < 1.0
      expect story.settled(sound, Time.of_frame(frame)) == 1.0
    }
  }

  expect 0 < accepted < 12
}

test "it's far too much before it's tidy, the whistle comes last, and no line is too soon" {
  set_time_limit(120s)
  var dice = random.new(each(100..116))
  (_, story) = draw_accepted(edit dice)
  var has_been_too_much = false
  for frame in walk.frames(story.aid.last_week(), none, 1) {
    now = Time.of_frame(frame)
    if story.strain(now) == 1.0 { has_been_too_much = true }
    for sound in Sound.all[..11] {
      if story.settled(sound, now) > 0.0 { expect has_been_too_much and story.has_met(sound, now) }
      if story.has_met(:whistle, now) { expect story.settled(sound, now) == 1.0 }
    }

    expect story.has_met(:whistle, now) == story.is_last_walk(now)
  }

  expect_true_lines(story)
  expect_telling_sheet(story)
}

test "changing the later weeks changes no earlier walk's frames, or its lines in the diary" {
  set_time_limit(120s)
  var dice = random.new(each(200..208))
  (rows, story) = draw_accepted(edit dice)
  for kept in 1..story.aid.last_week() {
    // The other fitting turns the aid up as far as it can go, and may end in another week.
    last = if kept <= 6 { kept + 4 } else { 10 }
    var changed = rows.filter(row => row[0] <= kept)
    if kept + 1 < last { changed.push([kept + 1, 10, 10, 21, 10]) }
    changed.push([last, 10, 10, 10, 10])
    other = Story.tell(fitting_of(changed))
    next_entry = "Week {kept + 1}:"
    expect diary(other).cut_text(next_entry).0 == diary(story).cut_text(next_entry).0
    ticks = [0, 9, dice.below(240), 239]
    is_same = pictures_of(other, kept, ticks) == pictures_of(story, kept, ticks)
    expect is_same
  }
}
