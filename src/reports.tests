import ./story { hearing_only }

// What the diary says that she learned in a week.
fn learned_in_diary(story: Story, week: Week) -> Text {
  text = diary(story)
  entry = text.split_text("Week ").get(week) else panic("every week has an entry")
  entry.cut_text("  Learned: ").1 else ""
}

test "the diary has the cello in the sixth week, if that's when its shapes reach the doorway" {
  story = hearing_only(
    Story.tell(),
    note => note.sound() == :cello and note.week == 5 and note.arrival.tick >= 220,
  )
  expect 0.0 < story.settled(:cello, Time.of_frame(1199)) < 0.7
  expect learned_in_diary(story, 5) == ""
  expect learned_in_diary(story, 6) == "cello.\n"
}

test "the diary has a sound as learned in just the week that it's first seen to have settled" {
  set_time_limit(120s)
  told = Story.tell()
  moments = walk.frames(7, none, 1).map(frame => Time.of_frame(frame))

  // From 0 it's the real story. The others hold her lessons back to the end of the fifth walk.
  for first_tick in [0] + List.filled_by(40, i => 200 + i) {
    story = hearing_only(told, note => note.week != 5 or note.arrival.tick >= first_tick)
    settled_in =
      Sound.all.map(sound => moments.first_where(now => story.settled(sound, now) == 1.0)?.week)
    for week in 1..=story.aid.last_week() {
      learned = learned_in_diary(story, week)
      for i, sound in Sound.all {
        expected = if settled_in[i] == week { 1 } else { 0 }
        expect learned.count(sound.name.replace("_", " ")) == expected
      }
    }
  }
}
