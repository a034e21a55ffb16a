import server/scenarios { CommandResult, run_command, write_file }
import ./fitting { faint, late, patient_text, quick }
import ./main { with_tool }
import ./story { hearing_only }

// The diary

test "the diary tells each week in full" with scenarios {
  expected = """
    Week 1: she hears 30 of the 900 notes that come her way.
      New: buses.
    Week 2: she hears 86 of the 900 notes that come her way.
      New: bell, cello, dog.
    Week 3: she hears 316 of the 900 notes that come her way.
      New: hammer, sparrows, chain.
    Week 4: she hears 539 of the 900 notes that come her way.
      New: cups, scissors, watering can, paper bag.
      It's far too much.
    Week 5: she hears 539 of the 900 notes that come her way.
      Learned: sparrows, dog, watering can, cups, chain, buses, paper bag.
    Week 6: she hears 539 of the 900 notes that come her way.
      Learned: cello, hammer, bell, scissors.
    Week 7: she hears 690 of the 900 notes that come her way.
      New: whistle.
    """
  with_tool(() => {
    expect run_command("diary") == CommandResult { stdout: "{expected}\n" }
  })
}

test "the diary follows a patient fitting for ten weeks" with scenarios {
  expected = """
    Week 1: she hears 30 of the 900 notes that come her way.
      New: buses.
    Week 2: she hears 34 of the 900 notes that come her way.
      New: dog.
    Week 3: she hears 86 of the 900 notes that come her way.
      New: bell, cello.
    Week 4: she hears 316 of the 900 notes that come her way.
      New: hammer, sparrows, chain.
    Week 5: she hears 316 of the 900 notes that come her way.
    Week 6: she hears 539 of the 900 notes that come her way.
      New: cups, scissors, watering can, paper bag.
      It's far too much.
    Week 7: she hears 539 of the 900 notes that come her way.
      Learned: sparrows, dog, watering can, cups, chain, buses, paper bag.
    Week 8: she hears 539 of the 900 notes that come her way.
      Learned: cello, hammer, bell, scissors.
    Week 9: she hears 539 of the 900 notes that come her way.
    Week 10: she hears 690 of the 900 notes that come her way.
      New: whistle.
    """
  with_tool(() => {
    write_file("patient.txt", patient_text)
    expect run_command("diary --aid patient.txt") == CommandResult { stdout: "{expected}\n" }
  })
}

test "the diary follows a fitting that leaves two weeks with nothing new" with scenarios {
  expected = """
    Week 1: she hears 30 of the 900 notes that come her way.
      New: buses.
    Week 2: she hears 329 of the 900 notes that come her way.
      New: bell, cello, dog, hammer, sparrows, chain, cups, scissors, watering can, paper bag.
      It's far too much.
    Week 3: she hears 329 of the 900 notes that come her way.
      Learned: sparrows, dog, cups, hammer, paper bag, scissors, buses.
    Week 4: she hears 329 of the 900 notes that come her way.
      Learned: watering can, cello, chain, bell.
    Week 5: she hears 329 of the 900 notes that come her way.
    Week 6: she hears 329 of the 900 notes that come her way.
    Week 7: she hears 586 of the 900 notes that come her way.
      New: whistle.
    """
  with_tool(() => {
    write_file("late.txt", late().to_text())
    expect run_command("diary --aid late.txt") == CommandResult { stdout: "{expected}\n" }
  })
}

// What the diary says that she learned in a week.
fn learned_in_diary(story: Story, week: Week) -> Text {
  text = diary(story)
  entry = text.split_text("Week ").get(week) else panic("every week has an entry")
  entry.cut_text("  Learned: ").1 else ""
}

test "the diary has the cello in the sixth week, if that's when its shapes reach the doorway" {
  story = hearing_only(
    Story.tell(),
    note => note.sound() == :cello and note.week == 5 and note.arrival.tick >= 220,
  )
  expect 0.0 < story.settled(:cello, Time.of_frame(1199)) < 0.7
  expect learned_in_diary(story, 5) == ""
  expect learned_in_diary(story, 6) == "cello.\n"
}

test "the diary has a sound as learned in just the week that it's first seen to have settled" {
  set_time_limit(120s)
  told = Story.tell()
  moments = walk.frames(7, none, 1).map(frame => Time.of_frame(frame))

  // From 0 it's the real story. The others hold her lessons back to the end of the fifth walk.
  for first_tick in [0] + List.filled_by(40, i => 200 + i) {
    story = hearing_only(told, note => note.week != 5 or note.arrival.tick >= first_tick)
    settled_in =
      Sound.all.map(sound => moments.first_where(now => story.settled(sound, now) == 1.0)?.week)
    for week in 1..=story.aid.last_week() {
      learned = learned_in_diary(story, week)
      for i, sound in Sound.all {
        expected = if settled_in[i] == week { 1 } else { 0 }
        expect learned.count(sound.name.replace("_", " ")) == expected
      }
    }
  }
}

// The chart

test "chart has a line for each sound" with scenarios {
  expected = """
    buses (low, 94 dB): 30 30 30 30 30 30 30 of 30
    bell (middle, 65 dB): 0 10 10 11 11 11 11 of 11
    cello (middle, 61 dB): 0 24 25 27 27 27 27 of 37
    dog (middle, 66 dB): 0 22 22 22 22 22 22 of 22
    hammer (high, 55 dB): 0 0 30 30 30 30 30 of 49
    sparrows (high, 60 dB): 0 0 145 150 150 150 150 of 233
    chain (high, 54 dB): 0 0 54 67 67 67 68 of 73
    cups (highest, 57 dB): 0 0 0 39 39 39 39 of 64
    scissors (highest, 50 dB): 0 0 0 48 48 48 48 of 81
    watering can (highest, 49 dB): 0 0 0 34 34 34 34 of 69
    paper bag (highest, 56 dB): 0 0 0 81 81 81 81 of 81
    whistle (high, 20 dB): 0 0 0 0 0 0 150 of 150
    """
  with_tool(() => {
    expect run_command("chart") == CommandResult { stdout: "{expected}\n" }
  })
}

test "chart follows a quick fitting" with scenarios {
  expected = """
    buses (low, 94 dB): 30 30 30 30 30 30 of 30
    bell (middle, 65 dB): 0 10 10 10 10 11 of 11
    cello (middle, 61 dB): 0 24 24 24 24 27 of 37
    dog (middle, 66 dB): 0 22 22 22 22 22 of 22
    hammer (high, 55 dB): 0 30 30 30 30 30 of 49
    sparrows (high, 60 dB): 0 141 141 141 141 150 of 233
    chain (high, 54 dB): 0 34 34 34 34 68 of 73
    cups (highest, 57 dB): 0 39 39 39 39 39 of 64
    scissors (highest, 50 dB): 0 48 48 48 48 48 of 81
    watering can (highest, 49 dB): 0 25 25 25 25 25 of 69
    paper bag (highest, 56 dB): 0 81 81 81 81 81 of 81
    whistle (high, 20 dB): 0 0 0 0 0 150 of 150
    """
  with_tool(() => {
    write_file("quick.txt", quick().to_text())
    expect run_command("chart --aid quick.txt") == CommandResult { stdout: "{expected}\n" }
  })
}

test "chart follows a faint fitting for ten weeks" with scenarios {
  expected = """
    buses (low, 94 dB): 1 1 1 1 1 1 1 1 1 1 of 30
    bell (middle, 65 dB): 0 6 6 6 6 6 6 6 6 6 of 11
    cello (middle, 61 dB): 0 8 8 8 8 8 8 8 8 8 of 37
    dog (middle, 66 dB): 0 14 14 14 14 14 14 14 14 14 of 22
    hammer (high, 55 dB): 0 3 3 3 3 3 3 3 3 30 of 49
    sparrows (high, 60 dB): 0 94 94 94 94 94 94 94 94 150 of 233
    chain (high, 54 dB): 0 1 1 1 1 1 1 1 1 68 of 73
    cups (highest, 57 dB): 0 39 39 39 39 39 39 39 39 39 of 64
    scissors (highest, 50 dB): 0 16 16 16 16 16 16 16 16 16 of 81
    watering can (highest, 49 dB): 0 9 9 9 9 9 9 9 9 9 of 69
    paper bag (highest, 56 dB): 0 57 57 57 57 57 57 57 57 57 of 81
    whistle (high, 20 dB): 0 0 0 0 0 0 0 0 0 150 of 150
    """
  with_tool(() => {
    write_file("faint.txt", faint().to_text())
    expect run_command("chart --aid faint.txt") == CommandResult { stdout: "{expected}\n" }
  })
}
