// Her story in words and numbers, as `diary` and `chart` print it.
import ./sounds { Sound }
import ./story { Story }
import ./walk { Time, Week }

// A few lines on each week.
pub fn diary(story: Story) -> Text {
  var text = ""
  for week in 1..=story.aid.last_week() {
    count = story.heard.count(note => note.week == week)
    total = story.street.arrivals.size
    text.add("Week {week}: she hears {count} of the {total} notes that come her way.\n")
    end = Time.end_of(week)
    met = Sound.all.filter(sound => story.meeting(sound, end)?.week == week)
    if not met.is_empty() { text.add("  New: {names(met)}.\n") }
    if story.strain(end) == 1.0 { text.add("  It's far too much.\n") }
    learned =
      story.lessons.map(note => note.sound()).filter(sound => week_learned(story, sound) == week)
    if not learned.is_empty() { text.add("  Learned: {names(learned)}.\n") }
  }

  text
}

// The week in whose walk a sound is first seen to have settled. A lesson may run on into the next.
fn week_learned(story: Story, sound: Sound) -> Week? {
  for week in 1..=story.aid.last_week() {
    if story.settled(sound, Time.end_of(week)) == 1.0 { return week }
  }

  none
}

fn names(some_sounds: [Sound]) -> Text { some_sounds.map(sound => sound.title()).join(", ") }

// A line on each sound, with how many of its notes she hears in each week.
pub fn chart(story: Story) -> Text {
  var text = ""
  for sound in Sound.all {
    text.add("{sound.title()} ({sound.pitch.name}, {story.street.loudest(sound)} dB):")
    for week in 1..=story.aid.last_week() {
      text.add(" {story.heard.count(note => note.week == week and note.sound() == sound)}")
    }

    text.add(" of {story.street.arrivals.count(arrival => arrival.note.sound == sound)}\n")
  }

  text
}
