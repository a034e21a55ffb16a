import ./sounds { Soundscape }

fn sounds_heard(week: Week, arrivals: [Arrival]) -> Text {
  heard = listen(week, arrivals)
  Sound.all
    .filter(sound => heard.any(note => note.sound() == sound))
    .map(sound => sound.name)
    .join(" ")
}

test "each adjustment lets in the next sounds of the real walk" {
  arrivals = Soundscape.simulate().arrivals
  second = "buses bell cello dog"
  third = "{second} hammer sparrows chain"
  fourth = "{third} cups scissors watering_can paper_bag"
  expect sounds_heard(1, arrivals) == "buses"
  expect sounds_heard(2, arrivals) == second
  expect sounds_heard(3, arrivals) == third
  for week in 4..=6 { expect sounds_heard(week, arrivals) == fourth }
  expect sounds_heard(7, arrivals) == "{fourth} whistle"
}

test "from behind a terrace she hears the bell, but not the scissors" {
  at_home = listen(7, Soundscape.simulate().arrivals).filter(heard => heard.arrival.tick < 30)
  expect at_home.any(heard => heard.sound() == :bell and heard.arrival.way.detour > 30)
  expect not at_home.any(heard => heard.sound() == :scissors)
}

test "in the first week she hears every note of the buses, even from around a corner" {
  arrivals = Soundscape.simulate().arrivals
  heard = listen(1, arrivals)
  expect heard.size == arrivals.count(arrival => arrival.note.sound == :buses)
  expect heard.any(note => note.arrival.way.detour >= 20)
}

test "in the last week she hears every note that he whistles" {
  arrivals = Soundscape.simulate().arrivals
  expect listen(7, arrivals).count(heard => heard.sound() == :whistle) == 150
}
