fn maker_at(sound: Sound, tick: Int) -> Picture {
  var canvas = Picture {}
  draw_maker(edit canvas, sound, tick)
  canvas
}

// The cellist, the florist, the cyclist and the dog's tail are always moving.
test "a neighbor strikes one pose on each note, and at no other time" {
  sound = each(Sound.bell, :hammer, :sparrows, :cups, :scissors, :paper_bag)
  for tick in 0..walk.ticks {
    is_striking = maker_at(sound, tick) == maker_at(sound, 0)
    expect is_striking == sound.is_made_at(tick)
  }
}
