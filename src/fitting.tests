test "a week that isn't listed keeps the setting before it" {
  aid = Fitting.usual()
  expect List.filled_by(7, i => aid.setting(i + 1).high) == [90, 80, 38, 24, 24, 24, 12]
  expect Pitch.all.map(pitch => Int(aid.setting(2).level(pitch))) == [48, 42, 80, 90]
}
