// Each row has a week and its four levels.
pub fn fitting_of(rows: [[Int; 5]]) -> Fitting {
  adjustments = rows.map(row => Adjustment {
    week: row[0],
    setting: Setting { low: row[1], middle: row[2], high: row[3], highest: row[4] },
  })

  Fitting { adjustments }
}

// This one takes ten weeks.
pub fn patient() -> Fitting {
  fitting_of([
    [1, 50, 85, 90, 95],
    [2, 50, 66, 90, 95],
    [3, 48, 42, 80, 90],
    [4, 46, 38, 38, 80],
    [6, 44, 30, 24, 24],
    [10, 44, 30, 12, 20],
  ])
}

// This one lets in the whole street at once, and takes six weeks.
pub fn quick() -> Fitting {
  fitting_of([[1, 50, 85, 90, 95], [2, 44, 40, 45, 45], [6, 44, 30, 20, 45]])
}

test "a week that isn't listed keeps the setting before it" {
  aid = Fitting.usual()
  expect List.filled_by(7, i => aid.setting(i + 1).high) == [90, 80, 38, 24, 24, 24, 12]
  expect Pitch.all.map(pitch => Int(aid.setting(2).level(pitch))) == [48, 42, 80, 90]
}
