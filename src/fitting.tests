// Each row has a week and its four levels.
pub fn fitting_of(rows: [[Int; 5]]) -> Fitting {
  adjustments = rows.map(row => Adjustment {
    week: row[0],
    setting: Setting { low: row[1], middle: row[2], high: row[3], highest: row[4] },
  })

  Fitting { adjustments }
}

// This one takes ten weeks.
pub fn patient() -> Fitting {
  fitting_of([
    [1, 50, 85, 90, 95],
    [2, 50, 66, 90, 95],
    [3, 48, 42, 80, 90],
    [4, 46, 38, 38, 80],
    [6, 44, 30, 24, 24],
    [10, 44, 30, 12, 20],
  ])
}

// The same fitting, as a person might write it.
pub const patient_text = """
  # A patient fitting
  1 50 85 90 95
  2 50 66 90 95
  3 48 42 80 90

  4\t46 38 38 80  # the birds
  6 44 30 24 24
  10 44 30 12 20
  """

// This one lets in the whole street at once, and takes six weeks.
pub fn quick() -> Fitting {
  fitting_of([[1, 50, 85, 90, 95], [2, 44, 40, 45, 45], [6, 44, 30, 20, 45]])
}

// This one is as loud as can be. Her strain is full for the whole of the third walk.
pub fn harsh() -> Fitting {
  fitting_of([[1, 10, 67, 61, 58], [2, 10, 67, 21, 10], [3, 10, 10, 21, 10], [6, 10, 10, 10, 10]])
}

// This one lets in the whole street in the second week, and the whistle in the last.
pub fn sudden(last: Week) -> Fitting {
  fitting_of([[1, 50, 85, 90, 95], [2, 44, 30, 24, 24], [last, 44, 30, 12, 20]])
}

// This one takes five weeks, which is as few as there can be.
pub fn five_weeks() -> Fitting { sudden(5) }

// The same fitting, as a file with a comment in it.
pub const five_weeks_text: Text = "# my first try\n{five_weeks().to_text()}"

// With this one she learns the buses late in the third walk, and the next three have one setting.
pub fn late() -> Fitting {
  fitting_of([[1, 50, 85, 90, 95], [2, 50, 59, 52, 49], [7, 50, 59, 20, 49]])
}

// This one is as faint as can be, so its lines come true late in their walks.
pub fn faint() -> Fitting {
  fitting_of([[1, 94, 120, 120, 120], [2, 94, 61, 54, 49], [10, 94, 61, 20, 49]])
}

test "a week that isn't listed keeps the setting before it" {
  aid = Fitting.usual()
  expect List.filled_by(7, i => aid.setting(i + 1).high) == [90, 80, 38, 24, 24, 24, 12]
  expect Pitch.all.map(pitch => Int(aid.setting(2).level(pitch))) == [48, 42, 80, 90]
}

test "blank lines, comments, tabs and other editors' line endings are all read" {
  text = each(
    "1 50 85 90 95\n2 44 40 45 45\n6 44 30 20 45\n",
    "# 1 2 3\n\n \t1\t50  85 90 95 \n \t\n2 44 40 45 45# 7 # 8\n06 44 30 20 45",
    "\u{feff}1 50 85 90 95\r\n\r\n2 44 40 45 45\r\n6 44 30 20 45\r\n",
  )
  expect Fitting.parse(text) == quick()
}

test "the weeks and the levels can reach their limits, and a level can stay the same" {
  expect Fitting.parse("1 120 120 10 120\n10 10 120 10 10")
    == fitting_of([[1, 120, 120, 10, 120], [10, 10, 120, 10, 10]])
}

test "a bad line is named by its place in the file, with what's wrong" {
  five = "it needs five numbers (week, low, middle, high and highest), and has"
  week = "the week has to be a whole number from 1 to 10"
  level = "level has to be a whole number from 10 to 120"
  fall = "dB. It can only stay the same or fall"
  for (line, problem) in [
    ("3 50 85 90", "{five} 4"),
    ("3 50 85 90 95 95", "{five} 6"),
    ("3 50 85 # 90 95", "{five} 3"),
    ("3,50,85,90,95", "{five} 1"),
    ("0 50 85 90 95", "{week}"),
    ("11 50 85 90 95", "{week}"),
    ("99999999999999999999 50 85 90 95", "{week}"),
    ("3 9 85 90 95", "the low {level}"),
    ("3 50 121 90 95", "the middle {level}"),
    ("3 50 85 -90 95", "the high {level}"),
    ("3 50 85 90 94.5", "the highest {level}"),
    ("2 50 85 90 95", "the weeks have to rise, but 2 comes after 2"),
    ("1 50 85 90 95", "the weeks have to rise, but 1 comes after 2"),
    ("3 51 85 90 95", "the low level rises from 50 to 51 {fall}"),
    ("3 50 86 90 95", "the middle level rises from 85 to 86 {fall}"),
    ("3 50 85 91 95", "the high level rises from 90 to 91 {fall}"),
    ("3 50 85 90 96", "the highest level rises from 95 to 96 {fall}"),
  ] {
    expect Fitting.parse("# mine\n1 99 99 99 99\n\n2 50 85 90 95\n{line}\nworse\n") fails Refusal {
      message: "line 5: {problem}",
    }
  }
}

expect Fitting.parse("\n2 50 85 90 95") fails Refusal {
  message: "line 2: the first week has to be 1, and not 2",
}

test "a file with no settings is refused" {
  expect Fitting.parse(each("", "\n \n", "# 1 50 85 90 95\n")) fails Refusal {
    message: "it has no settings. Run `street aid` for some to start from",
  }
}

test "any fitting reads back from its text" (first: Setting, later: List<(Bool, Setting)>) {
  var adjustments: List<Adjustment> = [Adjustment { week: 1, setting: first }]
  for i, (is_listed, wanted) in later.first_items(9) {
    had = adjustments[adjustments.size - 1].setting
    setting = Setting {
      low: min(had.low, wanted.low),
      middle: min(had.middle, wanted.middle),
      high: min(had.high, wanted.high),
      highest: min(had.highest, wanted.highest),
    }

    if is_listed { adjustments.push(Adjustment { week: i + 2, setting }) }
  }

  aid = Fitting { adjustments }
  expect Fitting.parse(aid.to_text()) == aid
}
