// How her hearing aid is set in each week.
import ./sounds { Pitch }
import ./walk { Frame, Week }

const lowest_level = 10
const highest_level = 120

pub type Level = Int where lowest_level <= it <= highest_level

// The quietest level that she hears at each pitch, in decibels, with the aid as it's set.
pub data Setting { low: Level, middle: Level, high: Level, highest: Level }

pub fn Setting.level(self, pitch: Pitch) -> Level {
  match pitch {
    :low => @low
    :middle => @middle
    :high => @high
    :highest => @highest
  }
}

pub spec fn is_no_higher(later: Setting, earlier: Setting) -> Bool {
  later.low <= earlier.low
    and later.middle <= earlier.middle
    and later.high <= earlier.high
    and later.highest <= earlier.highest
}

// The aid is set like this before a week's walk, and stays so until the next adjustment.
pub data Adjustment { week: Week, setting: Setting }

spec fn is_in_order(adjustments: [Adjustment]) -> Bool {
  every i in 0..adjustments.size {
    every j in 0..i {
      adjustments[j].week < adjustments[i].week
        and is_no_higher(adjustments[i].setting, adjustments[j].setting)
    }
  }
}

pub type Fitting { pub readonly adjustments: List<Adjustment> }
  // The weeks start at 1 and rise, and no level ever does.
  claim @adjustments.size > 0 and @adjustments[0].week == 1
  claim is_in_order(@adjustments)

// What's wrong with a fitting, in words that help to mend it.
pub data Refusal { message: Text }

// The fitting that the film has unless it's given another.
pub fn Fitting.usual() -> Fitting {
  Fitting {
    adjustments: [
      Adjustment { week: 1, setting: Setting { low: 50, middle: 85, high: 90, highest: 95 } },
      Adjustment { week: 2, setting: Setting { low: 48, middle: 42, high: 80, highest: 90 } },
      Adjustment { week: 3, setting: Setting { low: 46, middle: 38, high: 38, highest: 80 } },
      Adjustment { week: 4, setting: Setting { low: 44, middle: 30, high: 24, highest: 24 } },
      Adjustment { week: 7, setting: Setting { low: 44, middle: 30, high: 12, highest: 20 } },
    ],
  }
}

// The last adjustment is for the last walk.
pub fn Fitting.last_week(self) -> Week { @adjustments[@adjustments.size - 1].week }

pub fn Fitting.last_frame(self) -> Frame { @last_week() * walk.ticks - 1 }

pub fn Fitting.setting(self, week: Week) -> Setting {
  // An adjustment holds from its own week until the next one's.
  claim every i in 0..@adjustments.size {
    if @adjustments[i].week <= week
        and (i + 1 == @adjustments.size or week < @adjustments[i + 1].week) {
      result == @adjustments[i].setting
    }
  }

  latest = @adjustments.last_where(adjustment => adjustment.week <= week)
    else panic("the aid is set in the first week")
  latest.setting
}

pub fn Fitting.to_text(self) -> Text {
  var text = "# week low middle high highest\n"
  for adjustment in @adjustments {
    aid = adjustment.setting
    text.add("{adjustment.week} {aid.low} {aid.middle} {aid.high} {aid.highest}\n")
  }

  text
}

const separators = ascii_set(" \t")

// Reads the form that `to_text` writes. Fails with a Refusal at the first bad line.
pub fn Fitting.parse(text: Str) -> Fitting {
  var adjustments = List<Adjustment>()
  for index, line in text.lines() {
    fields = line.cut('#').0.split_in(separators).filter(field => not field.is_empty())
    if fields.is_empty() { continue }
    adjustments.push(next_adjustment(adjustments, fields) catch e {
      fail Refusal { message: "line {index + 1}: {e.message}" }
    })
  }

  if adjustments.is_empty() {
    fail Refusal { message: "it has no settings. Run `street aid` for some to start from" }
  }

  Fitting { adjustments }
}

fn next_adjustment(so_far: [Adjustment], fields: [Str]) -> Adjustment {
  [week, low, middle, high, highest] = fields else fail Refusal {
    message: "it needs five numbers (week, low, middle, high and highest), and has {fields.size}",
  }

  next = Adjustment {
    week: number_in(week, "the week", 1, walk.max_weeks),
    setting: Setting {
      low: level_in(low, :low),
      middle: level_in(middle, :middle),
      high: level_in(high, :high),
      highest: level_in(highest, :highest),
    },
  }

  if so_far.last() is some(previous) {
    next.check_after(previous)
  } else if next.week != 1 {
    fail Refusal { message: "the first week has to be 1, and not {next.week}" }
  }

  next
}

fn Adjustment.check_after(self, previous: Adjustment) {
  if @week <= previous.week {
    fail Refusal { message: "the weeks have to rise, but {@week} comes after {previous.week}" }
  }

  for pitch in Pitch.all {
    (before, after) = (previous.setting.level(pitch), @setting.level(pitch))
    if after > before {
      fail Refusal {
        message: "the {pitch.name} level rises from {before} to {after} dB. "
          + "It can only stay the same or fall",
      }
    }
  }
}

fn level_in(field: Str, pitch: Pitch) -> Level {
  number_in(field, "the {pitch.name} level", lowest_level, highest_level)
}

fn number_in(field: Str, name: Str, least: Int, most: Int) -> Int {
  if field.parse_digits(10) is some(number) and least <= number <= most { return number }
  fail Refusal { message: "{name} has to be a whole number from {least} to {most}" }
}
