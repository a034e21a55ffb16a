// How her hearing aid is set in each week.
import ./sounds { Pitch }
import ./walk { Week }

pub type Level = Int where 10 <= it <= 120

// The quietest level that she hears at each pitch, in decibels, with the aid as it's set.
pub data Setting { low: Level, middle: Level, high: Level, highest: Level }

pub fn Setting.level(self, pitch: Pitch) -> Level {
  match pitch {
    :low => @low
    :middle => @middle
    :high => @high
    :highest => @highest
  }
}

pub spec fn is_no_higher(later: Setting, earlier: Setting) -> Bool {
  later.low <= earlier.low
    and later.middle <= earlier.middle
    and later.high <= earlier.high
    and later.highest <= earlier.highest
}

// The aid is set like this before a week's walk, and stays so until the next adjustment.
pub data Adjustment { week: Week, setting: Setting }

spec fn is_in_order(adjustments: [Adjustment]) -> Bool {
  every i in 0..adjustments.size {
    every j in 0..i {
      adjustments[j].week < adjustments[i].week
        and is_no_higher(adjustments[i].setting, adjustments[j].setting)
    }
  }
}

pub type Fitting { pub readonly adjustments: List<Adjustment> }
  // The weeks start at 1 and rise, and no level ever does.
  claim @adjustments.size > 0 and @adjustments[0].week == 1
  claim is_in_order(@adjustments)

// What's wrong with a fitting, in words that help to mend it.
pub data Refusal { message: Text }

// The fitting that the film has unless it's given another.
pub fn Fitting.usual() -> Fitting {
  Fitting {
    adjustments: [
      Adjustment { week: 1, setting: Setting { low: 50, middle: 85, high: 90, highest: 95 } },
      Adjustment { week: 2, setting: Setting { low: 48, middle: 42, high: 80, highest: 90 } },
      Adjustment { week: 3, setting: Setting { low: 46, middle: 38, high: 38, highest: 80 } },
      Adjustment { week: 4, setting: Setting { low: 44, middle: 30, high: 24, highest: 24 } },
      Adjustment { week: 7, setting: Setting { low: 44, middle: 30, high: 12, highest: 20 } },
    ],
  }
}

// The last adjustment is for the last walk.
pub fn Fitting.last_week(self) -> Week { @adjustments[@adjustments.size - 1].week }

pub fn Fitting.setting(self, week: Week) -> Setting {
  latest = @adjustments.last_where(adjustment => adjustment.week <= week)
    else panic("the aid is set in the first week")
  latest.setting
}

pub fn Fitting.to_text(self) -> Text {
  var text = "# week low middle high highest\n"
  for adjustment in @adjustments {
    aid = adjustment.setting
    text.add("{adjustment.week} {aid.low} {aid.middle} {aid.high} {aid.highest}\n")
  }

  text
}
