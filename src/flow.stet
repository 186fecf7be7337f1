// An amount for a year together with its months, which can't disagree.
import ./calendar { Month, Monthly, Timing }

// Cash is in riel, and produce is in specks.
pub type Flow { pub readonly yearly: i128, pub readonly months: Monthly }
  // Whatever is shown of an activity, a cost or a whole household is one of these.
  claim @months.sum() == @yearly
  claim every amount in @months { amount >= 0 }

pub fn Flow.nothing() -> Flow {
  claim result.yearly == 0 and every amount in result.months { amount == 0 }

  Flow { yearly: 0, months: calendar.nothing }
}

pub fn Flow.spread(yearly: i128, timing: Timing) -> Flow {
  require yearly >= 0
  claim result.yearly == yearly
  claim every month: Month {
    result.months[Int(month)] == calendar.share_of(yearly, timing, month)
  }

  Flow { yearly, months: timing.spread(yearly) }
}

pub fn Flow.of_months(months: Monthly) -> Flow {
  require months.all(amount => amount >= 0)

  Flow { yearly: months.sum(), months }
}

pub fn Flow.plus(self, other: Flow) -> Flow {
  claim result.yearly == @yearly + other.yearly
  claim every at in 0..12 { result.months[at] == @months[at] + other.months[at] }

  var months = calendar.nothing
  for at in 0..12 { months[at] = @months[at] + other.months[at] }
  Flow { yearly: @yearly + other.yearly, months }
}
