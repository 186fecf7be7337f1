// Turns an activity into cash coming in and going out, month by month.
import arrays
import ./activity { Activity, Year }
import ./calendar { Monthly, Timing }
import ./money { Money, Rate }

// An amount in riel for a year, and for each of its months.
pub type Flow { pub readonly yearly: i128, pub readonly months: Monthly }
  // Whatever is shown of an activity, a cost or a whole household is one of these.
  claim @months.sum() == @yearly
  claim every amount in @months { amount >= 0 }

pub fn Flow.nothing() -> Flow { Flow { yearly: 0, months: calendar.nothing } }

pub fn Flow.spread(yearly: i128, timing: Timing) -> Flow {
  require yearly >= 0
  claim result.yearly == yearly

  Flow { yearly, months: timing.spread(yearly) }
}

pub fn Flow.plus(self, other: Flow) -> Flow {
  claim result.yearly == @yearly + other.yearly
  claim every at in 0..12 { result.months[at] == @months[at] + other.months[at] }

  Flow {
    yearly: @yearly + other.yearly,
    months: arrays.filled_by(at => @months[at] + other.months[at]),
  }
}

fn repeated(amount: Money, timing: Timing, rate: Rate) -> Flow {
  Flow.spread(amount.in_riel(rate, timing.times()), timing)
}

pub fn income(activity: Activity, year: Year, rate: Rate) -> Flow {
  match activity.terms {
    :takings(payment) => repeated(payment.amount_in(year), payment.timing, rate)
    :spending(_) => Flow.nothing()
  }
}

// An activity's costs are paid in a poor year too, since they come before anyone knows.
pub fn outgoings(activity: Activity, year: Year, rate: Rate) -> Flow {
  var total = match activity.terms {
    :takings(_) => Flow.nothing()
    :spending(payment) => repeated(payment.amount_in(year), payment.timing, rate)
  }

  for cost in activity.costs {
    total = total.plus(repeated(cost.amount, activity.timing_of(cost), rate))
  }

  total
}
