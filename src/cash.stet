// Turns an activity into cash coming in and going out, month by month.
import arrays
import ./activity { Activity }
import ./calendar { Monthly, Timing, Year }
import ./harvest { Harvest }
import ./measure { Quantity }
import ./money { Money, Rate }

// An amount in riel for a year, and for each of its months.
pub type Flow { pub readonly yearly: i128, pub readonly months: Monthly }
  // Whatever is shown of an activity, a cost or a whole household is one of these.
  claim @months.sum() == @yearly
  claim every amount in @months { amount >= 0 }

pub fn Flow.nothing() -> Flow { Flow { yearly: 0, months: calendar.nothing } }

pub fn Flow.spread(yearly: i128, timing: Timing) -> Flow {
  require yearly >= 0
  claim result.yearly == yearly

  Flow { yearly, months: timing.spread(yearly) }
}

pub fn Flow.plus(self, other: Flow) -> Flow {
  claim result.yearly == @yearly + other.yearly
  claim every at in 0..12 { result.months[at] == @months[at] + other.months[at] }

  Flow {
    yearly: @yearly + other.yearly,
    months: arrays.filled_by(at => @months[at] + other.months[at]),
  }
}

fn repeated(amount: Money, timing: Timing, rate: Rate) -> Flow {
  Flow.spread(amount.in_riel(rate, timing.times()), timing)
}

fn sales(crop: Harvest, year: Year, rate: Rate) -> Flow {
  Flow.spread(crop.measure.value(crop.sold_in(year), crop.price, rate), crop.sale_timing())
}

pub fn income(activity: Activity, year: Year, rate: Rate) -> Flow {
  // A harvest brings in the price of what was sold, and so nothing if the family kept it all.
  claim if activity.terms is :harvest(crop) and year is :normal {
    result.yearly == crop.measure.value(crop.yearly(crop.sold), crop.price, rate)
  }

  claim if activity.terms is :harvest(crop) and crop.sold.count == 0 { result.yearly == 0 }
  claim if activity.terms is not (:harvest(_) | :takings(_)) { result.yearly == 0 }

  match activity.terms {
    :harvest(crop) => sales(crop, year, rate)
    :takings(payment) => repeated(payment.amount_in(year), payment.timing, rate)
    :spending(_) => Flow.nothing()
  }
}

// However much is kept, stored or set aside, no month of either year has a riel more for it.
pub proof fn kept_produce_is_not_income(
  first: Activity,
  second: Activity,
  crop: Harvest,
  kept: Quantity,
  stored: Quantity,
  set_aside: Quantity,
  year: Year,
  rate: Rate,
) {
  require first.terms == :harvest(crop)
  require second.terms == :harvest(Harvest { ..crop, kept, stored, set_aside })

  claim if income(first, year, rate) returns before {
    if income(second, year, rate) returns after { before == after }
  }
}

pub proof fn a_poor_harvest_never_earns_more(activity: Activity, rate: Rate) {
  require activity.terms is :harvest(_)

  claim if income(activity, :poor, rate) returns poor {
    if income(activity, :normal, rate) returns normal { poor.yearly <= normal.yearly }
  }
}

// An activity's costs are paid in a poor year too, since they come before anyone knows.
pub fn outgoings(activity: Activity, year: Year, rate: Rate) -> Flow {
  var total = match activity.terms {
    :harvest(_) | :takings(_) => Flow.nothing()
    :spending(payment) => repeated(payment.amount_in(year), payment.timing, rate)
  }

  for cost in activity.costs {
    total = total.plus(repeated(cost.amount, activity.timing_of(cost), rate))
  }

  total
}
