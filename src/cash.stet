// Turns an activity into cash coming in and going out, month by month.
import ./activity { Activity }
import ./calendar { Timing, Year }
import ./flow { Flow }
import ./harvest { Harvest }
import ./measure { Quantity }
import ./money { Money, Rate }

fn repeated(amount: Money, timing: Timing, rate: Rate) -> Flow {
  Flow.spread(amount.in_riel(rate, timing.times()), timing)
}

fn sales(crop: Harvest, year: Year, rate: Rate) -> Flow {
  Flow.spread(crop.measure.value(crop.sold_in(year), crop.price, rate), crop.sale_timing())
}

pub fn income(activity: Activity, year: Year, rate: Rate) -> Flow {
  // A harvest brings in the price of what was sold, and so nothing if the family kept it all.
  claim if activity.terms is :harvest(crop) and year is :normal {
    result.yearly == crop.measure.value(crop.yearly(crop.sold), crop.price, rate)
  }

  claim if activity.terms is :harvest(crop) and crop.sold.count == 0 { result.yearly == 0 }
  claim if activity.terms is not (:harvest(_) | :takings(_)) { result.yearly == 0 }

  match activity.terms {
    :harvest(crop) => sales(crop, year, rate)
    :takings(payment) => repeated(payment.amount_in(year), payment.timing, rate)
    :spending(_) | :rice_eaten(_) | :rice_bought(_, _) => Flow.nothing()
  }
}

// However much is kept, stored or set aside, no month of either year has a riel more for it.
pub proof fn kept_produce_is_not_income(
  first: Activity,
  second: Activity,
  crop: Harvest,
  kept: Quantity,
  stored: Quantity,
  set_aside: Quantity,
  year: Year,
  rate: Rate,
) {
  require first.terms == :harvest(crop)
  require second.terms == :harvest(Harvest { ..crop, kept, stored, set_aside })

  claim if income(first, year, rate) returns before {
    if income(second, year, rate) returns after { before == after }
  }
}

pub proof fn a_poor_harvest_never_earns_more(activity: Activity, rate: Rate) {
  require activity.terms is :harvest(_)

  claim if income(activity, :poor, rate) returns poor {
    if income(activity, :normal, rate) returns normal { poor.yearly <= normal.yearly }
  }
}

// An activity's costs are paid in a poor year too, since they come before anyone knows.
pub fn outgoings(activity: Activity, year: Year, rate: Rate) -> Flow {
  var total = match activity.terms {
    :harvest(_) | :takings(_) | :rice_eaten(_) => Flow.nothing()
    :rice_bought(portion, price) =>
      Flow.spread(portion.measure.value(portion.yearly(), price, rate), portion.timing)
    :spending(payment) => repeated(payment.amount_in(year), payment.timing, rate)
  }

  for cost in activity.costs {
    total = total.plus(repeated(cost.amount, activity.timing_of(cost), rate))
  }

  total
}
