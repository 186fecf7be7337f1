// Turns an activity into cash coming in and going out, month by month. What's borrowed and repaid
// is neither, and is in loan.stet.
import ./activity { Activity, Cost, Payment, portion_weight, when_done }
import ./calendar { Month, Timing, Year, sevenths_a_year, share_of }
import ./flow { Flow }
import ./harvest { Harvest, weight_sold, when_sold }
import ./measure { price_of }
import ./money { Money, Rate, riel_for }

// What the family's own words come to. These share none of the code that they judge, and they never
// look at what's kept, stored or set aside.
pub spec fn payment_total(payment: Payment, year: Year, rate: Rate) -> Int {
  each_time = match (year, payment.in_poor_year) {
    (:poor, :instead(amount)) => amount
    else => payment.amount
  }

  riel_for(each_time, rate, sevenths_a_year(payment.timing), 7)
}

pub spec fn earned(subject: Activity, year: Year, rate: Rate) -> Int {
  opaque

  match subject.terms {
    :harvest(crop) => price_of(crop.measure, weight_sold(crop, year), crop.price, rate)
    :takings(payment) => payment_total(payment, year, rate)
    :spending(_) | :rice_eaten(_) | :rice_bought(_, _) | :loan(_) => 0
  }
}

spec fn when_earned(subject: Activity) -> Timing {
  if subject.terms is :harvest(crop) { when_sold(crop) } else { when_done(subject) }
}

pub spec fn earned_in(month: Month, subject: Activity, year: Year, rate: Rate) -> Int {
  opaque

  share_of(earned(subject, year, rate), when_earned(subject), month)
}

// What's paid for the activity itself, apart from its costs.
spec fn own_spending(subject: Activity, year: Year, rate: Rate) -> Int {
  match subject.terms {
    :spending(payment) => payment_total(payment, year, rate)
    :rice_bought(portion, price) => price_of(portion.measure, portion_weight(portion), price, rate)
    :harvest(_) | :takings(_) | :rice_eaten(_) | :loan(_) => 0
  }
}

spec fn when_paid(cost: Cost, subject: Activity) -> Timing {
  cost.own_timing else when_done(subject)
}

spec fn cost_total(cost: Cost, subject: Activity, rate: Rate) -> Int {
  riel_for(cost.amount, rate, sevenths_a_year(when_paid(cost, subject)), 7)
}

spec fn cost_in(month: Month, cost: Cost, subject: Activity, rate: Rate) -> Int {
  share_of(cost_total(cost, subject, rate), when_paid(cost, subject), month)
}

pub spec fn spent(subject: Activity, year: Year, rate: Rate) -> Int {
  opaque

  own_spending(subject, year, rate) + subject.costs.sum(cost => cost_total(cost, subject, rate))
}

pub spec fn spent_in(month: Month, subject: Activity, year: Year, rate: Rate) -> Int {
  opaque

  share_of(own_spending(subject, year, rate), when_done(subject), month)
    + subject.costs.sum(cost => cost_in(month, cost, subject, rate))
}

fn repeated(amount: Money, timing: Timing, rate: Rate) -> Flow {
  claim result.yearly == riel_for(amount, rate, sevenths_a_year(timing), 7)
  claim every month: Month {
    result.months[Int(month)] == share_of(result.yearly, timing, month)
  }

  Flow.spread(amount.in_riel(rate, timing.sevenths(), 7), timing)
}

fn sales(crop: Harvest, year: Year, rate: Rate) -> Flow {
  Flow.spread(crop.measure.value(crop.sold_in(year), crop.price, rate), crop.sale_timing())
}

pub fn income(activity: Activity, year: Year, rate: Rate) -> Flow {
  claim result.yearly == earned(activity, year, rate)
  claim every month: Month {
    result.months[Int(month)] == earned_in(month, activity, year, rate)
  }

  // Nothing comes in outside its season.
  claim every month: Month {
    if not when_earned(activity).season.has(month) { result.months[Int(month)] == 0 }
  }

  // A harvest brings in the price of what was sold, and so nothing if the family kept it all.
  claim if activity.terms is :harvest(crop) and year is :normal {
    result.yearly == crop.measure.value(crop.yearly(crop.sold), crop.price, rate)
  }

  claim if activity.terms is :harvest(crop) and crop.sold.count == 0 { result.yearly == 0 }
  claim if activity.terms is not (:harvest(_) | :takings(_)) { result.yearly == 0 }

  match activity.terms {
    :harvest(crop) => sales(crop, year, rate)
    :takings(payment) => repeated(payment.amount_in(year), payment.timing, rate)
    :spending(_) | :rice_eaten(_) | :rice_bought(_, _) | :loan(_) => Flow.nothing()
  }
}

pub proof fn a_poor_harvest_never_earns_more(activity: Activity, rate: Rate) {
  require activity.terms is :harvest(_)

  claim if income(activity, :poor, rate) returns poor {
    if income(activity, :normal, rate) returns normal { poor.yearly <= normal.yearly }
  }
}

// An activity's costs are paid in a poor year too, since they come before anyone knows.
pub fn outgoings(activity: Activity, year: Year, rate: Rate) -> Flow {
  claim result.yearly == spent(activity, year, rate)
  claim every month: Month {
    result.months[Int(month)] == spent_in(month, activity, year, rate)
  }

  // Nothing goes out in a month that's outside the activity's season and those of all its costs.
  claim every month: Month {
    if not when_done(activity).season.has(month)
        and every cost in activity.costs { not when_paid(cost, activity).season.has(month) } {
      result.months[Int(month)] == 0
    }
  }

  var total = match activity.terms {
    :harvest(_) | :takings(_) | :rice_eaten(_) | :loan(_) => Flow.nothing()
    :rice_bought(portion, price) =>
      Flow.spread(portion.measure.value(portion.yearly(), price, rate), portion.timing)
    :spending(payment) => repeated(payment.amount_in(year), payment.timing, rate)
  }

  spec own = own_spending(activity, year, rate)
  for at, cost in activity.costs {
    invariant total.yearly
      == own + activity.costs[..at].sum(done => cost_total(done, activity, rate))
    invariant every month: Month {
      total.months[Int(month)]
        == share_of(own, when_done(activity), month)
          + activity.costs[..at].sum(done => cost_in(month, done, activity, rate))
    }

    total = total.plus(repeated(cost.amount, activity.timing_of(cost), rate))
  }

  total
}
