// The whole household's year: its cash month by month, and which months are lean.
part proofs/outlook

import ./activity { Activity }
import ./calendar { Month, Year }
import ./cash { earned, earned_in, payment_total, spent, spent_in }
import ./flow { Flow }
import ./harvest { Harvest, weight_a_year, weight_harvested }
import ./household { Household, Milling }
import ./loan { borrowed_in, repaid_in, yearly_burden }
import ./measure { Quantity }
import ./money { Money, Rate, riel_for }
import ./rice { missing }
import ./rice_store
import ./weight { MonthlySpecks, Specks, kilogram }

// `outgoings` includes `extra_rice`, which is what it costs to make up for a poor harvest. Neither
// it nor `income` includes loans.
pub data Outlook {
  income: Flow,
  outgoings: Flow,
  extra_rice: Flow,
  rice_short: MonthlySpecks,
  borrowed: Flow,
  repaid: Flow,
}

// The rice that a year lacks beyond what a normal one does. The normal year's gap isn't costed,
// since the family didn't say they buy it.
spec fn extra_weight(family: Household, year: Year) -> Int {
  max(missing(family, year) - missing(family, :normal), 0)
}

// Rounds the running total and not each month, so that more rice never costs less.
fn market_cost(weights: MonthlySpecks, price: Money, rate: Rate) -> Flow {
  claim result.yearly == riel_for(price, rate, weights.sum(), kilogram)
  claim every at in 0..12 {
    if weights[at] == 0 { result.months[at] == 0 }
  }

  var costs = calendar.nothing, bought: Specks = 0
  for at, weight in weights {
    invariant bought == weights[..at].sum()
      and costs.sum() == riel_for(price, rate, bought, kilogram)

    costs[at] =
      price.in_riel(rate, bought + weight, kilogram) - price.in_riel(rate, bought, kilogram)
    bought += weight
  }

  Flow.of_months(costs)
}

spec fn all_earned(activities: [Activity], year: Year, rate: Rate) -> Int {
  activities.sum(activity => earned(activity, year, rate))
}

spec fn all_earned_in(month: Month, activities: [Activity], year: Year, rate: Rate) -> Int {
  activities.sum(activity => earned_in(month, activity, year, rate))
}

spec fn all_spent(activities: [Activity], year: Year, rate: Rate) -> Int {
  activities.sum(activity => spent(activity, year, rate))
}

spec fn all_spent_in(month: Month, activities: [Activity], year: Year, rate: Rate) -> Int {
  activities.sum(activity => spent_in(month, activity, year, rate))
}

fn total_income(family: Household, year: Year) -> Flow {
  claim result.yearly == all_earned(family.activities, year, family.rate)
  claim every month: Month {
    result.months[Int(month)] == all_earned_in(month, family.activities, year, family.rate)
  }

  var total = Flow.nothing()
  for activity in family.activities { total = total.plus(cash.income(activity, year, family.rate)) }

  total
}

fn total_outgoings(family: Household, year: Year) -> Flow {
  claim result.yearly == all_spent(family.activities, year, family.rate)
  claim every month: Month {
    result.months[Int(month)] == all_spent_in(month, family.activities, year, family.rate)
  }

  var total = Flow.nothing()
  for activity in family.activities {
    total = total.plus(cash.outgoings(activity, year, family.rate))
  }

  total
}

spec fn all_borrowed_in(month: Month, activities: [Activity], rate: Rate) -> Int {
  activities.sum(each => if each.terms is :loan(terms) {
    borrowed_in(month, terms, rate)
  } else {
    0
  })
}

spec fn all_repaid_in(month: Month, activities: [Activity], rate: Rate, first: Month) -> Int {
  activities.sum(each => if each.terms is :loan(terms) {
    repaid_in(month, terms, rate, first)
  } else {
    0
  })
}

spec fn all_burdens(activities: [Activity], rate: Rate) -> Int {
  activities.sum(each => if each.terms is :loan(terms) { yearly_burden(terms, rate) } else { 0 })
}

// Whether these are the totals of the household's loans, which don't depend on the kind of year.
spec fn are_loans_of(family: Household, borrowed: Flow, repaid: Flow) -> Bool {
  repaid.yearly - borrowed.yearly == all_burdens(family.activities, family.rate)
    and every month: Month {
      borrowed.months[Int(month)] == all_borrowed_in(month, family.activities, family.rate)
        and repaid.months[Int(month)]
          == all_repaid_in(month, family.activities, family.rate, family.first_month)
    }
}

fn borrowed_and_repaid(family: Household) -> (Flow, Flow) {
  claim are_loans_of(family, result.0, result.1)

  var borrowed = Flow.nothing(), repaid = Flow.nothing()
  for activity in family.activities {
    :loan(terms) = activity.terms else continue
    plan = terms.schedule(family.rate, family.first_month)
    (borrowed, repaid) = (borrowed.plus(plan.borrowed), repaid.plus(plan.repaid))
  }

  (borrowed, repaid)
}

pub fn Outlook.new(family: Household, year: Year) -> Outlook {
  // The household's cash is that of its activities, and nothing else but the extra rice.
  claim result.income.yearly == all_earned(family.activities, year, family.rate)
  claim result.outgoings.yearly
    == all_spent(family.activities, year, family.rate) + result.extra_rice.yearly
  claim every month: Month {
    result.income.months[Int(month)] == all_earned_in(month, family.activities, year, family.rate)
  }

  claim every month: Month {
    result.outgoings.months[Int(month)]
      == all_spent_in(month, family.activities, year, family.rate)
        + result.extra_rice.months[Int(month)]
  }

  claim result.extra_rice.yearly
    == riel_for(family.rice_price, family.rate, extra_weight(family, year), kilogram)
  claim every at in 0..12 {
    if result.extra_rice.months[at] > 0 { result.rice_short[at] > 0 }
  }

  claim result.rice_short == rice_store.of(family, year).short
  claim result.rice_short.sum() == missing(family, year)
  claim are_loans_of(family, result.borrowed, result.repaid)

  store = rice_store.of(family, year)
  to_buy = store.short_beyond(rice_store.of(family, :normal))
  extra_rice = market_cost(to_buy, family.rice_price, family.rate)
  outgoings = total_outgoings(family, year).plus(extra_rice)
  (income, (borrowed, repaid)) = (total_income(family, year), borrowed_and_repaid(family))
  Outlook { income, outgoings, extra_rice, rice_short: store.short, borrowed, repaid }
}

// The household, if one of its harvests were told in another way.
spec fn retells(second: Household, first: Household, at: Size, crop: Harvest) -> Bool {
  at < first.activities.size
    and identical(second, Household { ..first, activities: second.activities })
    and identical(second.activities, first.activities.with_item_at(at, Activity {
      ..first.activities[at],
      terms: :harvest(crop),
    }))
}

// However much of a harvest is kept, stored or set aside, the household has not a riel more income
// in any month of either year.
pub proof fn kept_produce_is_not_household_income(
  first: Household,
  second: Household,
  at: Size,
  crop: Harvest,
  kept: Quantity,
  stored: Quantity,
  set_aside: Quantity,
  year: Year,
  month: Month,
) {
  require retells(second, first, at, Harvest { ..crop, kept, stored, set_aside })
  require first.activities[at].terms == :harvest(crop)

  claim if Outlook(first, year) returns before {
    if Outlook(second, year) returns after {
      before.income.months[Int(month)] == after.income.months[Int(month)]
        and before.income.yearly == after.income.yearly
    }
  }

  prove earned(first.activities[at], year, first.rate)
    == earned(second.activities[at], year, first.rate)
  prove earned_in(month, first.activities[at], year, first.rate)
    == earned_in(month, second.activities[at], year, first.rate)
}

// Whether a year has no more income than another, no less to pay, even on its loans, and no less
// rice missing.
spec fn Outlook.is_no_richer_than(self, other: Outlook) -> Bool {
  @income.yearly <= other.income.yearly
    and @outgoings.yearly >= other.outgoings.yearly
    and @repaid.yearly - @borrowed.yearly >= other.repaid.yearly - other.borrowed.yearly
    and @rice_short.sum() >= other.rice_short.sum()
}

// Whatever else the family has said, making one poor harvest smaller never improves its poor year.
pub proof fn a_worse_harvest_is_never_richer(
  first: Household,
  second: Household,
  at: Size,
  crop: Harvest,
  less: Quantity,
) {
  require retells(second, first, at, Harvest { ..crop, in_poor_year: :instead(less) })
  require first.activities[at].terms == :harvest(crop)
  require weight_a_year(crop, less) <= weight_harvested(crop, :poor)

  claim if Outlook(first, :poor) returns before {
    if Outlook(second, :poor) returns after { after.is_no_richer_than(before) }
  }

  spec (was, now) = (first.activities[at], second.activities[at])
  spec worse = Harvest { ..crop, in_poor_year: :instead(less) }
  smaller_harvest(now, worse, :poor, was, crop, :poor, first.rate, first.milling)
  same_in_other_ways(now, was, crop, less, first.rate, first.milling)
  prove all_earned(second.activities, :poor, second.rate)
    <= all_earned(first.activities, :poor, first.rate)
  prove all_spent(second.activities, :poor, second.rate)
    == all_spent(first.activities, :poor, first.rate)
  prove rice.all_stored(second) == rice.all_stored(first)    // The store is as it was.
  prove missing(second, :normal) == missing(first, :normal)  // So is the gap that isn't costed.
  prove missing(second, :poor) >= missing(first, :poor)
  money.less_is_worth_no_more(
    first.rice_price,
    first.rate,
    extra_weight(first, :poor),
    extra_weight(second, :poor),
    kilogram,
  )
}

// Whether the family says that it gets more from an activity in a poor year, or spends less on it.
spec fn gains_in_poor_year(subject: Activity, rate: Rate) -> Bool {
  match subject.terms {
    :harvest(crop) => weight_harvested(crop, :poor) > weight_harvested(crop, :normal)
    :takings(payment) => payment_total(payment, :poor, rate) > payment_total(payment, :normal, rate)
    :spending(payment) =>
      payment_total(payment, :poor, rate) < payment_total(payment, :normal, rate)
    :rice_eaten(_) | :rice_bought(_, _) | :loan(_) => false
  }
}

pub proof fn a_poor_year_is_never_richer(family: Household) {
  require every subject in family.activities { not gains_in_poor_year(subject, family.rate) }

  claim if Outlook(family, :normal) returns normal {
    if Outlook(family, :poor) returns poor { poor.is_no_richer_than(normal) }
  }

  prove every subject in family.activities {
    earned(subject, :poor, family.rate) <= earned(subject, :normal, family.rate)
      and spent(subject, :poor, family.rate) >= spent(subject, :normal, family.rate)
      and rice.net_of(subject, :poor, family.milling)
        <= rice.net_of(subject, :normal, family.milling)
  } by {
    no_gain(subject, family.rate, family.milling)
  }

  sum_le(
    family.activities,
    each => rice.net_of(each, :poor, family.milling),
    each => rice.net_of(each, :normal, family.milling),
  )
  prove missing(family, :poor) >= missing(family, :normal)
}

pub fn Outlook.left_over(self, month: Month) -> i128 {
  @income.months[Int(month)] - @outgoings.months[Int(month)]
}

pub fn Outlook.lacks_rice(self, month: Month) -> Bool { @rice_short[Int(month)] > 0 }

// How far ahead the year ends, counting loans but not savings.
pub fn Outlook.year_end(self) -> i128 {
  @income.yearly - @outgoings.yearly + @borrowed.yearly - @repaid.yearly
}

// One more loan adds not a riel to any month's income, and never makes the year end further ahead.
pub proof fn a_loan_is_never_a_gain(
  first: Household,
  second: Household,
  added: Activity,
  at: Size,
  year: Year,
  month: Month,
) {
  require added.terms is :loan(_) and at <= first.activities.size
  require identical(second, Household { ..first, activities: second.activities })
  require identical(second.activities, first.activities[..at] + [added] + first.activities[at..])

  claim if Outlook(first, year) returns before {
    if Outlook(second, year) returns after {
      after.income.months[Int(month)] == before.income.months[Int(month)]
        and after.year_end() <= before.year_end()
    }
  }

  a_loan_alone(added, year, month, first.rate, first.milling)
  prove first.activities == first.activities[..at] + first.activities[at..]
  prove all_earned_in(month, second.activities, year, second.rate)
    == all_earned_in(month, first.activities, year, first.rate)
  prove all_earned(second.activities, year, second.rate)
    == all_earned(first.activities, year, first.rate)
  prove all_spent(second.activities, year, second.rate)
    >= all_spent(first.activities, year, first.rate)
  prove all_burdens(second.activities, second.rate) >= all_burdens(first.activities, first.rate)
  prove rice.all_stored(second) == rice.all_stored(first)
  prove missing(second, :normal) == missing(first, :normal)
  prove missing(second, year) == missing(first, year)
}

// What's borrowed isn't counted here, since it doesn't stop a month from being lean.
pub fn Outlook.is_lean(self, month: Month) -> Bool {
  @left_over(month) < @repaid.months[Int(month)] or @lacks_rice(month)
}

pub fn Outlook.lean_months(self) -> List<Month> {
  claim every month: Month {
    result.has(month)
      == (@outgoings.months[Int(month)] + @repaid.months[Int(month)] > @income.months[Int(month)]
        or @rice_short[Int(month)] > 0)
  }

  Month.all.filter(month => @is_lean(month))
}

// From the family's own words to the months that are shown as lean.
pub proof fn lean_just_when_short(family: Household, year: Year, month: Month) {
  spec (income, outgoings) = (
    all_earned_in(month, family.activities, year, family.rate),
    all_spent_in(month, family.activities, year, family.rate),
  )
  spec repaid = all_repaid_in(month, family.activities, family.rate, family.first_month)

  claim if Outlook(family, year) returns outlook {
    if outlook.is_lean(month) returns is_lean {
      is_lean == (outgoings + repaid > income or outlook.rice_short[Int(month)] > 0)
    }
  }
}

// A run of months, and how much more goes out than comes in over all of it.
pub data Stretch { first: Month, last: Month, shortfall: i128 }

// How much more goes out than comes in over so many months from `first`.
spec fn Outlook.shortfall_over(self, first: Month, months: Int) -> Int {
  if months <= 0 { return 0 }
  last = (Int(first) + months - 1) % 12
  @shortfall_over(first, months - 1) + @outgoings.months[last] - @income.months[last]
}

spec fn Outlook.really_has(self, stretch: Stretch?) -> Bool {
  some(run) = stretch else return true
  months = (Int(run.last) + 12 - Int(run.first)) % 12 + 1
  run.shortfall > 0 and run.shortfall == @shortfall_over(run.first, months)
}

// Returns the run of months that needs the most saved or borrowed, or none if no month needs any.
// Of two that need as much, it's the shorter.
pub fn Outlook.hardest_stretch(self) -> Stretch? {
  claim @really_has(result)
  claim every first: Month {
    every months in 1..=12 { @shortfall_over(first, months) <= (result?.shortfall else 0) }
  }

  var hardest: Stretch? = none, shortfalls = calendar.nothing
  for step in 0..12 {
    for at, first in Month.all {
      invariant every start: Month {
        shortfalls[Int(start)]
          == @shortfall_over(start, if Int(start) < at { step + 1 } else { step })
      }

      invariant every start: Month {
        every months in 1..=step + 1 {
          if months <= step or Int(start) < at {
            @shortfall_over(start, months) <= (hardest?.shortfall else 0)
          }
        }
      }

      last = first.plus(step)
      shortfalls[at] -= @left_over(last)
      if shortfalls[at] > (hardest?.shortfall else 0) {
        hardest = Stretch { first, last, shortfall: shortfalls[at] }
      }
    }
  }

  hardest
}
