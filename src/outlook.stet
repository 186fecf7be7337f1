// The whole household's year: its cash month by month, and which months are lean. The claims
// that compare two years or two households are in proofs/outlook.stet.
part proofs/outlook

import ./activity { Activity }
import ./calendar { Month, Year }
import ./cash { earned, earned_in, payment_total, spent, spent_in }
import ./flow { Flow }
import ./harvest { Harvest, weight_a_year, weight_harvested }
import ./household { Household, Milling }
import ./loan { borrowed_in, repaid_in, yearly_burden }
import ./measure { Quantity }
import ./money { Money, Rate, riel_for }
import ./rice { missing }
import ./rice_store
import ./weight { MonthlySpecks, Specks, kilogram }

// `outgoings` includes `extra_rice`, which is what it costs to make up for a poor harvest. Neither
// it nor `income` includes loans.
pub data Outlook {
  income: Flow,
  outgoings: Flow,
  extra_rice: Flow,
  rice_short: MonthlySpecks,
  borrowed: Flow,
  repaid: Flow,
}

pub fn Outlook.new(family: Household, year: Year) -> Outlook {
  // The household's cash is that of its activities, and nothing else but the extra rice.
  claim result.income.yearly == all_earned(family.activities, year, family.rate)
  claim result.outgoings.yearly
    == all_spent(family.activities, year, family.rate) + result.extra_rice.yearly
  claim every month: Month {
    result.income.months[Int(month)] == all_earned_in(month, family.activities, year, family.rate)
  }

  claim every month: Month {
    result.outgoings.months[Int(month)]
      == all_spent_in(month, family.activities, year, family.rate)
        + result.extra_rice.months[Int(month)]
  }

  claim result.extra_rice.yearly
    == riel_for(family.rice_price, family.rate, extra_weight(family, year), kilogram)
  claim every at in 0..12 {
    if result.extra_rice.months[at] > 0 { result.rice_short[at] > 0 }
  }

  claim result.rice_short == rice_store.of(family, year).short
  claim result.rice_short.sum() == missing(family, year)
  claim are_loans_of(family, result.borrowed, result.repaid)

  store = rice_store.of(family, year)
  to_buy = store.short_beyond(rice_store.of(family, :normal))
  extra_rice = market_cost(to_buy, family.rice_price, family.rate)
  outgoings = total_outgoings(family, year).plus(extra_rice)
  (income, (borrowed, repaid)) = (total_income(family, year), borrowed_and_repaid(family))
  Outlook { income, outgoings, extra_rice, rice_short: store.short, borrowed, repaid }
}

pub fn Outlook.left_over(self, month: Month) -> i128 {
  @income.months[Int(month)] - @outgoings.months[Int(month)]
}

pub fn Outlook.lacks_rice(self, month: Month) -> Bool { @rice_short[Int(month)] > 0 }

// How far ahead the year ends, counting loans but not savings.
pub fn Outlook.year_end(self) -> i128 {
  @income.yearly - @outgoings.yearly + @borrowed.yearly - @repaid.yearly
}

pub type LeanReason = cash | cash_and_rice | loan | loan_and_rice | rice

// A loan is a reason only if the month has enough cash before its repayments.
table reason_for(lacks_cash: Bool, cannot_repay: Bool, lacks_rice: Bool) -> LeanReason? {
  true  | _     | true  => :cash_and_rice
  true  | _     | false => :cash
  false | true  | true  => :loan_and_rice
  false | true  | false => :loan
  false | false | true  => :rice
  false | false | false => none
}

// Returns none for a good month. What's borrowed isn't counted here, since it doesn't stop a month
// from being lean.
pub fn Outlook.lean_reason(self, month: Month) -> LeanReason? {
  left = @left_over(month)
  reason_for(left < 0, left < @repaid.months[Int(month)], @lacks_rice(month))
}

pub fn Outlook.is_lean(self, month: Month) -> Bool { @lean_reason(month) is not none }

pub fn Outlook.lean_months(self) -> List<Month> {
  claim every month: Month {
    result.has(month)
      == (@outgoings.months[Int(month)] + @repaid.months[Int(month)] > @income.months[Int(month)]
        or @rice_short[Int(month)] > 0)
  }

  Month.all.filter(month => @is_lean(month))
}

// A run of months, and how much more goes out than comes in over all of it.
pub data Stretch { first: Month, last: Month, shortfall: i128 }

// Returns the run of months that needs the most saved or borrowed, or none if no month needs any.
// Of two that need as much, it's the shorter.
pub fn Outlook.hardest_stretch(self) -> Stretch? {
  claim @really_has(result)
  claim every first: Month {
    every months in 1..=12 { @shortfall_over(first, months) <= (result?.shortfall else 0) }
  }

  var hardest: Stretch? = none, shortfalls = calendar.nothing
  for step in 0..12 {
    for at, first in Month.all {
      invariant every start: Month {
        shortfalls[Int(start)]
          == @shortfall_over(start, if Int(start) < at { step + 1 } else { step })
      }

      invariant every start: Month {
        every months in 1..=step + 1 {
          if months <= step or Int(start) < at {
            @shortfall_over(start, months) <= (hardest?.shortfall else 0)
          }
        }
      }

      last = first.plus(step)
      shortfalls[at] -= @left_over(last)
      if shortfalls[at] > (hardest?.shortfall else 0) {
        hardest = Stretch { first, last, shortfall: shortfalls[at] }
      }
    }
  }

  hardest
}

// Rounds the running total and not each month, so that more rice never costs less.
fn market_cost(weights: MonthlySpecks, price: Money, rate: Rate) -> Flow {
  claim result.yearly == riel_for(price, rate, weights.sum(), kilogram)
  claim every at in 0..12 {
    if weights[at] == 0 { result.months[at] == 0 }
  }

  var costs = calendar.nothing, bought: Specks = 0
  for at, weight in weights {
    invariant bought == weights[..at].sum()
      and costs.sum() == riel_for(price, rate, bought, kilogram)

    costs[at] =
      price.in_riel(rate, bought + weight, kilogram) - price.in_riel(rate, bought, kilogram)
    bought += weight
  }

  Flow.of_months(costs)
}

fn total_income(family: Household, year: Year) -> Flow {
  claim result.yearly == all_earned(family.activities, year, family.rate)
  claim every month: Month {
    result.months[Int(month)] == all_earned_in(month, family.activities, year, family.rate)
  }

  var total = Flow.nothing()
  for activity in family.activities { total = total.plus(cash.income(activity, year, family.rate)) }

  total
}

fn total_outgoings(family: Household, year: Year) -> Flow {
  claim result.yearly == all_spent(family.activities, year, family.rate)
  claim every month: Month {
    result.months[Int(month)] == all_spent_in(month, family.activities, year, family.rate)
  }

  var total = Flow.nothing()
  for activity in family.activities {
    total = total.plus(cash.outgoings(activity, year, family.rate))
  }

  total
}

fn borrowed_and_repaid(family: Household) -> (Flow, Flow) {
  claim are_loans_of(family, result.0, result.1)

  var borrowed = Flow.nothing(), repaid = Flow.nothing()
  for activity in family.activities {
    :loan(terms) = activity.terms else continue
    plan = terms.schedule(family.rate, family.first_month)
    (borrowed, repaid) = (borrowed.plus(plan.borrowed), repaid.plus(plan.repaid))
  }

  (borrowed, repaid)
}

// The rest is what the claims above are stated in. It shares none of the code that it judges.

spec fn all_earned(activities: [Activity], year: Year, rate: Rate) -> Int {
  activities.sum(activity => earned(activity, year, rate))
}

spec fn all_earned_in(month: Month, activities: [Activity], year: Year, rate: Rate) -> Int {
  activities.sum(activity => earned_in(month, activity, year, rate))
}

spec fn all_spent(activities: [Activity], year: Year, rate: Rate) -> Int {
  activities.sum(activity => spent(activity, year, rate))
}

spec fn all_spent_in(month: Month, activities: [Activity], year: Year, rate: Rate) -> Int {
  activities.sum(activity => spent_in(month, activity, year, rate))
}

spec fn all_borrowed_in(month: Month, activities: [Activity], rate: Rate) -> Int {
  activities.sum(each => if each.terms is :loan(terms) {
    borrowed_in(month, terms, rate)
  } else {
    0
  })
}

spec fn all_repaid_in(month: Month, activities: [Activity], rate: Rate, first: Month) -> Int {
  activities.sum(each => if each.terms is :loan(terms) {
    repaid_in(month, terms, rate, first)
  } else {
    0
  })
}

spec fn all_burdens(activities: [Activity], rate: Rate) -> Int {
  activities.sum(each => if each.terms is :loan(terms) { yearly_burden(terms, rate) } else { 0 })
}

// Whether these are the totals of the household's loans, which don't depend on the kind of year.
spec fn are_loans_of(family: Household, borrowed: Flow, repaid: Flow) -> Bool {
  repaid.yearly - borrowed.yearly == all_burdens(family.activities, family.rate)
    and every month: Month {
      borrowed.months[Int(month)] == all_borrowed_in(month, family.activities, family.rate)
        and repaid.months[Int(month)]
          == all_repaid_in(month, family.activities, family.rate, family.first_month)
    }
}

// The rice that a year lacks beyond what a normal one does. The normal year's gap isn't costed,
// since the family didn't say they buy it.
spec fn extra_weight(family: Household, year: Year) -> Int {
  max(missing(family, year) - missing(family, :normal), 0)
}

// How much more goes out than comes in over so many months from `first`.
spec fn Outlook.shortfall_over(self, first: Month, months: Int) -> Int {
  if months <= 0 { return 0 }
  last = (Int(first) + months - 1) % 12
  @shortfall_over(first, months - 1) + @outgoings.months[last] - @income.months[last]
}

spec fn Outlook.really_has(self, stretch: Stretch?) -> Bool {
  some(run) = stretch else return true
  months = (Int(run.last) + 12 - Int(run.first)) % 12 + 1
  run.shortfall > 0 and run.shortfall == @shortfall_over(run.first, months)
}
