// The whole household's year: its cash month by month, and which months are lean.
import ./calendar { Month, Monthly, Year }
import ./cash
import ./flow { Flow }
import ./household { Household }
import ./measure { kilogram }
import ./rice

// `outgoings` includes `extra_rice`, which is what it costs to make up for a poor harvest.
pub data Outlook { income: Flow, outgoings: Flow, extra_rice: Flow, rice_short: Monthly }

// Rice that's missing even in a normal year isn't costed, since the family didn't say they buy it.
fn extra_rice_cost(family: Household, short: Monthly) -> Flow {
  usually_short = rice.store(family, :normal).short
  var costs = calendar.nothing
  for at in 0..12 {
    extra = max(short[at] - usually_short[at], 0)
    costs[at] = family.rice_price.in_riel(family.rate, extra, kilogram)
  }

  Flow.of_months(costs)
}

pub fn Outlook.new(family: Household, year: Year) -> Outlook {
  rice_short = rice.store(family, year).short
  extra_rice = extra_rice_cost(family, rice_short)
  var income = Flow.nothing(), outgoings = extra_rice
  for activity in family.activities {
    income = income.plus(cash.income(activity, year, family.rate))
    outgoings = outgoings.plus(cash.outgoings(activity, year, family.rate))
  }

  Outlook { income, outgoings, extra_rice, rice_short }
}

pub fn Outlook.left_over(self, month: Month) -> i128 {
  @income.months[Int(month)] - @outgoings.months[Int(month)]
}

pub fn Outlook.lacks_rice(self, month: Month) -> Bool { @rice_short[Int(month)] > 0 }

pub fn Outlook.is_lean(self, month: Month) -> Bool { @left_over(month) < 0 or @lacks_rice(month) }

pub fn Outlook.lean_months(self) -> List<Month> {
  claim every month: Month {
    result.has(month)
      == (@outgoings.months[Int(month)] > @income.months[Int(month)] or @rice_short[Int(month)] > 0)
  }

  Month.all.filter(month => @is_lean(month))
}

// A run of months, and how much more goes out than comes in over all of it.
pub data Stretch { first: Month, last: Month, shortfall: i128 }

// Returns the run of months that needs the most saved or borrowed, or none if no month needs any.
// Of two that need as much, it's the shorter.
pub fn Outlook.hardest_stretch(self) -> Stretch? {
  var hardest: Stretch? = none, shortfalls = calendar.nothing
  for step in 0..12 {
    for at, first in Month.all {
      last = first.plus(step)
      shortfalls[at] -= @left_over(last)
      if shortfalls[at] > (hardest?.shortfall else 0) {
        hardest = Stretch { first, last, shortfall: shortfalls[at] }
      }
    }
  }

  hardest
}
