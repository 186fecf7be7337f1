// Follows the family's cash from its savings through twelve months, with its loans.
import ./calendar { Month }
import ./household { Household }
import ./outlook { Outlook }

// In riel.
pub data InHand {
  savings: i128,
  // What's in hand at the end of each month, from the household's first.
  month_ends: List<i128>,
  // The first month that ends below 0.
  runs_out: Month?,
  lowest: i128,
  lowest_in: Month,
}

fn follow(outlook: Outlook, first_month: Month, savings: i128) -> InHand {
  var month_ends = List<i128>(), cash = savings
  for step in 0..12 {
    month = first_month.plus(step)
    cash += outlook.left_over(month)
    cash += outlook.borrowed.months[Int(month)] - outlook.repaid.months[Int(month)]
    month_ends.push(cash)
  }

  runs_out = month_ends.find_where(riel => riel < 0).map(step => first_month.plus(step))
  low = month_ends.find_min_by(riel => riel) else panic("there are twelve")
  InHand {
    savings,
    month_ends,
    runs_out,
    lowest: month_ends[low],
    lowest_in: first_month.plus(low),
  }
}

// Returns none until there's a loan, or savings are entered. Savings that aren't count as 0.
pub fn of(family: Household, outlook: Outlook) -> InHand? {
  if family.savings is none and not family.has_loans() { return none }
  savings = if family.savings is some(amount) { amount.in_riel(family.rate) } else { 0 }
  follow(outlook, family.first_month, savings)
}
