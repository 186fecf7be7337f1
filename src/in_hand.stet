// Follows the family's cash from its savings through twelve months, with its loans.
import ./calendar { Month }
import ./household { Household }
import ./money { riel_for }
import ./outlook { Outlook }

// In riel.
pub data InHand {
  savings: i128,
  // What's in hand at the end of each month, from the household's first.
  month_ends: List<i128>,
  // The first month that ends below 0.
  runs_out: Month?,
  lowest: i128,
  lowest_in: Month,
}

// What the family has after so many months from `first`.
spec fn held_after(months: Int, outlook: Outlook, first: Month, savings: Int) -> Int {
  if months <= 0 { return savings }
  last = (Int(first) + months - 1) % 12
  held_after(months - 1, outlook, first, savings)
    + outlook.income.months[last]
    + outlook.borrowed.months[last]
    - outlook.outgoings.months[last]
    - outlook.repaid.months[last]
}

spec fn months_after(first: Month, month: Month) -> Int { (Int(month) + 12 - Int(first)) % 12 }

spec fn InHand.follows(self, outlook: Outlook, first: Month, savings: Int) -> Bool {
  @savings == savings and @month_ends.size == 12 and every step in 0..12 {
    @month_ends[step] == held_after(step + 1, outlook, first, savings)
  }
}

// Whether `runs_out` is the first month below 0, and `lowest_in` is the earliest of the lowest.
spec fn InHand.has_true_finding(self, first: Month) -> Bool {
  if @month_ends.size != 12 { return false }
  lasts_for = if @runs_out is some(month) { months_after(first, month) } else { 12 }
  low = months_after(first, @lowest_in)
  (lasts_for == 12 or @month_ends[lasts_for] < 0)
    and @month_ends[..lasts_for].all(riel => riel >= 0)
    and @lowest == @month_ends[low]
    and @month_ends.all(riel => riel >= @lowest)
    and @month_ends[..low].all(riel => riel > @lowest)
}

fn follow(outlook: Outlook, first_month: Month, savings: i128) -> InHand {
  claim result.follows(outlook, first_month, savings)
  claim result.has_true_finding(first_month)

  var month_ends = List<i128>(), cash = savings
  for step in 0..12 {
    invariant month_ends.size == step and cash == held_after(step, outlook, first_month, savings)

    month = first_month.plus(step)
    cash += outlook.left_over(month)
    cash += outlook.borrowed.months[Int(month)] - outlook.repaid.months[Int(month)]
    month_ends.push(cash)
  }

  runs_out = month_ends.find_where(riel => riel < 0).map(step => first_month.plus(step))
  low = month_ends.find_min_by(riel => riel) else panic("there are twelve")
  InHand {
    savings,
    month_ends,
    runs_out,
    lowest: month_ends[low],
    lowest_in: first_month.plus(low),
  }
}

// Returns none until there's a loan, or savings are entered. Savings that aren't count as 0.
pub fn of(family: Household, outlook: Outlook) -> InHand? {
  spec saved = if family.savings is some(amount) { riel_for(amount, family.rate, 1, 1) } else { 0 }
  claim (result is none)
    == (family.savings is none
      and every subject in family.activities { subject.terms is not :loan(_) })
  claim if result is some(held) {
    held.follows(outlook, family.first_month, saved) and held.has_true_finding(family.first_month)
  }

  // The month in which the cash runs out is never shown as a good one.
  claim if result?.runs_out is some(month) { outlook.is_lean(month) }

  if family.savings is none and not family.has_loans() { return none }
  savings = if family.savings is some(amount) { amount.in_riel(family.rate) } else { 0 }
  follow(outlook, family.first_month, savings)
}
