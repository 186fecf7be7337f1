// Shows the figures of a money table in riel or in dollars. Everything is worked out in riel, and
// changed only here, as it's shown.
import ./calendar { Monthly }
import ./loan { Schedule }
import ./money { Rate, with_commas }

pub type Currency = riel | dollars

pub fn Currency.other(self) -> Currency {
  if self is :riel { :dollars } else { :riel }
}

// How far a figure is above what the riel are worth, in hundredths of a riel. A cent is `rate`.
spec fn excess(cents: Int, riel: Int, rate: Int) -> Int { cents * rate - riel * 100 }

// The cents that are nearest to so many riel.
spec fn cents_for(riel: Int, rate: Rate) -> Int {
  claim if riel >= 0 { -rate < 2 * excess(result, riel, rate) <= rate }
  claim if riel <= 0 { -rate <= 2 * excess(result, riel, rate) < rate }

  if riel >= 0 { (riel * 100 + rate / 2) / rate } else { -((rate / 2 - riel * 100) / rate) }
}

// Halves go away from 0, so that a shortfall has the same digits as the spending that made it.
fn nearest_cents(riel: i128, rate: Rate) -> i128 {
  claim result == cents_for(riel, rate)

  cents = (riel.abs() * 200 + rate) / (2 * rate)
  if riel < 0 { -cents } else { cents }
}

// If the months are on one side of their year, one of them was rounded to that side.
proof fn some_month_is_behind(months: Monthly, cents: Monthly, rate: Rate, step: Int) {
  require step == 1 or step == -1
  require (cents_for(months.sum(), rate) - cents.sum()) * step > 0
  claim any at in 0..12 { excess(cents[at], months[at], rate) * step < 0 }

  prove excess(cents.sum(), months.sum(), rate) * step < 0
}

// Each month is rounded to the nearest cent, unless they then wouldn't add up to their year. In
// that case, those that were closest to rounding the other way do so.
fn months_in_cents(months: Monthly, rate: Rate) -> Monthly {
  claim result.sum() == cents_for(months.sum(), rate)
  claim every at in 0..12 { -rate < excess(result[at], months[at], rate) < rate }

  spec nearest = months.map(riel => cents_for(riel, rate))
  claim if nearest.sum() == result.sum() {
    every at in 0..12 { result[at] == nearest[at] }
  }

  // Nothing moves into a month that has nothing, and no shortfall becomes a surplus.
  claim every at in 0..12 {
    (months[at] > 0 or result[at] <= 0) and (months[at] < 0 or result[at] >= 0)
  }

  year = nearest_cents(months.sum(), rate)
  var cents = calendar.nothing
  for at, riel in months { cents[at] = nearest_cents(riel, rate) }
  while cents.sum() != year {
    // A month only moves toward its exact worth, so it stays within a cent of that.
    invariant every at in 0..12 { -rate < excess(cents[at], months[at], rate) < rate }
    invariant if nearest.sum() == year {
      every at in 0..12 { cents[at] == nearest[at] }
    }

    step: i128 = if cents.sum() < year { 1 } else { -1 }
    gaps = List.filled_by(12, at => (months[at] * 100 - cents[at] * rate) * step)
    widest = gaps.find_max_by(gap => gap) else panic("there are twelve")
    prove gaps[widest] > 0 by { some_month_is_behind(months, cents, rate, step) }
    cents[widest] += step
  }

  cents
}

// A loan's interest, and the principal that's still owed. Rounding each by itself could make what's
// repaid and owed differ from the loan's amount, so one of them takes up the odd cent.
fn interest_and_owed_in_cents(plan: Schedule, rate: Rate) -> (i128, i128) {
  require plan.interest >= 0 and plan.still_owed >= 0 and plan.repaid.yearly >= plan.interest
  spec whole = plan.repaid.yearly - plan.interest + plan.still_owed
  claim cents_for(plan.repaid.yearly, rate) - result.0 + result.1 == cents_for(whole, rate)
  claim result.0 >= 0 and (result.0 - cents_for(plan.interest, rate)).abs() <= 1
  claim result.1 >= 0 and (result.1 - cents_for(plan.still_owed, rate)).abs() <= 1

  // A dash hides nothing.
  claim (plan.interest > 0 or result.0 == 0) and (plan.still_owed > 0 or result.1 == 0)

  amount = nearest_cents(plan.repaid.yearly - plan.interest + plan.still_owed, rate)
  repaid = nearest_cents(plan.repaid.yearly, rate)
  interest = nearest_cents(plan.interest, rate)
  owed = amount - (repaid - interest)
  prove -2 * rate < (owed - cents_for(plan.still_owed, rate)) * rate < 2 * rate
  if plan.still_owed == 0 or owed < 0 { (repaid - amount, 0) } else { (interest, owed) }
}

// The sign is the riel's, so that a shortfall of under half a cent still shows as one.
fn cents_text(cents: i128, riel: i128) -> Text {
  sign = if riel < 0 { "-" } else { "" }
  "{sign}{with_commas(cents.abs() / 100)}.{Int(cents.abs() % 100).zero_pad(2)}"
}

fn cents_figure(cents: i128, riel: i128) -> Text {
  if riel == 0 { "-" } else { cents_text(cents, riel) }
}

// The currency that a table is in, and the household's rate.
pub data Exchange { currency: Currency, rate: Rate }

pub fn Exchange.text(self, riel: i128) -> Text {
  match @currency {
    :riel => with_commas(riel)
    :dollars => cents_text(nearest_cents(riel, @rate), riel)
  }
}

// The same, with a dash for 0.
pub fn Exchange.figure(self, riel: i128) -> Text {
  if riel == 0 { "-" } else { @text(riel) }
}

// The figures of twelve months from January, which add up to the figure of their year.
pub fn Exchange.month_figures(self, months: Monthly) -> List<Text> {
  if @currency is :riel { return months.map(money.figure) }
  cents = months_in_cents(months, @rate)
  List.filled_by(12, at => cents_figure(cents[at], months[at]))
}

// What's borrowed and repaid in the twelve months, the interest, and what's still owed.
pub fn Exchange.loan_figures(self, plan: Schedule) -> List<Text> {
  flows: List<Text> = [@figure(plan.borrowed.yearly), @figure(plan.repaid.yearly)]
  if @currency is :riel {
    return flows + [@figure(plan.interest), @figure(plan.still_owed)]
  }

  (interest, owed) = interest_and_owed_in_cents(plan, @rate)
  flows + [cents_figure(interest, plan.interest), cents_figure(owed, plan.still_owed)]
}
