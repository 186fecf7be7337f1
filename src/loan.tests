import ./samples { amount, june_loan, older_debt }

// A dollar is 4,000r, and the first month is March.
fn Loan.from_march(self) -> Schedule { @schedule(4000, :mar) }

// The months that have an amount, from January.
fn listed(flow: Flow) -> Text {
  Month.all
    .filter(month => flow.months[Int(month)] > 0)
    .map(month => "{month.label()} {flow.months[Int(month)]}")
    .join(", ")
}

test "equal parts begin the month after, with interest on what's still owed" {
  plan = june_loan(:equal_parts).from_march()
  expect listed(plan.borrowed) == "Jun 1200000"
  expect listed(plan.repaid)
    == "Jul 218000, Aug 215000, Sep 212000, Oct 209000, Nov 206000, Dec 203000"
  expect plan.interest == 63_000 and plan.still_owed == 0
}

test "the principal may wait for the last month, and so may the interest" {
  expect listed(june_loan(:interest_monthly).from_march().repaid)
    == "Jul 18000, Aug 18000, Sep 18000, Oct 18000, Nov 18000, Dec 1218000"
  expect listed(june_loan(:all_at_end).from_march().repaid) == "Dec 1308000"
}

test "December runs on into January, and the last part takes the remainder" {
  november = samples.november_loan()
  expect listed(november.from_march().repaid) == "Jan 341666, Feb 337501, Dec 345833"
  expect listed(Loan { ..november, term: 12, repaying: :all_at_end }.from_march().repaid)
    == "Nov 1150000"
}

test "an older debt brings nothing, and only its first twelve payments count" {
  plan = older_debt(:equal_parts).from_march()
  for step in 0..12 {
    expect plan.repaid.months[Int(Month.mar.plus(step))] == 515_200 - 4800 * step
  }

  expect plan.borrowed.yearly == 0 and plan.repaid.yearly == 5_865_600
  expect plan.interest == 1_065_600 and plan.still_owed == 4_800_000

  waiting = older_debt(:all_at_end).from_march()
  expect waiting.repaid.yearly == 0 and waiting.interest == 0 and waiting.still_owed == 9_600_000
}

test "an older debt is paid off in the twelfth month, but not in a thirteenth" {
  debt = older_debt(:all_at_end)
  expect listed(Loan { ..debt, term: 12 }.from_march().repaid) == "Feb {9_600_000 + 12 * 115_200}"
  expect listed(Loan { ..debt, term: 13 }.from_march().repaid) == ""
}

test "each month's interest is rounded by itself, with halves up" {
  (riel, interest) = each((49, 0), (50, 3), (149, 3), (150, 6))
  small = Loan {
    taken: :earlier,
    amount: amount("{riel}r"),
    interest: 1,
    term: 3,
    repaying: each(:interest_monthly, :all_at_end),
  }

  expect small.from_march().interest == interest
}

test "the amount is changed to riel once, before it's divided" {
  cents = Loan { taken: :yearly(:jan), amount: amount("$0.05"), term: 4 }
  expect listed(cents.schedule(4110, :jan).repaid) == "Feb 51, Mar 51, Apr 51, May 53"
}

test "the principal that's repaid and still owed is the amount" (
  terms: Loan,
  rate: Rate,
  first_month: Month,
) {
  plan = terms.schedule(rate, first_month)
  expect plan.repaid.yearly - plan.interest + plan.still_owed == terms.amount.in_riel(rate)
  expect plan.borrowed.yearly <= plan.repaid.yearly
}
