// A loan, and what it brings and costs in each month. None of that is income or spending.
import ./calendar { Month }
import ./flow { Flow }
import ./money { Money, Rate, riel_for }
import ./typed { Number, Refusal }

pub const longest_yearly_term = 12
pub const longest_term = 240

// In percent a month.
pub type Interest = Number where 0 <= it <= 20

pub fn interest_text(interest: Interest) -> Text { "{interest.text().without_trailing_zeros()}%" }

pub fn parse_interest(entry: Str) -> Interest {
  refusal = Refusal { message: "Type a percentage from 0 to 20, as in: 1.5" }
  Interest.of(typed.number(typed.trim(entry).trim_suffix("%")) else fail refusal) else fail refusal
}

// In months.
pub type Term = Int where 1 <= it <= longest_term

// A loan is taken in the same month of every year, or else it's a debt from before this year.
pub type Taken = yearly(Month) | earlier

pub table Repaying | title: Str {
  equal_parts      | "equal parts"
  interest_monthly | "interest each month"
  all_at_end       | "all at the end"
}

// An older debt's amount is what's still owed, and its term is the months to go.
pub data Loan {
  taken: Taken,
  amount: Money = Money {},
  interest: Interest = 0,
  term: Term = longest_yearly_term,
  repaying: Repaying = :equal_parts,
} where taken is :earlier or term <= longest_yearly_term

pub fn Loan.text(self) -> Text {
  when: Text = if @taken is :yearly(month) { "every {month.label()}" } else { "owed" }
  "{@amount.text()} {when} at {interest_text(@interest)} "
    + "for {@term.with_noun("month", "months")}, {@repaying.title}"
}

// What the family's own words come to, apart from the code that works it out. Payments are counted
// from 0.
pub spec fn amount_of(terms: Loan, rate: Rate) -> Int { riel_for(terms.amount, rate, 1, 1) }

spec fn owed_before(payment: Int, terms: Loan, amount: Int) -> Int {
  if payment >= terms.term { return 0 }
  if terms.repaying is :equal_parts { amount - payment * (amount / terms.term) } else { amount }
}

spec fn a_months_interest(owed: Int, terms: Loan) -> Int {
  opaque

  claim if owed >= 0 {
    -5000 < result * 10_000 - owed * terms.interest.units <= 5000
  }

  claim if owed >= 0 { result >= 0 }

  (2 * owed * terms.interest.units + 10_000) / 20_000
}

spec fn interest_in(payment: Int, terms: Loan, amount: Int) -> Int {
  if payment >= terms.term { return 0 }
  monthly = a_months_interest(owed_before(payment, terms, amount), terms)
  if terms.repaying is not :all_at_end { return monthly }
  if payment == terms.term - 1 { terms.term * monthly } else { 0 }
}

spec fn principal_in(payment: Int, terms: Loan, amount: Int) -> Int {
  owed_before(payment, terms, amount) - owed_before(payment + 1, terms, amount)
}

// The interest in the first so many payments.
spec fn interest_by(payments: Int, terms: Loan, amount: Int) -> Int {
  claim if amount >= 0 { result >= 0 }

  if payments <= 0 { return 0 }
  interest_by(payments - 1, terms, amount) + interest_in(payments - 1, terms, amount)
}

spec fn payment_in(month: Month, terms: Loan, first_month: Month) -> Int {
  start = if terms.taken is :yearly(taken) { Int(taken) + 1 } else { Int(first_month) }
  (Int(month) + 12 - start) % 12
}

pub spec fn borrowed_in(month: Month, terms: Loan, rate: Rate) -> Int {
  opaque

  if terms.taken == :yearly(month) { amount_of(terms, rate) } else { 0 }
}

pub spec fn repaid_in(month: Month, terms: Loan, rate: Rate, first_month: Month) -> Int {
  opaque

  (payment, amount) = (payment_in(month, terms, first_month), amount_of(terms, rate))
  principal_in(payment, terms, amount) + interest_in(payment, terms, amount)
}

// How much more is repaid than borrowed in the twelve months.
pub spec fn yearly_burden(terms: Loan, rate: Rate) -> Int {
  opaque

  claim result >= 0

  amount = amount_of(terms, rate)
  paid_off = if terms.taken is :earlier { amount - owed_before(12, terms, amount) } else { 0 }
  paid_off + interest_by(min(terms.term, 12), terms, amount)
}

// A loan's twelve months, in riel. `interest` is part of `repaid`, and `still_owed` is principal.
pub data Schedule { borrowed: Flow, repaid: Flow, interest: i128, still_owed: i128 }

// To the nearest riel, with halves up.
fn interest_on(owed: i128, interest: Interest) -> i128 { (owed * interest.units + 5000) / 10_000 }

pub fn Loan.schedule(self, rate: Rate, first_month: Month) -> Schedule {
  spec whole = amount_of(self, rate)
  claim every month: Month {
    result.borrowed.months[Int(month)] == borrowed_in(month, self, rate)
  }

  claim every month: Month {
    result.repaid.months[Int(month)] == repaid_in(month, self, rate, first_month)
  }

  claim result.interest == interest_by(min(@term, 12), self, whole)
  claim result.repaid.yearly - result.borrowed.yearly == yearly_burden(self, rate)

  // The principal that's repaid, plus what's still owed, is exactly the amount.
  claim (result.repaid.yearly - result.interest) + result.still_owed == whole
  claim 0 <= result.still_owed <= whole and result.interest >= 0
  claim if @term <= 12 { result.still_owed == 0 }

  // No loan brings more than it takes back.
  claim result.borrowed.yearly <= result.repaid.yearly

  amount = @amount.in_riel(rate)
  var borrowed = calendar.nothing, first_payment = first_month
  if @taken is :yearly(month) {
    (borrowed[Int(month)], first_payment) = (amount, month.plus(1))
  }

  part = if @repaying is :equal_parts { amount / @term } else { 0 }
  var repaid = calendar.nothing, owed = amount, interest_due: i128 = 0, interest_paid: i128 = 0
  for step in 0..min(@term, 12) {
    invariant owed == owed_before(step, self, amount) and 0 <= owed <= amount
    invariant interest_paid == interest_by(step, self, amount) and interest_paid >= 0
    invariant interest_due
      == if @repaying is :all_at_end and step < @term {
        step * a_months_interest(amount, self)
      } else {
        0
      }

    invariant repaid.sum() == amount - owed + interest_paid
    invariant every month: Month {
      repaid[Int(month)]
        == if payment_in(month, self, first_month) < step {
          repaid_in(month, self, rate, first_month)
        } else {
          0
        }
    }

    is_last = step == @term - 1
    interest_due += interest_on(owed, @interest)
    principal = if is_last { owed } else { part }
    interest = if is_last or @repaying is not :all_at_end { interest_due } else { 0 }
    repaid[Int(first_payment.plus(step))] = principal + interest
    owed -= principal
    interest_due -= interest
    interest_paid += interest
  }

  Schedule {
    borrowed: Flow.of_months(borrowed),
    repaid: Flow.of_months(repaid),
    interest: interest_paid,
    still_owed: owed,
  }
}
