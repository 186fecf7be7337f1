// A loan, and what it brings and costs in each month. None of that is income or spending.
import ./calendar { Month }
import ./flow { Flow }
import ./money { Money, Rate }
import ./typed { Number, Refusal }

pub const longest_yearly_term = 12
pub const longest_term = 240

// In percent a month.
pub type Interest = Number where 0 <= it <= 20

pub fn interest_text(interest: Interest) -> Text { "{interest.text().without_trailing_zeros()}%" }

pub fn parse_interest(entry: Str) -> Interest {
  refusal = Refusal { message: "Type a percentage from 0 to 20, as in: 1.5" }
  Interest.of(typed.number(typed.trim(entry).trim_suffix("%")) else fail refusal) else fail refusal
}

// In months.
pub type Term = Int where 1 <= it <= longest_term

// A loan is taken in the same month of every year, or else it's a debt from before this year.
pub type Taken = yearly(Month) | earlier

pub table Repaying | title: Str {
  equal_parts      | "equal parts"
  interest_monthly | "interest each month"
  all_at_end       | "all at the end"
}

// An older debt's amount is what's still owed, and its term is the months to go.
pub data Loan {
  taken: Taken,
  amount: Money = Money {},
  interest: Interest = 0,
  term: Term = longest_yearly_term,
  repaying: Repaying = :equal_parts,
} where taken is :earlier or term <= longest_yearly_term

pub fn Loan.text(self) -> Text {
  when: Text = if @taken is :yearly(month) { "every {month.label()}" } else { "owed" }
  "{@amount.text()} {when} at {interest_text(@interest)} "
    + "for {@term.with_noun("month", "months")}, {@repaying.title}"
}

// A loan's twelve months, in riel. `interest` is part of `repaid`, and `still_owed` is principal.
pub data Schedule { borrowed: Flow, repaid: Flow, interest: i128, still_owed: i128 }

// To the nearest riel, with halves up.
fn interest_on(owed: i128, interest: Interest) -> i128 { (owed * interest.units + 5000) / 10_000 }

pub fn Loan.schedule(self, rate: Rate, first_month: Month) -> Schedule {
  amount = @amount.in_riel(rate)
  var borrowed = calendar.nothing, first_payment = first_month
  if @taken is :yearly(month) {
    (borrowed[Int(month)], first_payment) = (amount, month.plus(1))
  }

  part = if @repaying is :equal_parts { amount / @term } else { 0 }
  var repaid = calendar.nothing, owed = amount, interest_due: i128 = 0, interest_paid: i128 = 0
  for step in 0..min(@term, 12) {
    is_last = step == @term - 1
    interest_due += interest_on(owed, @interest)
    principal = if is_last { owed } else { part }
    interest = if is_last or @repaying is not :all_at_end { interest_due } else { 0 }
    repaid[Int(first_payment.plus(step))] = principal + interest
    owed -= principal
    interest_due -= interest
    interest_paid += interest
  }

  Schedule {
    borrowed: Flow.of_months(borrowed),
    repaid: Flow.of_months(repaid),
    interest: interest_paid,
    still_owed: owed,
  }
}
