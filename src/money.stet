// Money as the family says it: in riel, in dollars, or in some of each. Totals are in whole riel.
import ./typed { Number, Refusal }

// Riel to the dollar. The range catches a zero too many or too few.
pub type Rate = Int where 1000 <= it <= 10_000

type Riel = Int where 0 <= it <= 10_000_000_000
type Dollars = Number where 0 <= it <= 1_000_000

pub data Money { riel: Riel = 0, dollars: Dollars = 0 }

// What some money is worth, exactly, in hundredths of a riel.
pub spec fn worth(amount: Money, rate: Int) -> Int {
  amount.riel * 100 + amount.dollars.units * rate
}

// The same for `parts / whole` of it, to the nearest riel.
pub spec fn riel_for(amount: Money, rate: Rate, parts: Int, whole: Int) -> Int {
  opaque

  claim result >= 0
  claim if parts == 0 { result == 0 }

  if parts < 0 or whole <= 0 { return 0 }
  (worth(amount, rate) * parts + 50 * whole) / (100 * whole)
}

pub proof fn less_is_worth_no_more(amount: Money, rate: Rate, less: Int, more: Int, whole: Int) {
  require 0 <= less <= more
  claim riel_for(amount, rate, less, whole) <= riel_for(amount, rate, more, whole)
}

// Returns what `parts / whole` of this amount comes to, to the nearest riel. Rounding comes last,
// so that a small price on a large harvest loses nothing.
pub fn Money.in_riel(self, rate: Rate, parts: i128 = 1, whole: i128 = 1) -> i128 {
  require parts >= 0 and whole > 0
  claim result >= 0
  claim -50 * whole < result * 100 * whole - worth(self, rate) * parts <= 50 * whole
  claim result == riel_for(self, rate, parts, whole)

  hundredths: i128 = @riel * 100 + @dollars.units * rate

  // A weight is a great many parts, so dividing it first keeps the product in range.
  share = hundredths * (parts / whole) + hundredths * (parts % whole) / whole
  prove hundredths * parts == hundredths * (parts / whole) * whole + hundredths * (parts % whole)
  prove share * whole <= hundredths * parts < (share + 1) * whole
  riel = (share + 50) / 100
  prove (riel * 100 - 50) * whole <= share * whole
  prove (share + 1) * whole <= (riel * 100 + 50) * whole
  riel
}

pub fn Money.is_zero(self) -> Bool { self == Money {} }

pub fn with_commas(number: i128) -> Text { number.text().with_commas() }

// A number for a table, in which a dash is easier to skip than a 0.
pub fn figure(number: i128) -> Text {
  if number == 0 { "-" } else { with_commas(number) }
}

pub fn riel_text(riel: i128) -> Text { "{with_commas(riel)}r" }

// A total in riel, and then to the nearest dollar.
pub fn total_text(riel: i128, rate: Rate) -> Text {
  dollars = (riel.abs() + rate / 2) / rate
  sign = if riel < 0 and dollars > 0 { "-" } else { "" }
  "{riel_text(riel)} ({sign}${with_commas(dollars)})"
}

pub fn Money.text(self) -> Text {
  if @dollars == 0 { return riel_text(@riel) }
  dollars = "${@dollars.text().with_commas().trim_suffix(".00")}"
  if @riel == 0 { dollars } else { "{dollars} + {riel_text(@riel)}" }
}

const dollar_marks = ["$", "usd"]
const riel_marks = ["riel", "khr", "r", "៛"]

// Returns the number, if one of these marks is before or after it.
fn marked_number(term: Str, marks: [Str]) -> Number? {
  for mark in marks {
    if (term.strip_suffix(mark) else term.strip_prefix(mark)) is some(digits) {
      return typed.number(digits)
    }
  }

  none
}

// A number with no currency is refused, since a wrong guess would be out by thousands of times.
pub fn parse(entry: Str) -> Money {
  if typed.number(entry) == 0 { return Money {} }

  too_large = Refusal { message: "That's more than $1,000,000 or 10,000,000,000r." }
  var amount = Money {}
  for term in typed.normalize(entry).split('+') {
    if marked_number(term.trim(), dollar_marks) is some(dollars) {
      amount.dollars =
        Dollars.of(amount.dollars.checked_add(dollars) else fail too_large) else fail too_large
    } else if marked_number(term.trim(), riel_marks) is some(riel) and riel.units % 100 == 0 {
      amount.riel = Riel.of(amount.riel + riel.units / 100) else fail too_large
    } else {
      fail Refusal { message: "Say riel or dollars, as in: 20,000r, or $4.50, or $2 + 3000r." }
    }
  }

  amount
}
