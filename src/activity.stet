// One thing that brings the family money or costs them money, in their own terms.
import ./calendar { Timing }
import ./money { Money }

pub table Year | title: Str {
  normal       | "Normal year"
  poor         | "Poor year"
}

// What the family says that something comes to in a poor year.
pub type InPoorYear<T> = unasked | same | instead(T)

// An amount that's paid or received each time.
pub data Payment { amount: Money, in_poor_year: InPoorYear<Money>, timing: Timing }

pub fn Payment.amount_in(self, year: Year) -> Money {
  if year is :poor and @in_poor_year is :instead(amount) { amount } else { @amount }
}

// What has to be paid for an activity, such as fertilizer or stock. With no timing of its own, it's
// paid each time the activity happens.
pub data Cost { name: Text, amount: Money = Money {}, own_timing: Timing? = none }

pub type Terms = takings(Payment) | spending(Payment)

pub data Activity { name: Text, terms: Terms, costs: List<Cost> = [] }

pub fn Activity.timing(self) -> Timing {
  match @terms {
    :takings(payment) | :spending(payment) => payment.timing
  }
}

pub fn Activity.timing_of(self, cost: Cost) -> Timing { cost.own_timing else @timing() }
