// One thing that brings the family money or costs them money, in their own terms.
import ./calendar { Timing, all_year }
import ./money { Money }

pub table Year | title: Str {
  normal       | "Normal year"
  poor         | "Poor year"
}

// What the family says that something comes to in a poor year.
pub type InPoorYear<T> = unasked | same | instead(T)

// An amount that's paid or received each time.
pub data Payment { amount: Money, in_poor_year: InPoorYear<Money>, timing: Timing }

pub fn Payment.amount_in(self, year: Year) -> Money {
  if year is :poor and @in_poor_year is :instead(amount) { amount } else { @amount }
}

// What has to be paid for an activity, such as fertilizer or stock. With no timing of its own, it's
// paid each time the activity happens.
pub data Cost { name: Text, amount: Money = Money {}, own_timing: Timing? = none }

pub type Terms = takings(Payment) | spending(Payment)

pub data Activity { name: Text, terms: Terms, costs: List<Cost> = [] }

pub fn Activity.timing(self) -> Timing {
  match @terms {
    :takings(payment) | :spending(payment) => payment.timing
  }
}

pub fn Activity.timing_of(self, cost: Cost) -> Timing { cost.own_timing else @timing() }

// What the officer can add to an interview.
pub table Kind | key: Char | title: Str | examples: Str {
  takings      | 't'       | "Takings"  | "a stall, wages, money sent home"
  spending     | 's'       | "Spending" | "food, school, weddings, illness"
}

// An activity of this kind, before anything has been asked about it.
pub fn Kind.blank(self) -> Activity {
  daily = Timing { rhythm: :day, season: all_year() }
  terms: Terms = match self {
    :takings => :takings(Payment { amount: Money {}, in_poor_year: :unasked, timing: daily })
    :spending => :spending(Payment { amount: Money {}, in_poor_year: :same, timing: daily })
  }

  Activity { name: @title, terms }
}

pub fn Activity.is_blank(self) -> Bool { Kind.all.any(kind => kind.blank() == self) }

// The activity in a few of the family's words.
pub fn Activity.description(self) -> Text {
  each_time = match @terms {
    :takings(payment) | :spending(payment) => payment.amount.text()
  }

  "{each_time} {@timing().text()}"
}
