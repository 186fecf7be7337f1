// One thing that brings the family money or costs them money, in their own terms.
import ./calendar { InPoorYear, Timing, Year, all_year }
import ./harvest { Harvest }
import ./loan { Loan }
import ./measure { Measure, Price, Quantity }
import ./money { Money }
import ./weight { Specks }

// An amount that's paid or received each time.
pub data Payment { amount: Money, in_poor_year: InPoorYear<Money>, timing: Timing }

pub fn Payment.amount_in(self, year: Year) -> Money { @in_poor_year.or_normal(year, @amount) }

// What has to be paid for an activity, such as fertilizer or stock. With no timing of its own, it's
// paid each time the activity happens.
pub data Cost { name: Text, amount: Money = Money {}, own_timing: Timing? = none }

// An amount of rice that's eaten or bought each time. If it isn't milled, it's paddy.
pub data Portion {
  is_milled: Bool = true,
  measure: Measure,
  quantity: Quantity = Quantity {},
  timing: Timing,
}

pub spec fn portion_weight(portion: Portion) -> Int {
  opaque

  claim result >= 0

  measure.weight_of(portion.measure, portion.quantity) / 7
    * calendar.sevenths_a_year(portion.timing)
}

pub fn Portion.yearly(self) -> Specks {
  claim result >= 0
  claim result == portion_weight(self)

  @measure.weigh_yearly(@quantity, @timing)
}

pub type Terms =
  | harvest(Harvest)
  | takings(Payment)
  | spending(Payment)
  | rice_eaten(Portion)
  | rice_bought(Portion, Price)
  | loan(Loan)

// Tells an activity from the others of its interview, whatever their names and their order.
pub type Id = Int

// An activity has this until an interview gives it an id.
pub const no_id: Id = 0

pub data Activity { id: Id = no_id, name: Text, terms: Terms, costs: List<Cost> = [] }

pub fn Activity.repeats(self, other: Activity) -> Bool {
  @name == other.name and @terms == other.terms and @costs == other.costs
}

const monthly = Timing { rhythm: :month, season: all_year() }

// For claims. It mustn't call `timing`, or a slip there would be in them too.
pub spec fn when_done(subject: Activity) -> Timing {
  match subject.terms {
    :harvest(crop) => crop.timing
    :takings(payment) | :spending(payment) => payment.timing
    :rice_eaten(portion) | :rice_bought(portion, _) => portion.timing
    :loan(_) => monthly
  }
}

// A loan's repayments have a schedule of their own, and don't go by this.
pub fn Activity.timing(self) -> Timing {
  match @terms {
    :harvest(crop) => crop.timing
    :takings(payment) | :spending(payment) => payment.timing
    :rice_eaten(portion) | :rice_bought(portion, _) => portion.timing
    :loan(_) => monthly
  }
}

pub fn Activity.timing_of(self, cost: Cost) -> Timing { cost.own_timing else @timing() }

// What the officer can add to an interview.
pub table Kind  | key: Char | title: Str      | examples: Str {
  rice_harvest  | 'r'       | "Rice harvest"  | "wet-season or dry-season rice"
  other_harvest | 'o'       | "Other produce" | "cassava, vegetables, fish, chickens"
  takings       | 't'       | "Takings"       | "a stall, wages, money sent home"
  spending      | 's'       | "Spending"      | "food, school, weddings, illness"
  rice_eaten    | 'e'       | "Rice eaten"    | "at the family's meals, grown or bought"
  rice_bought   | 'b'       | "Rice bought"   | "or borrowed, or received as pay or a gift"
  loan          | 'l'       | "Loan"          | "money borrowed every year, or an older debt"
}

// An activity of this kind, before anything has been asked about it.
pub fn Kind.blank(self) -> Activity {
  daily = Timing { rhythm: :day, season: all_year() }
  after_rains = Timing { rhythm: :occasion(1), season: [:nov, :dec] }
  can = Measure { name: "can", kilograms: 0.25 }
  sack = Measure { name: "sack", kilograms: 50 }
  terms: Terms = match self {
    :rice_harvest => :harvest(Harvest { is_rice: true, measure: sack, timing: after_rains })
    :other_harvest => :harvest(Harvest { is_rice: false, measure: sack, timing: after_rains })
    :takings => :takings(Payment { amount: Money {}, in_poor_year: :unasked, timing: daily })
    :spending => :spending(Payment { amount: Money {}, in_poor_year: :same, timing: daily })
    :rice_eaten => :rice_eaten(Portion { measure: can, timing: daily })
    :rice_bought => :rice_bought(Portion { measure: sack, timing: monthly }, Price {})
    :loan => :loan(Loan { taken: :yearly(:jan) })
  }

  Activity { name: @title, terms }
}

// The activity in a few of the family's words.
pub fn Activity.description(self) -> Text {
  each_time = match @terms {
    :harvest(crop) => crop.measure.quantity_text(crop.harvested)
    :takings(payment) | :spending(payment) => payment.amount.text()
    :rice_eaten(portion) | :rice_bought(portion, _) =>
      portion.measure.quantity_text(portion.quantity)
    :loan(terms) => return terms.text()
  }

  "{each_time} {@timing().text()}"
}
