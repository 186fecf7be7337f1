// Activities for the tests, written as the officer would type them.
import ./activity { Activity, Cost, Payment, Portion }
import ./calendar { Rhythm, Season, Timing }
import ./harvest { Harvest }
import ./household { Household, Milling }
import ./loan { Loan, Repaying }
import ./measure { Measure, Price, Quantity }
import ./money { Money, Rate }
import ./typed

pub fn amount(entry: Str) -> Money {
  money.parse(entry) catch _ { panic("that's money") }
}

// Reads a figure of a table that's in dollars.
pub fn cents_in(figure: Str) -> Int {
  if figure == "-" { return 0 }
  expect figure.cut('.') is (_, some(decimals)) and decimals.size == 2
  figure.replace(",", "").replace(".", "").to_int() else panic("{figure} isn't a figure")
}

pub fn timing(rhythm: Rhythm, months: Str) -> Timing {
  Timing { rhythm, season: calendar.parse_season(months) catch _ { panic("that's a season") } }
}

pub fn once(months: Str) -> Timing { timing(:occasion(1), months) }
pub fn monthly(months: Str) -> Timing { timing(:month, months) }

pub fn noodle_stall() -> Activity {
  Activity {
    name: "Noodle stall",
    terms: :takings(Payment {
      amount: amount("$10 + 5000r"),
      in_poor_year: :instead(amount("35000r")),
      timing: timing(:market_day(12), "dec-may"),
    }),
    costs: [
      Cost { name: "Ingredients", amount: amount("20000r") },
      Cost { name: "Pitch", amount: amount("$25"), own_timing: once("nov") },
    ],
  }
}

pub fn spending(name: Str, each_time: Str, when: Timing) -> Activity {
  Activity {
    name,
    terms: :spending(Payment { amount: amount(each_time), in_poor_year: :same, timing: when }),
  }
}

// A poor year is the same, unless its amount is given.
pub fn takings(name: Str, each_time: Str, when: Timing, in_poor_year: Str? = none) -> Activity {
  payment = Payment {
    amount: amount(each_time),
    in_poor_year: if in_poor_year is some(entry) { :instead(amount(entry)) } else { :same },
    timing: when,
  }

  Activity { name, terms: :takings(payment) }
}

pub fn kg(count: Int) -> Quantity { Quantity { ..units(count), unit: :kg } }

// So many of the family's own measure.
pub fn units(count: Int) -> Quantity { Quantity { count: typed.Number.units(count * 100) } }

// Of 60 sacks of 50 kg, 32 are eaten, 4 are seed and 24 are sold. A poor year gives 30.
pub fn paddy() -> Harvest {
  Harvest {
    is_rice: true,
    measure: Measure { name: "sack", kilograms: 50 },
    timing: once("nov-dec"),
    harvested: units(60),
    in_poor_year: :instead(units(30)),
    kept: units(32),
    set_aside: units(4),
    sold: units(24),
    price: Price { amount: amount("1100r"), per: :kg },
    sale_season: [:jan],
  }
}

// So many sacks each time, which are all kept. A poor year is the same, unless its sacks are given.
pub fn rice_harvest(
  sacks: Int,
  when: Timing,
  in_poor_year: Int? = none,
  stored: Int = 0,
) -> Harvest {
  Harvest {
    ..paddy(),
    timing: when,
    harvested: units(sacks),
    in_poor_year: if in_poor_year is some(count) { :instead(units(count)) } else { :same },
    stored: units(stored),
    kept: units(sacks),
    set_aside: units(0),
    sold: units(0),
    sale_season: none,
  }
}

pub fn growing(take crop: Harvest) -> Activity {
  Activity { name: "Wet rice", terms: :harvest(crop) }
}

// A family that eats 11 cans a day, and has 1,000r a day left over from its wages.
pub fn rice_family(rice: [Activity]) -> Household {
  daily = timing(:day, "all")
  household_of(
    rice + [eating(11), takings("Wages", "10,000r", daily), spending("Food", "9,000r", daily)]
  )
}

// A harvest of 10 sacks, of which so many are sold.
pub fn cassava(sold: Int) -> Activity {
  crop = Harvest {
    is_rice: false,
    measure: paddy().measure,
    timing: paddy().timing,
    harvested: units(10),
    in_poor_year: :same,
    sold: units(sold),
    price: Price { amount: amount("$5") },
  }

  Activity { name: "Cassava", terms: :harvest(crop) }
}

pub fn eating(cans_a_day: Int) -> Activity {
  can = Measure { name: "can", kilograms: 0.25 }
  portion = Portion { measure: can, quantity: units(cans_a_day), timing: timing(:day, "all") }
  Activity { name: "Rice eaten", terms: :rice_eaten(portion) }
}

// Buys milled rice, by the sack of 50 kg unless the quantity says otherwise.
pub fn buying(quantity: Quantity, when: Timing, price: Str = "$30/sack") -> Activity {
  portion = Portion { measure: paddy().measure, quantity, timing: when }
  paid = portion.measure.parse_price(price) catch _ { panic("that's a price") }
  Activity { name: "Rice bought", terms: :rice_bought(portion, paid) }
}

pub fn june_loan(repaying: Repaying) -> Loan {
  Loan { taken: :yearly(:jun), amount: amount("$300"), interest: 1.5, term: 6, repaying }
}

pub fn older_debt(repaying: Repaying) -> Loan {
  Loan { taken: :earlier, amount: amount("$2,400"), interest: 1.2, term: 24, repaying }
}

pub fn november_loan() -> Loan {
  Loan { taken: :yearly(:nov), amount: amount("1,000,000r"), interest: 1.25, term: 3 }
}

pub fn borrowing(take terms: Loan, name: Str = "Bank") -> Activity {
  Activity { name, terms: :loan(terms) }
}

// The activities get the ids that they would if they were entered in this order.
pub fn household_of(take activities: List<Activity>) -> Household {
  for at, edit subject in activities { subject.id = at + 1 }
  Household { name: "Sok", activities }
}

// A family whose stories agree.
pub fn farming_family() -> Household {
  household_of([
    growing(paddy()),
    noodle_stall(),
    eating(11),
    spending("Food", "7000r", timing(:day, "all")),
  ])
}

// Each month leaves 100,000r over, but Jun-Aug cost 600,000r more and December brings 2,000,000r.
pub fn working_family(savings: Str?, loans: [Loan] = []) -> Household {
  activities: List<Activity> = [
    takings("Wages", "600,000r", monthly("all"), in_poor_year: "500,000r"),
    takings("Wages", "2,000,000r", monthly("dec"), in_poor_year: "1,000,000r"),
    spending("Food", "500,000r", monthly("all")),
    spending("Planting", "600,000r", monthly("jun-aug")),
  ]

  Household {
    ..household_of(activities + loans.map(terms => borrowing(terms))),
    first_month: :mar,
    savings: savings.map(entry => amount(entry)),
  }
}

// The working family, which also owes a brother 400,000r.
pub fn twice_indebted_family() -> Household {
  brother = Loan { taken: :earlier, amount: amount("400,000r"), term: 2 }
  working_family("400,000r", [june_loan(:all_at_end), brother])
}

// A family that's asked six questions, five of them with weights.
pub fn much_asked_family(rice_in_poor_year: Int = 15) -> Household {
  maize = Harvest {
    ..rice_harvest(10, once("sep"), in_poor_year: 3),
    is_rice: false,
    kept: units(3),
    sold: units(4),
  }

  wet_rice = Harvest { ..rice_harvest(20, once("nov"), rice_in_poor_year), price: Price {} }
  family = rice_family([
    growing(wet_rice),
    Activity { name: "Maize", terms: :harvest(maize) },
    buying(units(8), monthly("oct"), price: "0"),
  ])
  wedding = spending("Wedding", "900,000r", once("apr"))
  Household { ..household_of(family.activities + [wedding]), savings: amount("0") }
}

// Ranges for generated sacks and cans. In a small one, figures are often equal.
pub type UpTo3 = Int where 0 <= it <= 3
pub type UpTo8 = Int where 0 <= it <= 8
pub type UpTo20 = Int where 0 <= it <= 20
pub type UpTo40 = Int where 0 <= it <= 40
pub type UpTo60 = Int where 0 <= it <= 60

// A rice harvest. Its figures are few, so that seasons are often equal.
pub data Plot { sacks: UpTo3, in_poor_year: UpTo3, stored: UpTo3, timing: Timing }

pub fn Plot.activity(self) -> Activity {
  growing(rice_harvest(@sacks, @timing, @in_poor_year, @stored))
}

// A generated Household seldom has both good and lean months, so these vary the farming family.
pub data Variation {
  rate: Rate,
  milling: Milling,
  in_poor_year: UpTo60,
  stored: UpTo60,
  sold: UpTo60,
  sale_season: Season,
  cans_a_day: UpTo20,
  school: Timing,
}

pub fn Variation.family(self) -> Household {
  crop = Harvest {
    ..paddy(),
    in_poor_year: :instead(units(@in_poor_year)),
    stored: units(@stored),
    sold: units(@sold),
    price: Price { amount: amount("$13.75") },
    sale_season: @sale_season,
  }

  activities: List<Activity> = [
    growing(crop),
    noodle_stall(),
    eating(@cans_a_day),
    buying(units(1), monthly("oct")),
    spending("School", "$1.25 + 500r", @school),
  ]

  Household { ..household_of(activities), rate: @rate, milling: @milling }
}
