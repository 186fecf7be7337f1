import ./activity
import ./calendar { Month }
import ./interview { Interview }
import ./loan { Loan }
import ./measure { Quantity }
import ./samples {
  UpTo8, UpTo40, amount, borrowing, buying, eating, farming_family, growing, household_of,
  june_loan, kg, monthly, once, paddy, rice_family, rice_harvest, spending, takings, timing, units,
  working_family,
}

fn texts(family: Household) -> List<Text> {
  raised = raised_by(family)
  List.filled_by(raised.size, at => text_at(raised, at))
}

// The farming family, with another story about its rice harvest.
fn with_harvest(take crop: Harvest) -> Household {
  var family = farming_family()
  family.activities[0].terms = :harvest(crop)
  family
}

fn with_another(take extra: Activity) -> Household {
  household_of(farming_family().activities + [extra])
}

fn asks(family: Household, words: Str) -> Bool { texts(family).any(text => text.contains(words)) }

test "stories that agree raise no question" { expect texts(farming_family()) == [] }

test "selling and eating more than there was is asked about first" {
  expect texts(with_harvest(Harvest { ..paddy(), sold: units(30) })) == [
    "Wet rice: 3,300 kg is sold, kept or set aside, but only 3,000 kg was harvested or in store. Where does the rest come from?",
    "Rice: once milled, 2,091.75 kg is sold, eaten or set aside, but only 1,920 kg was harvested, bought or in store. Where does the rest come from? Bought rice must be entered as \"Rice bought\", and taken out of other spending.",
  ]
}

test "produce other than rice can be overdrawn too" {
  cassava = Harvest { ..paddy(), is_rice: false, kept: units(33) }
  expect raised_by(with_another(growing(cassava))) is [:activity(_, _, :overdrawn(_)), ..]
}

test "meals that the harvest can't cover are asked about until the rice is bought" {
  var family = with_another(eating(1))
  expect raised_by(family) is [:household(:rice_overdrawn(_))]
  family.activities.push(buying(units(2), monthly("oct")))

  // A poor year's tables show 163 kg, since 7 kg of October's rice comes too late.
  expect texts(family) == [poor_hunger_text("170 kg", "Aug-Sep")]
}

test "weekly purchases that match the daily meals aren't asked about" {
  purchases: List<List<Int>> = [[14], [2, 3, 9]]
  bought =
    each(purchases).map(weight => buying(kg(weight), timing(:week, "all"), price: "2,500r/kg"))
  expect not asks(household_of(bought + [eating(8)]), "Rice")
}

test "a weekly catch that's half kept and half sold isn't overdrawn" {
  crop = Harvest {
    is_rice: false,
    measure: paddy().measure,
    timing: timing(:week, "all"),
    harvested: kg(10),
    in_poor_year: :same,
    kept: kg(5),
    sold: kg(5),
    price: Price { amount: amount("8,000r"), per: :kg },
  }

  fish = Activity { name: "Fish", terms: :harvest(crop) }
  expect cash.income(fish, :normal, 4000).yearly == 2_085_714
  expect not asks(household_of([fish]), "Fish")
}

test "a harvest may leave a tenth unexplained" {
  expect not asks(with_harvest(Harvest { ..paddy(), sold: units(18) }), "Where does the rest go?")
  expect asks(with_harvest(Harvest { ..paddy(), sold: units(17) }), "only 2,650 kg is sold, kept")
}

test "a price that's missing, or in the wrong currency or unit, is asked about" {
  expect asks(with_harvest(Harvest { ..paddy(), price: Price {} }), "it has no price")
  price =
    each(Price { amount: amount("1100r"), per: :own }, Price { amount: amount("$1100"), per: :kg })
  expect asks(with_harvest(Harvest { ..paddy(), price }), "Are the currency and the unit right?")
}

test "a market price of 0 is asked about, since it would make a poor year's rice free" {
  crop = Harvest {
    ..paddy(),
    harvested: units(36),
    in_poor_year: :instead(units(10)),
    sold: units(0),
  }

  family = Household { ..household_of([growing(crop), eating(11)]), rice_price: amount("0") }
  expect texts(family)
    == ["Rice: its price at the market is 0. What would a kg cost if they had to buy it?"]
}

fn free_rice_text(weight: Str) -> Text {
  "Rice bought: {weight} a year is bought at a price of 0. Is it a gift or pay, or is the price "
    + "missing?"
}

test "rice that's bought with no price has to be explained, and again if its weight changes" {
  var asked = Interview(household_of([
    buying(Quantity { count: 1.7 }, monthly("all"), price: "0"),
    eating(11),
  ]))
  expect texts(asked.household) == [free_rice_text("1,020 kg")] and not asked.close()
  asked.answer(asked.questions()[0], "A gift from a daughter")
  expect asked.close()

  asked.revise(household_of([buying(units(2), monthly("all"), price: "0"), eating(11)]))
  expect asked.open_questions().map(question => question.text()) == [free_rice_text("1,200 kg")]
  expect not asked.close()
}

test "rice that has a price, or of which none is bought, isn't asked about as free" {
  priced = buying(Quantity { count: 1.7 }, monthly("all"), price: "2,500r/kg")
  expect not asks(household_of([priced, eating(11)]), "Rice bought:")
  expect slips(buying(units(0), monthly("all"), price: "0"), household_of([])) == [:no_amount]
}

test "bought rice is asked about, by its weight as bought, just when it has no price" (
  portion: activity.Portion,
  price: Price,
) {
  paid = Price { ..price, amount: each(price.amount, amount("0")) }
  family = household_of([Activity { name: "Rice bought", terms: :rice_bought(portion, paid) }])
  weight = portion.measure.weigh(portion.quantity) * portion.timing.sevenths() / 7
  is_free = weight > 0 and paid.amount.in_riel(family.rate) == 0
  expect texts(family).filter(text => text.contains("gift"))
    == if is_free { [free_rice_text(weight_text(weight))] } else { [] }
}

test "a poor year that's missing or better is asked about" {
  expect asks(
    with_harvest(Harvest { ..paddy(), in_poor_year: :unasked }),
    "what does it bring in a poor year?",
  )
  expect asks(
    with_harvest(Harvest { ..paddy(), in_poor_year: :instead(units(61)) }),
    "more in a poor year",
  )
  expect texts(with_harvest(Harvest { ..paddy(), in_poor_year: :same })) == []
}

test "an activity that's empty, repeated or run at a loss is asked about" {
  expect texts(with_another(spending("School", "0", monthly("all"))))
    == ["School: an amount is still 0. What should it be?"]
  expect texts(with_another(samples.noodle_stall())).count(text => text.contains("entered twice"))
    == 1
  var family = farming_family()
  family.activities[1].costs[0].amount = amount("$20")
  expect asks(family, "Noodle stall: it costs 5,860,000r a year and brings in 3,240,000r.")
}

test "meals are set against the family's size and the rice that it keeps" {
  expect asks(household_of([]), "no meals are entered")
  expect asks(Household { ..farming_family(), people: 2 }, "1,375 g a day for each person")
  expect asks(with_another(buying(units(1), monthly("jan-jun"))), "1,324 kg is kept or bought")
}

test "a year's cash has to be near a balance" {
  expect asks(with_another(spending("Loan", "$20", monthly("all"))), "Is there other income")
  var frugal = farming_family()
  _ = frugal.activities.pop()
  expect asks(frugal, "is some spending missing?")
}

test "any household's questions can be put into words" (family: Household) {
  expect texts(family).all(text => text.contains("?"))
}

test "a question leads to its own activity, among several of one name" {
  family = with_another(
    growing(each(Harvest { ..paddy(), sold: units(30) }, Harvest { ..paddy(), price: Price {} }))
  )
  expect source_of(raised_by(family)[0], family) == 4
  expect source_of(:household(:no_meals), family) is none
}

test "two harvests with one name and the same totals are asked about apart" {
  cassava = Harvest { ..paddy(), is_rice: false, kept: units(33) }
  second = growing(Harvest { ..cassava, kept: units(32), sold: units(25) })
  family = household_of(with_another(growing(cassava)).activities + [second])
  expect texts(family)[..2] == [
    "Wet rice: 3,050 kg is sold, kept or set aside, but only 3,000 kg was harvested or in store. Where does the rest come from?",
    "Wet rice: for number 2 of these too, 3,050 kg is sold, kept or set aside, but only 3,000 kg was harvested or in store. Where does the rest come from?",
  ]
  expect raised_by(family)[..2].map(question => source_of(question, family) else -1) == [4, 5]
}

// The activity that each different question leads to, apart from those about repeats.
fn asked_about(take activities: List<Activity>, name: fn(Size) -> Text) -> List<Size> {
  for at, edit subject in activities { subject.name = name(at) }
  family = household_of(activities)
  var different = List<Question>()
  for question in raised_by(family) {
    if not question.text().contains("entered twice") { different.push_unique(question) }
  }

  different.filter_map(question => source_of(question, family))
}

test "activities that share a name are asked all that they would be apart" (drawn: List<Activity>) {
  activities = drawn.first_items(4) + drawn.first_items(2)
  expect asked_about(activities, _ => "Field") == asked_about(activities, at => "Field {at}")
}

test "each further copy of an activity is asked about" {
  copies = each(1..=4)
  repeats = texts(household_of(List.filled(copies, samples.noodle_stall())))
    .filter(text => text.contains("entered twice"))
  expect Set.of(repeats).size == copies - 1
}

// The doubt about a family that gets and spends so many riel, once a year.
fn doubt_about_cash(income: Int, outgoings: Int) -> HouseholdDoubt? {
  family = household_of([
    takings("Wages", "{income}r", once("jan")),
    spending("Food", "{outgoings}r", once("jan")),
  ])
  cash_doubt(Outlook(family, :normal))
}

test "cash is asked about just past its limits" {
  expect doubt_about_cash(1000, each(500, 1100)) is none
  expect doubt_about_cash(1000, 1101) == :overspent(1000, 1101)
  expect doubt_about_cash(1001, 500) == :underspent(1001, 500)
}

test "takings are asked about once they cost more than they bring, or rise in a poor year" {
  (cost, in_poor_year) = (each("$1", "4001r"), each("$1", "4001r"))
  stall = Activity {
    ..takings("Stall", "4000r", once("jan"), in_poor_year),
    costs: [activity.Cost { name: "Stock", amount: amount(cost) }],
  }

  found = slips(stall, household_of([stall]))
  expect found.has(:loses_money(4000, 4001)) == (cost == "4001r")
  expect found.has(:poor_year_better) == (in_poor_year == "4001r")
  expect found.size == [cost, in_poor_year].count(entry => entry == "4001r")
}

test "a rice price is asked about just past five times the market's, or a fifth" {
  (riel, is_odd) = each((499, true), (500, false), (12_500, false), (12_501, true))
  price = Price { amount: amount("{riel}r"), per: :kg }
  expect asks(with_harvest(Harvest { ..paddy(), price }), "Are the currency") == is_odd
  bought = buying(units(1), monthly("oct"), price: "{riel}r/kg")
  expect asks(with_another(bought), "Are the currency") == is_odd
}

test "meals are asked about just past 200 g and 800 g a day for each person" {
  (cans, is_odd) = each((3, true), (4, false), (16, false), (17, true))
  expect asks(household_of([eating(cans)]), "g a day for each person") == is_odd
}

test "rice that's kept is asked about once it's over a quarter more than the meals" {
  // They eat 365 kg, and a quarter more is what 912.5 kg of paddy gives at 50%.
  (kept, is_odd) = each(
    (Quantity { count: 912.5, unit: :kg }, false),
    (Quantity { count: 912.51, unit: :kg }, true),
  )
  family = Household {
    ..household_of([growing(Harvest { ..paddy(), kept }), eating(4)]),
    milling: 50,
  }

  expect asks(family, "is kept or bought") == is_odd
}

fn hunger_questions(take activities: List<Activity>) -> List<Text> {
  texts(household_of(activities)).filter(text => text.contains("eat then?"))
}

fn hunger_text(weight: Str, months: Str) -> Text {
  "Rice: once milled, {weight} is lacking in {months}, counting from the main harvest with only "
    + "what's left in store. What does the family eat then?"
}

test "rice that runs out before more is bought is asked about" {
  (stored, lacking, months) = each((0, "278.5 kg", "Jun-Sep"), (8, "22.5 kg", "Sep"))
  crop = rice_harvest(20, once("nov"), stored: stored)
  expect hunger_questions([growing(crop), eating(11), buying(units(8), monthly("oct"))])
    == [hunger_text(lacking, months)]
}

test "rice that's in store, or bought in time, raises no question" {
  crop = rice_harvest(20, once("nov"), stored: 9)
  expect hunger_questions([growing(crop), eating(11), buying(units(8), monthly("oct"))]) == []
  expect hunger_questions([
    growing(rice_harvest(20, once("nov"))),
    eating(11),
    buying(units(2), monthly("jun-sep")),
  ]) == []
}

test "rice that lasts twelve months from a smaller harvest raises no question" {
  dry = Harvest { ..rice_harvest(60, once("mar")), kept: units(0), sold: units(60) }
  expect hunger_questions([growing(dry), growing(rice_harvest(32, once("nov"))), eating(11)]) == []
}

test "a family with no rice harvest isn't asked when its rice runs out" {
  expect hunger_questions([eating(11), buying(units(21), monthly("oct"))]) == []
  expect hunger_questions([
    growing(rice_harvest(0, once("nov"))),
    eating(11),
    buying(units(21), monthly("oct")),
  ]) == []
}

test "a harvest that's used up as it comes in isn't short by its rounding" {
  crop = Harvest {
    ..rice_harvest(12, once("nov-jan")),
    kept: units(0),
    sold: units(10),
    set_aside: units(2),
  }

  expect hunger_questions([growing(crop)]) == []
}

fn poor_hunger_text(weight: Str, months: Str) -> Text {
  "Rice: in a poor year, once milled, {weight} is lacking in {months}, counting from the main "
    + "harvest with only what's left in store. What does the family eat then?"
}

// A family that harvests 32 sacks in November, and buys 4.5 milled sacks in this month, if any.
fn buying_late(in_poor_year: Int, month: Str?) -> Household {
  var rice: List<Activity> = [growing(rice_harvest(32, once("nov"), in_poor_year: in_poor_year))]
  if month is some(name) {
    rice.push(buying(Quantity { count: 4.5 }, once(name), price: "2,500r/kg"))
  }

  rice_family(rice)
}

test "a poor harvest that runs out before more is bought is asked about" {
  (sacks, lacking, months) =
    each((25, "118.5 kg", "Aug-Sep"), (28, "22.5 kg", "Sep"), (20, "278.5 kg", "Jun-Sep"))
  expect hunger_questions(buying_late(sacks, "oct").activities)
    == [poor_hunger_text(lacking, months)]
}

test "the tables still let a poor year's late rice feed its earlier months" {
  poor = Outlook(buying_late(20, "oct"), :poor)
  expect weight_text(poor.rice_short.sum()) == "138.75 kg"
  expect Month.all.filter(month => poor.lacks_rice(month)) == [:aug, :sep]
}

test "a poor year isn't asked about if its rice lasts, or its tables show all that it lacks" {
  family = each(buying_late(29, "oct"), buying_late(25, "jul"), buying_late(25, none))
  expect hunger_questions(family.activities) == []
  expect weight_text(Outlook(buying_late(25, none), :poor).rice_short.sum()) == "203.75 kg"
}

test "a poor year that lacks only what a normal one does gets no question of its own" {
  crop = growing(rice_harvest(20, once("nov"), in_poor_year: 20))
  expect hunger_questions(rice_family([crop, buying(units(8), monthly("oct"))]).activities)
    == [hunger_text("278.5 kg", "Jun-Sep")]
}

test "a poor harvest that fails altogether is still one to count from" {
  expect hunger_questions(buying_late(0, "oct").activities)
    == [poor_hunger_text("918.5 kg", "Nov-Sep")]
}

test "a poor year is asked about from half a gram" {
  // Nov-Sep need 918.5 kg, which is 1,435.15625 kg of paddy.
  cases: List<(Quantity, List<Text>)> = [
    (Quantity { count: 143_515.55 }, []),
    (Quantity { count: 143_515.54 }, [poor_hunger_text("0.001 kg", "Sep")]),
  ]
  (in_poor_year, expected) = each(cases)
  crop = Harvest {
    ..rice_harvest(160_000, once("nov")),
    measure: Measure { name: "pinch", kilograms: 0.01 },
    in_poor_year: :instead(in_poor_year),
  }

  expect hunger_questions([growing(crop), eating(11), buying(units(4), monthly("oct"))]) == expected
}

// When a field is harvested, in months after its first, and which of those begin a harvest.
table Pattern | months: Str | starts: Str {
  once        | "0"         | "0"
  slow        | "01"        | "0"
  twice       | "05"        | "05"
}

fn months_after(first: Month, steps: Str) -> List<Month> {
  steps.bytes.map(digit => first.plus(Int(digit) - '0'))
}

// It gives `sacks` in each month of its harvest.
data Field { first: Month, pattern: Pattern, sacks: UpTo40, in_poor_year: UpTo40, stored: UpTo8 }

// The first month of the largest single season, or of the latest if several are equal.
fn main_month(grown: [Field]) -> Month {
  seasons = grown.flat_map(field => {
    sacks = field.sacks * field.pattern.months.size / field.pattern.starts.size
    months_after(field.first, field.pattern.starts).map(first => (sacks, Int(first)))
  })

  Month.all[(seasons.max() else panic("one's grown")).1]
}

// The grams that each month lacks, when the store has `stored` at the start of `first`.
fn walk_year(first: Month, stored: Int, gains: [Int]) -> List<Int> {
  var store = stored, lacking = List.filled(12, 0)
  for step in 0..12 {
    month = Int(first.plus(step))
    store += gains[month]
    if store < 0 { (lacking[month], store) = (-store, 0) }
  }

  lacking
}

// A family that eats 11 cans a day, and sells only from its first field.
data RiceStory {
  first: Field,
  others: List<Field>,
  bought_in: Month,
  bought: UpTo40,
  sold_in: Month,
  sold: UpTo8,
}

fn RiceStory.fields(self) -> List<Field> { [@first] + @others.first_items(2) }

fn RiceStory.activities(self) -> List<Activity> {
  var activities: List<Activity> = [eating(11), buying(units(@bought), monthly(@bought_in.name))]
  for at, field in @fields() {
    season = months_after(field.first, field.pattern.months)
    when = calendar.Timing { rhythm: :occasion(season.size), season }
    activities.push(growing(Harvest {
      ..rice_harvest(field.sacks, when, field.in_poor_year, field.stored),
      sold: units(if at == 0 { @sold } else { 0 }),
      sale_season: [@sold_in],
    }))
  }

  activities
}

// The grams of rice that each month adds to the store. A sack of paddy gives 32 kg.
fn RiceStory.gains(self, year: Year) -> List<Int> {
  var gains = Month.all.map(month => -2750 * month.days)
  gains[Int(@bought_in)] += 50_000 * @bought
  for at, field in @fields() {
    sacks = if year is :poor { field.in_poor_year } else { field.sacks }
    sold = if at == 0 { max(@sold - max(field.sacks - sacks, 0), 0) } else { 0 }
    for month in months_after(field.first, field.pattern.months) {
      gains[Int(month)] += 32_000 * sacks
      gains[Int(@sold_in)] -= 32_000 * sold
    }
  }

  gains
}

test "a family is asked just when every harvest leaves it hungrier than we'd otherwise know" (
  story: RiceStory,
) {
  grown = story.fields().filter(field => field.sacks > 0)
  if grown.is_empty() {
    expect hunger_questions(story.activities()) == []
    return
  }

  starts = grown.flat_map(field => months_after(field.first, field.pattern.starts))
  stored = story.fields().sum(field => 32_000 * field.stored)
  var expected = List<Text>()
  for year in Year.all {
    gains = story.gains(year)
    in_tables = max(-(stored + gains.sum()), 0)
    is_asked = starts.all(first => {
      lacks = walk_year(first, stored, gains).sum()
      match year {
        :normal => in_tables == 0 and lacks > 0
        :poor => lacks > in_tables and lacks > walk_year(first, stored, story.gains(:normal)).sum()
      }
    })

    if not is_asked { continue }
    lacking = walk_year(main_month(grown), stored, gains)
    months = calendar.months_text(Month.all.filter(month => lacking[Int(month)] > 0))
    weight = weight_text(gram * lacking.sum())
    expected.push(
      if year is :poor { poor_hunger_text(weight, months) } else { hunger_text(weight, months) }
    )
  }

  expect hunger_questions(story.activities()) == expected
}

test "a poor year's hungry month is shown to lack rice, or else the family is asked" (
  in_poor_year: UpTo40,
  stored: UpTo8,
  harvested_in: Month,
  bought: UpTo8,
  bought_in: Month,
) {
  first = Field { first: harvested_in, pattern: :once, sacks: 32, in_poor_year, stored }
  story = RiceStory { first, others: [], bought_in, bought, sold_in: :jan, sold: 0 }
  lacking = walk_year(harvested_in, 32_000 * stored, story.gains(:poor))
  poor = Outlook(household_of(story.activities()), :poor)
  expect not hunger_questions(story.activities()).is_empty()
    or Month.all.all(month => lacking[Int(month)] == 0 or poor.lacks_rice(month))
}

test "a family with no rice for its meals is told how to enter what it buys" {
  [question, ..] = texts(household_of([eating(11)])) else panic("it's asked")
  expect question.contains("1,003.75 kg")
  expect question.contains(`must be entered as "Rice bought", and taken out of other spending`)
}

test "whenever a normal year lacks rice, a question says how to enter rice that's bought" (
  variation: samples.Variation,
  grows_rice: Bool,
) {
  var family = variation.family()
  if not grows_rice { _ = family.activities.remove(0) }
  lacks_rice = Month.all.any(month => Outlook(family, :normal).lacks_rice(month))
  expect asks(family, "entered as \"{activity.Kind.rice_bought.title}\"") == lacks_rice
}

fn food_questions(take crop: Harvest) -> List<Text> {
  texts(household_of([Activity { name: "Food", terms: :harvest(crop) }]))
    .filter(text => text.contains("replace"))
}

fn food_text(weight: Str) -> Text {
  "Food: a poor year loses {weight} of what's kept to eat. How does the family replace it? Food "
    + "that's bought instead belongs in a poor year's spending."
}

test "fish that's all kept to eat, and fails in a poor year, is asked about" {
  a_kg = Quantity { count: 1, unit: :kg }
  fish = Harvest {
    is_rice: false,
    measure: paddy().measure,
    timing: timing(:day, "all"),
    harvested: a_kg,
    in_poor_year: :instead(Quantity { count: 0.25, unit: :kg }),
    kept: a_kg,
  }

  expect food_questions(fish) == [food_text("273.75 kg")]
}

test "a poor year's loss is asked about beyond the sales, and up to what's kept" {
  cases: List<(Int, Str?)> = [(4, none), (3, "50 kg"), (0, "150 kg")]
  (in_poor_year, lost) = each(cases)
  maize = Harvest {
    ..paddy(),
    is_rice: false,
    harvested: units(10),
    in_poor_year: :instead(units(in_poor_year)),
    sold: units(6),
    kept: units(3),
    set_aside: units(1),
  }

  expect food_questions(maize) == if lost is some(weight) { [food_text(weight)] } else { [] }
}

test "food other than rice never leaves the family's meals without a question" (
  is_rice: Bool,
  when: calendar.Timing,
  harvested: UpTo8,
  in_poor_year: UpTo8,
  sold: UpTo8,
  kept: UpTo8,
  set_aside: UpTo8,
) {
  // Each sack that's lost comes out of the sales, or else out of the family's meals.
  var to_sell: Int = sold, to_eat: Int = kept
  for _ in in_poor_year..max(harvested, in_poor_year) {
    if to_sell > 0 { to_sell -= 1 } else if to_eat > 0 { to_eat -= 1 }
  }

  asked = food_questions(Harvest {
    ..rice_harvest(harvested, when, in_poor_year),
    is_rice,
    sold: units(sold),
    kept: units(kept),
    set_aside: units(set_aside),
  })

  lost = (kept - to_eat) * 50 * kilogram * when.sevenths() / 7
  expect asked == if is_rice or lost == 0 { [] } else { [food_text(weight_text(lost))] }
}

test "a loan of 0, or one that's entered twice, is asked about" {
  expect texts(with_another(borrowing(Loan { taken: each(:earlier, :yearly(:may)) })))
    .has("Bank: an amount is still 0. What should it be?")
  bank = borrowing(june_loan(:equal_parts))
  expect asks(household_of([bank, bank]), "Bank: it's entered twice")
  expect not asks(household_of([bank, borrowing(june_loan(:all_at_end))]), "Bank:")
}

fn cash_questions(family: Household) -> List<Text> {
  texts(family).filter(text => text.starts_with("Cash"))
}

fn shortfall_text(month: Str, shortfall: Str) -> Text {
  "Cash: in a normal year it runs out in {month}, and is up to {shortfall} short. How does the "
    + "family get through? Does it have other savings or loans?"
}

test "cash that runs out in a normal year is asked about, once there are savings or a loan" {
  expect cash_questions(working_family("200,000r")) == [shortfall_text("July", "1,000,000r")]
  expect cash_questions(working_family("0r")) == [shortfall_text("June", "1,200,000r")]
  expect cash_questions(working_family(none, [june_loan(:equal_parts)]))
    == [shortfall_text("August", "760,000r")]
  expect cash_questions(working_family(none)) == []
}

test "cash that runs out only in a poor year isn't asked about" {
  expect cash_questions(working_family("$300")) == []
  expect cash_questions(working_family("1,199,999r")) == [shortfall_text("August", "1r")]
}

test "the outgoings that are set against income have repayments, less what's borrowed" {
  expect asks(
    working_family("200,000r", [samples.older_debt(:equal_parts)]),
    "13,665,600r goes out in a normal year, but only 9,200,000r comes in.",
  )

  // Without its food, the family spends 1,800,000r, and the loan adds only its interest.
  var frugal = working_family("200,000r", [june_loan(:equal_parts)])
  _ = frugal.activities.remove(2)
  expect asks(frugal, "9,200,000r comes in over a normal year, but only 1,863,000r goes out.")
}

test "interest is asked about just past 5%" {
  at_most = Loan { ..june_loan(:equal_parts), interest: 5 }
  expect not asks(with_another(borrowing(at_most)), "Bank:")
  expect texts(with_another(borrowing(Loan { ..at_most, interest: 5.01 })))[0]
    == "Bank: the interest is 5.01% a month. Is that really by the month?"
}

test "each activity's questions come in its order, and then those about rice and cash" {
  expect texts(samples.much_asked_family()) == [
    "Maize: 500 kg is harvested, but only 350 kg is sold, kept or set aside. Where does the rest go?",
    food_text("150 kg").replace("Food:", "Maize:"),
    free_rice_text("400 kg"),
    hunger_text("278.5 kg", "Jun-Sep"),
    poor_hunger_text("438.5 kg", "Apr-Sep"),
    shortfall_text("April", "780,000r"),
  ]
}
