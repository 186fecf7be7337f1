import ./balance
import ./calendar { Timing }
import ./harvest { Harvest }
import ./rice { Movement, moved, stored }
import ./samples { buying, eating, growing, household_of, monthly, paddy, timing, units }

fn short_months(family: Household, year: Year) -> Text {
  short = of(family, year).short
  calendar.months_text(Month.all.filter(month => short[Int(month)] > 0))
}

test "a poor harvest runs out just before the next one" {
  family = household_of([growing(paddy()), eating(11)])
  expect of(family, :normal).first_month == :nov and short_months(family, :normal) == "none"
  expect short_months(family, :poor) == "Aug-Oct"
}

test "rice that's in store or bought closes the gap" {
  with_store = household_of([growing(Harvest { ..paddy(), stored: units(6) }), eating(11)])
  expect short_months(with_store, :poor) == "none"
  with_bought = household_of([growing(paddy()), eating(11), buying(units(2), monthly("aug-sep"))])
  expect short_months(with_bought, :poor) == "none"
}

test "rice from earlier years is eaten before the store runs out" {
  // Their 448 kg after seed, 192 kg in store and 14.75 kg left from October last until 26 June.
  crop = Harvest { ..paddy(), in_poor_year: :instead(units(18)), stored: units(6) }
  family = household_of([growing(crop), eating(11), buying(units(2), monthly("oct"))])
  expect short_months(family, :poor) == "Jun-Sep"
}

test "what's left of one harvest lasts into the next" {
  twice = Harvest {
    ..paddy(),
    timing: timing(:occasion(2), "mar, nov"),
    harvested: units(16),
    sold: units(0),
    set_aside: units(0),
  }

  expect short_months(household_of([growing(twice), eating(11)]), :normal) == "none"
}

test "just as much is short as the year's uses exceed its sources" (family: Household, year: Year) {
  yearly = Movement.all.map(movement => moved(family, movement, year).yearly)
  deficit = yearly[2] + yearly[3] + yearly[4] - stored(family) - yearly[0] - yearly[1]
  expect of(family, year).short.sum() == max(deficit, 0)
}

test "rice that's bought to match the meals never leaves a month short, however it's told" (
  first: samples.UpTo40,
  second: samples.UpTo40,
  season: calendar.Season,
) {
  // What the meals take in so many days, or months, is bought as three activities.
  months = Month.all.count(month => season.has(month))
  cases: List<(calendar.Rhythm, Int, calendar.Rhythm)> = [
    (:day, 7, :week),
    (:month, months, :occasion(1)),
  ]
  (eaten_each, turns, bought_each) = each(cases)
  var meals = eating(0)
  if edit meals.terms is :rice_eaten(portion) {
    (portion.quantity, portion.timing.rhythm) = (samples.kg(80), eaten_each)
  }

  bought = [first, second, 80 * turns - first - second].map(
    weight => buying(samples.kg(weight), Timing { rhythm: bought_each, season }, price: "2,500r/kg")
  )
  family = household_of(bought + [meals])
  short = of(family, :normal).short
  for month in Month.all { expect (short[Int(month)] == 0) == season.has(month) }
  expect balance.of_rice(family).is_overdrawn() == (months < 12)
}
