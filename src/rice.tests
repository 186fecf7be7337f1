import ./balance
import ./harvest { Harvest }
import ./weight { kilogram }
import ./samples { buying, eating, growing, household_of, monthly, paddy, timing, units }

fn short_months(family: Household, year: Year) -> Text {
  short = store(family, year).short
  calendar.months_text(Month.all.filter(month => short[Int(month)] > 0))
}

test "rice that's sold is kept apart from rice that's eaten" {
  family = household_of([growing(paddy()), eating(11), buying(units(1), monthly("oct"))])
  grams = Movement.all.map(movement => moved(family, movement, :normal).yearly / gram)
  expect grams == [3000 * 640, 50_000, 1200 * 640, 200 * 640, 11 * 250 * 365]
}

test "meals that are counted in paddy are milled first" {
  var meals = eating(4)
  if edit meals.terms is :rice_eaten(portion) { portion.is_milled = false }
  expect moved(household_of([meals]), :eaten, :normal).yearly == 365 * kilogram * 64 / 100
}

test "other produce isn't rice" {
  family = household_of([growing(Harvest { ..paddy(), is_rice: false, stored: units(5) })])
  expect moved(family, each(Movement.all), :normal).yearly == 0 and stored(family) == 0
}

test "a poor harvest runs out just before the next one" {
  family = household_of([growing(paddy()), eating(11)])
  expect store(family, :normal).first_month == :nov and short_months(family, :normal) == "none"
  expect short_months(family, :poor) == "Aug-Oct"
}

test "rice that's in store or bought closes the gap" {
  with_store = household_of([growing(Harvest { ..paddy(), stored: units(6) }), eating(11)])
  expect short_months(with_store, :poor) == "none"
  with_bought = household_of([growing(paddy()), eating(11), buying(units(2), monthly("aug-sep"))])
  expect short_months(with_bought, :poor) == "none"
}

test "rice from earlier years is eaten before the store runs out" {
  // Their 448 kg after seed, 192 kg in store and 14.75 kg left from October last until 26 June.
  crop = Harvest { ..paddy(), in_poor_year: :instead(units(18)), stored: units(6) }
  family = household_of([growing(crop), eating(11), buying(units(2), monthly("oct"))])
  expect short_months(family, :poor) == "Jun-Sep"
}

test "what's left of one harvest lasts into the next" {
  twice = Harvest {
    ..paddy(),
    timing: timing(:occasion(2), "mar, nov"),
    harvested: units(16),
    sold: units(0),
    set_aside: units(0),
  }

  expect short_months(household_of([growing(twice), eating(11)]), :normal) == "none"
}

test "just as much is short as the year's uses exceed its sources" (family: Household, year: Year) {
  yearly = Movement.all.map(movement => moved(family, movement, year).yearly)
  deficit = yearly[2] + yearly[3] + yearly[4] - stored(family) - yearly[0] - yearly[1]
  expect store(family, year).short.sum() == max(deficit, 0)
}

test "rice that's bought to match the meals never leaves a month short, however it's told" (
  first: samples.UpTo40,
  second: samples.UpTo40,
  season: calendar.Season,
) {
  // What the meals take in so many days, or months, is bought as three activities.
  months = Month.all.count(month => season.has(month))
  cases: List<(calendar.Rhythm, Int, calendar.Rhythm)> = [
    (:day, 7, :week),
    (:month, months, :occasion(1)),
  ]
  (eaten_each, turns, bought_each) = each(cases)
  var meals = eating(0)
  if edit meals.terms is :rice_eaten(portion) {
    (portion.quantity, portion.timing.rhythm) = (samples.kg(80), eaten_each)
  }

  bought = [first, second, 80 * turns - first - second].map(
    weight => buying(samples.kg(weight), Timing { rhythm: bought_each, season }, price: "2,500r/kg")
  )
  family = household_of(bought + [meals])
  short = store(family, :normal).short
  for month in Month.all { expect (short[Int(month)] == 0) == season.has(month) }
  expect balance.of_rice(family).is_overdrawn() == (months < 12)
}

// What a season of these months gives, as so many sacks over a whole number.
fn season_sacks(plot: samples.Plot, months: [Month]) -> (Int, Int) {
  days = months.sum(month => month.days)
  match plot.timing.rhythm {
    :day => (plot.sacks * days, 1)
    :week => (plot.sacks * days, 7)
    :market_day(most) => (plot.sacks * months.sum(month => min(most, month.days)), 1)
    :month => (plot.sacks * months.size, 1)
    :occasion(times) => (plot.sacks * times * months.size, Set.of(plot.timing.season).size)
  }
}

test "the main harvest is the largest single season, and the latest of equal ones" (
  drawn: List<samples.Plot>,
) {
  plots = drawn.first_items(4)
  var main = Month.jan, most = (0, 1)
  for first in Month.all {
    for last in Month.all {
      months = calendar.months_between(first, last)
      for plot in plots {
        season = plot.timing.season
        is_apart = not season.has(first.plus(-1)) and not season.has(last.plus(1))
        is_season = months.all(month => season.has(month))
          and (is_apart or (first, last) == (:jan, :dec) and Set.of(season).size == 12)
        sacks = season_sacks(plot, months)
        if is_season and sacks.0 > 0 and sacks.0 * most.1 >= most.0 * sacks.1 {
          (main, most) = (first, sacks)
        }
      }
    }
  }

  // With nothing eaten, the rice year has no reason to begin anywhere else.
  family = household_of(plots.map(plot => plot.activity()))
  expect main_harvest_month(family) == main and store(family, each(Year.all)).first_month == main
}
