import ./activity
import ./calendar { months_text }
import ./loan
import ./samples {
  buying, eating, farming_family, growing, household_of, kg, monthly, once, paddy, rice_family,
  rice_harvest, spending, takings, timing, units,
}
import ./weight { gram }

test "the lean months are those after the stall closes" {
  normal = Outlook(farming_family(), :normal)
  expect months_text(normal.lean_months()) == "Jun-Nov"
  expect normal.income.yearly == 1_320_000 + 3_240_000
  expect normal.outgoings.yearly == 1_540_000 + 365 * 7000 and normal.extra_rice.yearly == 0
  expect normal.hardest_stretch()
    == Stretch { first: :jun, last: :nov, shortfall: 183 * 7000 + 100_000 }
}

test "a poor year has no rice to sell, and rice to buy" {
  poor = Outlook(farming_family(), :poor)
  expect months_text(poor.lean_months()) == "all year"

  // They eat 1,003.75 kg, and the 26 sacks that aren't seed give 832 kg.
  expect poor.extra_rice.yearly == 171_750 * 2500 / 1000
  expect poor.outgoings.yearly == 1_540_000 + 365 * 7000 + poor.extra_rice.yearly
}

// Sells so many sacks of a harvest in one month, at only 100r a kg, and keeps none.
fn selling(sacks: Int, month: Month, crop: Harvest) -> Activity {
  price = measure.Price { amount: samples.amount("100r"), per: :kg }
  growing(Harvest { ..crop, kept: units(0), sold: units(sacks), price, sale_season: [month] })
}

// A family that eats a sack of paddy a month.
fn living_on(take fields: List<Activity>) -> Household {
  meals = activity.Portion {
    is_milled: false,
    measure: paddy().measure,
    quantity: units(1),
    timing: monthly("all"),
  }

  household_of(fields + [Activity { name: "Meals", terms: :rice_eaten(meals) }])
}

test "a normal year's gap isn't costed when a poor year moves it to other months" {
  family = living_on([selling(16, :feb, rice_harvest(18, once("sep"), in_poor_year: 2))])
  (normal, poor) = (Outlook(family, :normal), Outlook(family, :poor))
  expect poor.rice_short.sum() == normal.rice_short.sum() and poor.rice_short != normal.rice_short
  expect poor.extra_rice.yearly == 0
}

test "what's short beyond a normal year's gap is bought in the first months that are newly short" {
  family = living_on([selling(16, :feb, rice_harvest(18, once("sep"), in_poor_year: 0))])
  poor = Outlook(family, :poor)
  expect poor.extra_rice.months == [0, 0, 0, 0, 0, 0, 0, 0, 80_000, 80_000, 0, 0]
}

test "losing a second harvest doesn't leave the family better off" {
  ends = [4, 0].map(sacks => {
    main = selling(6, :sep, rice_harvest(8, once("nov"), in_poor_year: 2))
    second = selling(4, :dec, rice_harvest(4, once("jun"), in_poor_year: sacks))
    poor = Outlook(living_on([main, second]), :poor)
    poor.income.yearly - poor.outgoings.yearly
  })

  expect ends[1] <= ends[0]
}

test "a month that's short only for a sale isn't once the sale is lost, but the year is no better" {
  family = living_on([selling(10, :may, rice_harvest(16, once("may-jun"), in_poor_year: 10))])
  (normal, poor) = (Outlook(family, :normal), Outlook(family, :poor))
  expect normal.is_lean(:may) and not poor.is_lean(:may)
  expect poor.rice_short.sum() == normal.rice_short.sum()
}

test "a month without rice is lean even if cash is left over" {
  outlook = Outlook(household_of([samples.noodle_stall(), eating(4)]), each(Year.all))
  expect outlook.left_over(:jan) > 0 and outlook.is_lean(:jan) and outlook.extra_rice.yearly == 0
}

test "a month that breaks even isn't lean" {
  outlook = Outlook(household_of([growing(paddy())]), :normal)
  expect outlook.lean_months().is_empty() and outlook.hardest_stretch() is none
}

test "the hardest stretch may cross the new year" {
  outlook = Outlook(household_of([spending("School", "$5", monthly("nov-feb"))]), :normal)
  expect outlook.hardest_stretch() == Stretch { first: :nov, last: :feb, shortfall: 80_000 }
}

test "each month is the total of the activities" (family: Household, year: Year, month: Month) {
  (outlook, at) = (Outlook(family, year), Int(month))
  var left = -outlook.extra_rice.months[at]
  for activity in family.activities {
    left += cash.income(activity, year, family.rate).months[at]
    left -= cash.outgoings(activity, year, family.rate).months[at]
  }

  expect outlook.left_over(month) == left
  expect (outlook.hardest_stretch()?.shortfall else 0) >= -left
}

test "a loan adds no income, ends no lean month and never puts the year further ahead" (
  family: Household,
  terms: loan.Loan,
  year: Year,
) {
  indebted = Household { ..family, activities: family.activities + [samples.borrowing(terms)] }
  (before, after) = (Outlook(family, year), Outlook(indebted, year))
  expect after.income == before.income and after.hardest_stretch() == before.hardest_stretch()
  expect before.lean_months().all(month => after.is_lean(month))
  expect after.year_end() <= before.year_end()
}

test "weekly wages that match the daily food leave no month lean" {
  wages = takings("Wages", "70,000r", timing(:week, "all"))
  outlook =
    Outlook(household_of([wages, spending("Food", "10,000r", timing(:day, "all"))]), :normal)
  expect outlook.income.yearly == 3_650_000 and outlook.income.months[..2] == [310_000, 280_000]
  expect outlook.lean_months() == []
}

test "each activity is rounded by itself, so a month that breaks even can be lean by a riel" {
  weekly = timing(:week, "all")
  family = household_of([
    takings("Wages", "30,000r", weekly),
    takings("Wages", "40,000r", weekly),
    spending("Food", "10,000r", timing(:day, "all")),
  ])
  outlook = Outlook(family, :normal)
  expect outlook.income.months[0] == 309_999 and outlook.income.months[11] == 310_001
  expect outlook.lean_months() == [:jan]
}

test "weekly spending counts all the days of a short season" {
  stall = takings("Stall", "10,000r", timing(:day, "jan"))
  outlook =
    Outlook(household_of([stall, spending("Food", "75,000r", timing(:week, "jan"))]), :normal)
  expect outlook.outgoings.yearly == 332_143 and outlook.left_over(:jan) == -22_143
  expect outlook.lean_months() == [:jan]
}

test "rice that's bought by the week covers the same rice eaten by the day" {
  purchases: List<List<Int>> = [[14], [2, 3, 9]]
  bought =
    each(purchases).map(weight => buying(kg(weight), timing(:week, "all"), price: "2,500r/kg"))
  family = household_of(bought + [eating(8)])
  expect rice.moved(family, :bought, :normal).yearly == 730 * kilogram
  expect Outlook(family, each(Year.all)).rice_short == calendar.nothing
}

test "stored rice comes with the larger of one activity's two seasons" {
  tellings: List<List<Activity>> = [
    [growing(rice_harvest(9, timing(:occasion(3), "aug, nov-dec"), in_poor_year: 6, stored: 6))],
    [
      growing(rice_harvest(9, once("aug"), in_poor_year: 6, stored: 6)),
      growing(rice_harvest(9, timing(:occasion(2), "nov-dec"), in_poor_year: 6)),
    ],
  ]
  family = rice_family(each(tellings))
  expect Outlook(family, :normal).lean_months() == []

  poor = Outlook(family, :poor)
  expect poor.rice_short.map(weight => weight / gram)
    == [0, 0, 0, 0, 7000, 82_500, 85_250, 0, 0, 61_000, 0, 0]
  expect months_text(poor.lean_months()) == "May-Jul, Oct"
  expect poor.hardest_stretch()?.shortfall == 418_875
}

test "of two equal harvests, stored rice comes with the later" {
  march = growing(rice_harvest(14, once("mar"), in_poor_year: 9))
  november = growing(rice_harvest(14, once("nov"), in_poor_year: 9, stored: 6))
  tellings: List<List<Activity>> = [
    [march, november],
    [november, march],
    [growing(rice_harvest(14, timing(:occasion(2), "mar, nov"), in_poor_year: 9, stored: 6))],
  ]
  poor = Outlook(rice_family(each(tellings)), :poor)
  expect months_text(poor.lean_months()) == "Aug-Oct"
  expect poor.hardest_stretch()?.shortfall == 497_375
}

test "the order of the activities changes nothing in either year" (
  plot: samples.Plot,
  later_by: Month,
  others: List<Activity>,
  year: Year,
) {
  // The second plot is like the first, but comes in other months.
  var twin = plot
  for edit month in twin.timing.season { month = month.plus(Int(later_by)) }
  family = rice_family([plot.activity(), twin.activity()] + others.first_items(each(0, 3)))
  reordered = Household { ..family, activities: family.activities.reversed() }
  expect Outlook(reordered, year) == Outlook(family, year)
}
