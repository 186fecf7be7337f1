import ./calendar { months_text }
import ./samples { eating, farming_family, growing, household_of, paddy, spending, timing }

test "the lean months are those after the stall closes" {
  normal = Outlook(farming_family(), :normal)
  expect months_text(normal.lean_months()) == "Jun-Nov"
  expect normal.income.yearly == 1_320_000 + 3_240_000
  expect normal.outgoings.yearly == 1_540_000 + 365 * 7000 and normal.extra_rice.yearly == 0
  expect normal.hardest_stretch()
    == Stretch { first: :jun, last: :nov, shortfall: 183 * 7000 + 100_000 }
}

test "a poor year has no rice to sell, and rice to buy" {
  poor = Outlook(farming_family(), :poor)
  expect months_text(poor.lean_months()) == "all year"

  // They eat 1,003.75 kg, and the 26 sacks that aren't seed give 832 kg.
  expect poor.extra_rice.yearly == 171_750 * 2500 / 1000
  expect poor.outgoings.yearly == 1_540_000 + 365 * 7000 + poor.extra_rice.yearly
}

test "a month without rice is lean even if cash is left over" {
  outlook = Outlook(household_of([samples.noodle_stall(), eating(4)]), each(Year.all))
  expect outlook.left_over(:jan) > 0 and outlook.is_lean(:jan) and outlook.extra_rice.yearly == 0
}

test "a month that breaks even isn't lean" {
  outlook = Outlook(household_of([growing(paddy())]), :normal)
  expect outlook.lean_months().is_empty() and outlook.hardest_stretch() is none
}

test "the hardest stretch may cross the new year" {
  outlook = Outlook(household_of([spending("School", "$5", timing(:month, "nov-feb"))]), :normal)
  expect outlook.hardest_stretch() == Stretch { first: :nov, last: :feb, shortfall: 80_000 }
}

test "each month is the total of the activities" (family: Household, year: Year, month: Month) {
  (outlook, at) = (Outlook(family, year), Int(month))
  var left = -outlook.extra_rice.months[at]
  for activity in family.activities {
    left += cash.income(activity, year, family.rate).months[at]
    left -= cash.outgoings(activity, year, family.rate).months[at]
  }

  expect outlook.left_over(month) == left
  expect (outlook.hardest_stretch()?.shortfall else 0) >= -left
}
