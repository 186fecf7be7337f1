import ./samples { buying, eating, growing, household_of, monthly, paddy, units }
import ./weight { gram, kilogram }

test "rice that's sold is kept apart from rice that's eaten" {
  family = household_of([growing(paddy()), eating(11), buying(units(1), monthly("oct"))])
  grams = Movement.all.map(movement => moved(family, movement, :normal).yearly / gram)
  expect grams == [3000 * 640, 50_000, 1200 * 640, 200 * 640, 11 * 250 * 365]
}

test "meals that are counted in paddy are milled first" {
  var meals = eating(4)
  if edit meals.terms is :rice_eaten(portion) { portion.is_milled = false }
  expect moved(household_of([meals]), :eaten, :normal).yearly == 365 * kilogram * 64 / 100
}

test "other produce isn't rice" {
  family = household_of([growing(Harvest { ..paddy(), is_rice: false, stored: units(5) })])
  expect moved(family, each(Movement.all), :normal).yearly == 0 and stored(family) == 0
}
