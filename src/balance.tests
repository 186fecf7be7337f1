import ./weight { kilogram }
import ./rice_store
import ./samples { buying, eating, growing, household_of, kg, monthly, paddy, units }

test "a harvest is overdrawn by the smallest excess, unless the store covers it" {
  expect of_harvest(paddy()) == Balance { used: 3000 * kilogram, available: 3000 * kilogram }
  greedy = Harvest { ..paddy(), sold: Quantity { count: 1200.01, unit: :kg } }
  expect of_harvest(greedy).is_overdrawn()
  expect not of_harvest(Harvest { ..greedy, stored: units(1) }).is_overdrawn()
}

test "meals are set against what's left after milling, and against what's bought" {
  expect not of_rice(household_of([growing(paddy()), eating(11)])).is_overdrawn()
  expect of_rice(household_of([growing(paddy()), eating(12)])).is_overdrawn()
  bought = buying(units(1), monthly("sep-oct"))
  expect not of_rice(household_of([growing(paddy()), eating(12), bought])).is_overdrawn()
  expect of_rice(household_of([eating(1)])).is_overdrawn()
  expect not of_rice(household_of([])).is_overdrawn()
}

test "rice is overdrawn just when the rice page shows a shortage" (family: Household) {
  total = of_rice(family)
  expect rice_store.of(family, :normal).short.sum() == max(total.used - total.available, 0)
}

type Kilograms = Int where 0 <= it <= 100

test "a harvest that's all accounted for balances exactly, whatever its timing" (
  timing: calendar.Timing,
  sold: Kilograms,
  kept: Kilograms,
  set_aside: Kilograms,
) {
  crop = Harvest {
    ..paddy(),
    timing,
    harvested: kg(sold + kept + set_aside),
    sold: kg(sold),
    kept: kg(kept),
    set_aside: kg(set_aside),
  }

  expect of_harvest(crop).used == of_harvest(crop).available
  expect of_harvest(Harvest { ..crop, kept: Quantity { ..kg(kept), count: kg(kept).count + 0.01 } })
    .is_overdrawn()
}
