// Follows the household's rice from all of its sources to all of its uses. Families harvest paddy
// and eat milled rice, so every weight here is what it would come to once milled.
import ./activity { Activity, Portion }
import ./calendar { Month, Monthly, Year }
import ./flow { Flow }
import ./harvest { Harvest }
import ./household { Household, Milling }

pub table Movement | title: Str {
  harvested        | "Harvested"
  bought           | "Bought"
  sold             | "Sold"
  set_aside        | "Seed etc."
  eaten            | "Eaten"
}

pub fn milled(paddy: i128, milling: Milling) -> i128 { paddy * milling / 100 }

pub fn milled_portion(portion: Portion, milling: Milling) -> i128 {
  if portion.is_milled { portion.yearly() } else { milled(portion.yearly(), milling) }
}

fn portion_flow(portion: Portion, milling: Milling) -> Flow {
  Flow.spread(milled_portion(portion, milling), portion.timing)
}

fn moved_by(activity: Activity, movement: Movement, year: Year, milling: Milling) -> Flow {
  match activity.terms {
    :harvest(crop) if crop.is_rice => match movement {
      :harvested => Flow.spread(milled(crop.harvested_in(year), milling), crop.timing)
      :sold => Flow.spread(milled(crop.sold_in(year), milling), crop.sale_timing())
      :set_aside => Flow.spread(milled(crop.yearly(crop.set_aside), milling), crop.timing)
      :bought | :eaten => Flow.nothing()
    }
    :rice_bought(portion, _) if movement is :bought => portion_flow(portion, milling)
    :rice_eaten(portion) if movement is :eaten => portion_flow(portion, milling)
    else => Flow.nothing()
  }
}

pub fn moved(family: Household, movement: Movement, year: Year) -> Flow {
  var total = Flow.nothing()
  for activity in family.activities {
    total = total.plus(moved_by(activity, movement, year, family.milling))
  }

  total
}

fn over_rice_harvests(family: Household, paddy: fn(Harvest) -> i128) -> i128 {
  var total: i128 = 0
  for activity in family.activities {
    if activity.terms is :harvest(crop) and crop.is_rice {
      total += milled(paddy(crop), family.milling)
    }
  }

  total
}

// The rice that's left from earlier years.
pub fn stored(family: Household) -> i128 {
  over_rice_harvests(family, crop => crop.measure.weigh(crop.stored))
}

// The rice that the family says it keeps to eat, which needn't be what its meals come to.
pub fn kept(family: Household) -> i128 {
  over_rice_harvests(family, crop => crop.yearly(crop.kept))
}

// What's in the rice store at the end of each month, and what was needed but wasn't there.
pub data Store { first_month: Month, left: Monthly, short: Monthly }

fn run_from(first_month: Month, opening: i128, changes: Monthly) -> Store {
  var store = Store { first_month, left: calendar.nothing, short: calendar.nothing }
  var level = opening
  for step in 0..12 {
    at = Int(first_month.plus(step))
    store.short[at] = max(-(level + changes[at]), 0)
    level += changes[at] + store.short[at]
    store.left[at] = level
  }

  store
}

// The month in which the largest rice harvest begins, or January if there's none.
fn main_harvest_month(family: Household) -> Month {
  harvests =
    family.activities.map(activity => moved_by(activity, :harvested, :normal, family.milling))
  largest = harvests.max_by(harvest => harvest.yearly) else return :jan
  Month.all.first_where(
    month => largest.months[Int(month)] > 0 and largest.months[Int(month.plus(-1))] == 0
  ) else :jan
}

// December's harvest feeds the next spring, so the store's year doesn't begin in January. It begins
// with the main harvest, unless another month would show that less rice is really missing.
pub fn store(family: Household, year: Year) -> Store {
  var changes = calendar.nothing
  for movement in Movement.all {
    sign = if movement is :harvested | :bought { 1 } else { -1 }
    for at, weight in moved(family, movement, year).months { changes[at] += sign * weight }
  }

  (harvest_month, opening) = (main_harvest_month(family), stored(family))
  runs = List.filled_by(12, step => run_from(harvest_month.plus(step), opening, changes))
  runs.min_by(run => run.short.sum()) else panic("there are twelve runs")
}
