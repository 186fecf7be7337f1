// Totals the household's rice from all of its sources to all of its uses. Families harvest paddy
// and eat milled rice, so every weight here is what it would come to once milled, in specks.
import ./activity { Activity, Portion, portion_weight, when_done }
import ./calendar { Month, Timing, Year, share_of }
import ./flow { Flow }
import ./harvest { Harvest, weight_a_year, weight_harvested, weight_sold, when_sold }
import ./household { Household, Milling }
import ./measure { weight_of }
import ./weight { MonthlySpecks, Specks }

pub table Movement | title: Str {
  harvested        | "Harvested"
  bought           | "Bought"
  sold             | "Sold"
  set_aside        | "Seed etc."
  eaten            | "Eaten"
}

// What the family's own words come to, apart from the code that works it out.
pub spec fn once_milled(paddy: Int, milling: Int) -> Int {
  opaque

  claim if paddy % 100 == 0 { result * 100 == paddy * milling }

  paddy * milling / 100
}

pub spec fn as_rice(portion: Portion, milling: Milling) -> Int {
  once_milled(portion_weight(portion), if portion.is_milled { 100 } else { milling })
}

pub spec fn weight_moved(
  subject: Activity,
  movement: Movement,
  year: Year,
  milling: Milling,
) -> Int {
  opaque

  match (subject.terms, movement) {
    (:harvest(crop), _) if not crop.is_rice => 0
    (:harvest(crop), :harvested) => once_milled(weight_harvested(crop, year), milling)
    (:harvest(crop), :sold) => once_milled(weight_sold(crop, year), milling)
    (:harvest(crop), :set_aside) => once_milled(weight_a_year(crop, crop.set_aside), milling)
    (:rice_bought(portion, _), :bought) | (:rice_eaten(portion), :eaten) =>
      as_rice(portion, milling)
    else => 0
  }
}

spec fn when_moved(subject: Activity, movement: Movement) -> Timing {
  if subject.terms is :harvest(crop) and movement is :sold {
    when_sold(crop)
  } else {
    when_done(subject)
  }
}

spec fn moved_in(
  month: Month,
  subject: Activity,
  movement: Movement,
  year: Year,
  milling: Milling,
) -> Int {
  opaque

  share_of(weight_moved(subject, movement, year, milling), when_moved(subject, movement), month)
}

spec fn all_moved(family: Household, movement: Movement, year: Year) -> Int {
  family.activities.sum(subject => weight_moved(subject, movement, year, family.milling))
}

spec fn all_moved_in(month: Month, family: Household, movement: Movement, year: Year) -> Int {
  family.activities.sum(subject => moved_in(month, subject, movement, year, family.milling))
}

pub spec fn weight_stored(subject: Activity, milling: Milling) -> Int {
  if subject.terms is :harvest(crop) and crop.is_rice {
    once_milled(weight_of(crop.measure, crop.stored), milling)
  } else {
    0
  }
}

pub spec fn all_stored(family: Household) -> Int {
  family.activities.sum(subject => weight_stored(subject, family.milling))
}

pub fn milled(paddy: Specks, milling: Milling) -> Specks {
  claim result == once_milled(paddy, milling)

  paddy * milling / 100
}

pub fn milled_portion(portion: Portion, milling: Milling) -> Specks {
  if portion.is_milled { portion.yearly() } else { milled(portion.yearly(), milling) }
}

fn portion_flow(portion: Portion, milling: Milling) -> Flow {
  Flow.spread(milled_portion(portion, milling), portion.timing)
}

pub fn moved_by(activity: Activity, movement: Movement, year: Year, milling: Milling) -> Flow {
  claim result.yearly == weight_moved(activity, movement, year, milling)
  claim every month: Month {
    result.months[Int(month)] == moved_in(month, activity, movement, year, milling)
  }

  match activity.terms {
    :harvest(crop) if crop.is_rice => match movement {
      :harvested => Flow.spread(milled(crop.harvested_in(year), milling), crop.timing)
      :sold => Flow.spread(milled(crop.sold_in(year), milling), crop.sale_timing())
      :set_aside => Flow.spread(milled(crop.yearly(crop.set_aside), milling), crop.timing)
      :bought | :eaten => Flow.nothing()
    }
    :rice_bought(portion, _) if movement is :bought => portion_flow(portion, milling)
    :rice_eaten(portion) if movement is :eaten => portion_flow(portion, milling)
    else => Flow.nothing()
  }
}

pub fn moved(family: Household, movement: Movement, year: Year) -> Flow {
  claim result.yearly == all_moved(family, movement, year)
  claim every month: Month {
    result.months[Int(month)] == all_moved_in(month, family, movement, year)
  }

  var total = Flow.nothing()
  for at, activity in family.activities {
    invariant every month: Month {
      total.months[Int(month)] == family.activities[..at].sum(
        done => moved_in(month, done, movement, year, family.milling)
      )
    }

    total = total.plus(moved_by(activity, movement, year, family.milling))
  }

  total
}

fn over_rice_harvests(family: Household, paddy: fn(Harvest) -> Specks) -> Specks {
  var total: Specks = 0
  for activity in family.activities {
    if activity.terms is :harvest(crop) and crop.is_rice {
      total += milled(paddy(crop), family.milling)
    }
  }

  total
}

// The rice that's left from earlier years.
pub fn stored(family: Household) -> Specks {
  claim result == all_stored(family) and result >= 0

  over_rice_harvests(family, crop => crop.measure.weigh(crop.stored))
}

// The rice that the family says it keeps to eat, which needn't be what its meals come to.
pub fn kept(family: Household) -> Specks {
  over_rice_harvests(family, crop => crop.yearly(crop.kept))
}

// How much more rice comes in than goes out in this month.
pub spec fn net_in(month: Month, family: Household, year: Year) -> Int {
  all_moved_in(month, family, :harvested, year)
    + all_moved_in(month, family, :bought, year)
    - all_moved_in(month, family, :sold, year)
    - all_moved_in(month, family, :set_aside, year)
    - all_moved_in(month, family, :eaten, year)
}

// How much more comes in than goes out over the whole year.
pub spec fn net_a_year(family: Household, year: Year) -> Int {
  all_moved(family, :harvested, year)
    + all_moved(family, :bought, year)
    - all_moved(family, :sold, year)
    - all_moved(family, :set_aside, year)
    - all_moved(family, :eaten, year)
}

// The same for one activity.
pub spec fn net_of(subject: Activity, year: Year, milling: Milling) -> Int {
  weight_moved(subject, :harvested, year, milling)
    + weight_moved(subject, :bought, year, milling)
    - weight_moved(subject, :sold, year, milling)
    - weight_moved(subject, :set_aside, year, milling)
    - weight_moved(subject, :eaten, year, milling)
}

// How far the year's uses exceed its sources.
pub spec fn missing(family: Household, year: Year) -> Int {
  claim result == max(
    -(all_stored(family) + family.activities.sum(each => net_of(each, year, family.milling))),
    0,
  )

  max(-(all_stored(family) + net_a_year(family, year)), 0)
}

pub fn net_changes(family: Household, year: Year) -> MonthlySpecks {
  claim every month: Month { result[Int(month)] == net_in(month, family, year) }
  claim result.sum() == net_a_year(family, year)

  gained = moved(family, :harvested, year).plus(moved(family, :bought, year))
  used = moved(family, :sold, year)
    .plus(moved(family, :set_aside, year))
    .plus(moved(family, :eaten, year))
  var changes = calendar.nothing
  for at in 0..12 { changes[at] = gained.months[at] - used.months[at] }
  changes
}
