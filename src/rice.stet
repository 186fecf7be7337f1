// Follows the household's rice from all of its sources to all of its uses. Families harvest paddy
// and eat milled rice, so every weight here is what it would come to once milled, in specks.
part proofs/rice

import ./activity { Activity, Portion, portion_weight, when_done }
import ./calendar { Month, Timing, Year, share_of }
import ./flow { Flow }
import ./harvest { Harvest, weight_a_year, weight_harvested, weight_sold, when_sold }
import ./household { Household, Milling }
import ./measure { weight_of }
import ./weight { Milligrams, MonthlySpecks, Specks, gram, in_milligrams, milligram }

pub table Movement | title: Str {
  harvested        | "Harvested"
  bought           | "Bought"
  sold             | "Sold"
  set_aside        | "Seed etc."
  eaten            | "Eaten"
}

// What the family's own words come to, apart from the code that works it out.
pub spec fn once_milled(paddy: Int, milling: Int) -> Int {
  opaque

  claim if paddy % 100 == 0 { result * 100 == paddy * milling }

  paddy * milling / 100
}

pub spec fn as_rice(portion: Portion, milling: Milling) -> Int {
  once_milled(portion_weight(portion), if portion.is_milled { 100 } else { milling })
}

pub spec fn weight_moved(
  subject: Activity,
  movement: Movement,
  year: Year,
  milling: Milling,
) -> Int {
  opaque

  match (subject.terms, movement) {
    (:harvest(crop), _) if not crop.is_rice => 0
    (:harvest(crop), :harvested) => once_milled(weight_harvested(crop, year), milling)
    (:harvest(crop), :sold) => once_milled(weight_sold(crop, year), milling)
    (:harvest(crop), :set_aside) => once_milled(weight_a_year(crop, crop.set_aside), milling)
    (:rice_bought(portion, _), :bought) | (:rice_eaten(portion), :eaten) =>
      as_rice(portion, milling)
    else => 0
  }
}

spec fn when_moved(subject: Activity, movement: Movement) -> Timing {
  if subject.terms is :harvest(crop) and movement is :sold {
    when_sold(crop)
  } else {
    when_done(subject)
  }
}

spec fn moved_in(
  month: Month,
  subject: Activity,
  movement: Movement,
  year: Year,
  milling: Milling,
) -> Int {
  opaque

  share_of(weight_moved(subject, movement, year, milling), when_moved(subject, movement), month)
}

spec fn all_moved(family: Household, movement: Movement, year: Year) -> Int {
  family.activities.sum(subject => weight_moved(subject, movement, year, family.milling))
}

spec fn all_moved_in(month: Month, family: Household, movement: Movement, year: Year) -> Int {
  family.activities.sum(subject => moved_in(month, subject, movement, year, family.milling))
}

pub spec fn weight_stored(subject: Activity, milling: Milling) -> Int {
  if subject.terms is :harvest(crop) and crop.is_rice {
    once_milled(weight_of(crop.measure, crop.stored), milling)
  } else {
    0
  }
}

pub spec fn all_stored(family: Household) -> Int {
  family.activities.sum(subject => weight_stored(subject, family.milling))
}

pub fn milled(paddy: Specks, milling: Milling) -> Specks {
  claim result == once_milled(paddy, milling)

  paddy * milling / 100
}

pub fn milled_portion(portion: Portion, milling: Milling) -> Specks {
  if portion.is_milled { portion.yearly() } else { milled(portion.yearly(), milling) }
}

fn portion_flow(portion: Portion, milling: Milling) -> Flow {
  Flow.spread(milled_portion(portion, milling), portion.timing)
}

fn moved_by(activity: Activity, movement: Movement, year: Year, milling: Milling) -> Flow {
  claim result.yearly == weight_moved(activity, movement, year, milling)
  claim every month: Month {
    result.months[Int(month)] == moved_in(month, activity, movement, year, milling)
  }

  match activity.terms {
    :harvest(crop) if crop.is_rice => match movement {
      :harvested => Flow.spread(milled(crop.harvested_in(year), milling), crop.timing)
      :sold => Flow.spread(milled(crop.sold_in(year), milling), crop.sale_timing())
      :set_aside => Flow.spread(milled(crop.yearly(crop.set_aside), milling), crop.timing)
      :bought | :eaten => Flow.nothing()
    }
    :rice_bought(portion, _) if movement is :bought => portion_flow(portion, milling)
    :rice_eaten(portion) if movement is :eaten => portion_flow(portion, milling)
    else => Flow.nothing()
  }
}

pub fn moved(family: Household, movement: Movement, year: Year) -> Flow {
  claim result.yearly == all_moved(family, movement, year)
  claim every month: Month {
    result.months[Int(month)] == all_moved_in(month, family, movement, year)
  }

  var total = Flow.nothing()
  for at, activity in family.activities {
    invariant every month: Month {
      total.months[Int(month)] == family.activities[..at].sum(
        done => moved_in(month, done, movement, year, family.milling)
      )
    }

    total = total.plus(moved_by(activity, movement, year, family.milling))
  }

  total
}

fn over_rice_harvests(family: Household, paddy: fn(Harvest) -> Specks) -> Specks {
  var total: Specks = 0
  for activity in family.activities {
    if activity.terms is :harvest(crop) and crop.is_rice {
      total += milled(paddy(crop), family.milling)
    }
  }

  total
}

// The rice that's left from earlier years.
pub fn stored(family: Household) -> Specks {
  claim result == all_stored(family) and result >= 0

  over_rice_harvests(family, crop => crop.measure.weigh(crop.stored))
}

// The rice that the family says it keeps to eat, which needn't be what its meals come to.
pub fn kept(family: Household) -> Specks {
  over_rice_harvests(family, crop => crop.yearly(crop.kept))
}

// What's in the rice store at the end of each month, and what was needed but wasn't there.
pub data Store { first_month: Month, left: MonthlySpecks, short: MonthlySpecks }

// How much more rice comes in than goes out in this month.
spec fn net_in(month: Month, family: Household, year: Year) -> Int {
  all_moved_in(month, family, :harvested, year)
    + all_moved_in(month, family, :bought, year)
    - all_moved_in(month, family, :sold, year)
    - all_moved_in(month, family, :set_aside, year)
    - all_moved_in(month, family, :eaten, year)
}

// The rice from earlier years that the store has from this month on.
spec fn stored_from(month: Month, family: Household) -> Int {
  if month == main_harvest_month(family) { all_stored(family) } else { 0 }
}

// How much more comes in than goes out over the whole year.
spec fn net_a_year(family: Household, year: Year) -> Int {
  all_moved(family, :harvested, year)
    + all_moved(family, :bought, year)
    - all_moved(family, :sold, year)
    - all_moved(family, :set_aside, year)
    - all_moved(family, :eaten, year)
}

// The same for one activity.
pub spec fn net_of(subject: Activity, year: Year, milling: Milling) -> Int {
  weight_moved(subject, :harvested, year, milling)
    + weight_moved(subject, :bought, year, milling)
    - weight_moved(subject, :sold, year, milling)
    - weight_moved(subject, :set_aside, year, milling)
    - weight_moved(subject, :eaten, year, milling)
}

// How far the year's uses exceed its sources.
pub spec fn missing(family: Household, year: Year) -> Int {
  claim result == max(
    -(all_stored(family) + family.activities.sum(each => net_of(each, year, family.milling))),
    0,
  )

  max(-(all_stored(family) + net_a_year(family, year)), 0)
}

// A month begins with what the last one left. Whatever it needs beyond that is short, and no more.
spec fn is_carried_into(at: Int, store: Store, net: Int) -> Bool {
  if not (0 <= at < 12) { return false }
  before = if at == Int(store.first_month) { 0 } else { store.left[(at + 11) % 12] }
  store.left[at] == max(before + net, 0) and store.short[at] == max(-(before + net), 0)
}

fn net_changes(family: Household, year: Year) -> MonthlySpecks {
  claim every month: Month { result[Int(month)] == net_in(month, family, year) }
  claim result.sum() == net_a_year(family, year)

  gained = moved(family, :harvested, year).plus(moved(family, :bought, year))
  used = moved(family, :sold, year)
    .plus(moved(family, :set_aside, year))
    .plus(moved(family, :eaten, year))
  var changes = calendar.nothing
  for at in 0..12 { changes[at] = gained.months[at] - used.months[at] }
  changes
}

// Rice from earlier years is what was left when the harvest came in, so it's added with the
// harvest.
fn with_stored(changes: MonthlySpecks, in_store: Specks, harvest_month: Month) -> MonthlySpecks {
  claim every month: Month {
    result[Int(month)] == changes[Int(month)] + if month == harvest_month { in_store } else { 0 }
  }

  claim result.sum() == changes.sum() + in_store

  var total = changes
  total[Int(harvest_month)] += in_store
  total
}

fn run_from(first_month: Month, changes: MonthlySpecks) -> Store {
  claim every at in 0..12 { is_carried_into(at, result, changes[at]) }
  claim result.left[(Int(result.first_month) + 11) % 12] == changes.sum() + result.short.sum()

  spec least = max(-changes.sum(), 0)
  claim result.short.sum() >= least
  claim if Int(first_month) == low_point(changes, 11) { result.short.sum() == least }

  var store = Store { first_month, left: calendar.nothing, short: calendar.nothing }
  var level: Specks = 0
  spec first = Int(first_month)
  for step in 0..12 {
    invariant level >= 0 and level == gain(changes, first, step) + store.short.sum()
    invariant level == if step == 0 { 0 } else { store.left[(first + step + 11) % 12] }
    invariant store.short.sum() >= 0
    invariant if first == low_point(changes, 11) { store.short.sum() <= least }
    invariant every month in 0..12 {
      if steps_to(month, first) < step {
        is_carried_into(month, store, changes[month])
      } else {
        store.short[month] == 0
      }
    }

    at = Int(first_month.plus(step))
    proof gain_grows(changes, first, step, at)
    proof low_point_is_best(changes, step + 1)
    store.short[at] = max(-(level + changes[at]), 0)
    level += changes[at] + store.short[at]
    store.left[at] = level
  }

  store
}

fn least_short(preferred: Month, changes: MonthlySpecks) -> Store {
  claim every at in 0..12 { is_carried_into(at, result, changes[at]) }
  claim result.left[(Int(result.first_month) + 11) % 12] == changes.sum() + result.short.sum()
  claim result.short.sum() == max(-changes.sum(), 0)

  spec least = max(-changes.sum(), 0)
  spec best_step = steps_to(low_point(changes, 11), Int(preferred))
  var best = run_from(preferred, changes)
  for step in 1..12 {
    invariant best.short.sum() >= least
    invariant if best_step < step { best.short.sum() == least }

    run = run_from(preferred.plus(step), changes)
    if run.short.sum() < best.short.sum() { best = run }
  }

  best
}

// The first month of each of a harvest's seasons. One that goes on all year begins in January.
fn first_months(harvest: Flow) -> List<Month> {
  if harvest.months.all(amount => amount > 0) { return [:jan] }
  Month.all.filter(
    month => harvest.months[Int(month)] > 0 and harvest.months[Int(month.plus(-1))] == 0
  )
}

// What's harvested from this month on, until one that has no harvest.
fn season_weight(harvest: Flow, first_month: Month) -> Specks {
  var total: Specks = 0
  for step in 0..12 {
    amount = harvest.months[Int(first_month.plus(step))]
    if amount == 0 { break }
    total += amount
  }

  total
}

// One unbroken season of one activity, in a normal year.
data RiceSeason { first_month: Month, weight: Specks }

fn rice_seasons(family: Household) -> List<RiceSeason> {
  family.activities.flat_map(activity => {
    harvest = moved_by(activity, :harvested, :normal, family.milling)
    first_months(harvest)
      .map(first_month => RiceSeason { first_month, weight: season_weight(harvest, first_month) })
  })
}

// The month in which the largest season begins, or January if there's none. Of equal ones it's the
// latest, so the order of the activities doesn't matter.
fn main_harvest_month(family: Household) -> Month {
  largest = rice_seasons(family).max_by(season => (season.weight, Int(season.first_month)))
  largest?.first_month else :jan
}

// December's harvest feeds the next spring, so the store's year doesn't begin in January. It begins
// with the main harvest, unless another month would show that less rice is really missing.
pub fn store(family: Household, year: Year) -> Store {
  claim every month: Month {
    is_carried_into(Int(month), result, net_in(month, family, year) + stored_from(month, family))
  }

  // When rice is short, it doesn't matter which month is first. Each of the twelve has what the one
  // before it left, and rice from earlier years is there from the main harvest.
  claim if missing(family, year) > 0 {
    every month: Month {
      result.left[Int(month)] - result.short[Int(month)]
        == result.left[(Int(month) + 11) % 12]
          + net_in(month, family, year)
          + stored_from(month, family)
    }
  }

  // No shortage is hidden by the choice of the first month, and none is made up.
  claim result.short.sum() == missing(family, year)
  claim every at in 0..12 { result.short[at] >= 0 }

  main = main_harvest_month(family)
  least_short(main, with_stored(net_changes(family, year), stored(family), main))
}

// Anything less would read as 0 kg.
const half_a_gram = gram / 2

fn Store.short_months(self) -> List<Month> {
  Month.all.filter(month => @short[Int(month)] >= half_a_gram)
}

// The months in which there's no rice to eat, and how much they lack.
pub data Gap { months: List<Month>, lacking: Milligrams }

// It's to the gram, as its question reads, so that an answer doesn't depend on how the months were
// rounded.
fn Store.gap(self) -> Gap {
  Gap { months: @short_months(), lacking: in_milligrams(@short.sum()).to_nearest_gram() }
}

// In `store`, rice from late in the year feeds its earlier months. This begins the year at a
// harvest, with only what's left in store.
fn run_from_harvest(start: Month, changes: MonthlySpecks, in_store: Specks) -> Store {
  run_from(start, with_stored(changes, in_store, start))
}

// If a normal year has enough and yet no harvest gets the family through it, this returns the gap
// that follows the main harvest.
pub fn hidden_gap(family: Household) -> Gap? {
  claim if result is not none { missing(family, :normal) == 0 }

  (changes, in_store) = (net_changes(family, :normal), stored(family))
  seasons = rice_seasons(family)
  if seasons.is_empty() or changes.sum() + in_store < 0 { return none }
  for season in seasons {
    if run_from_harvest(season.first_month, changes, in_store).short_months().is_empty() {
      return none
    }
  }

  run_from_harvest(main_harvest_month(family), changes, in_store).gap()
}

// The same for a poor year, if from every harvest it lacks more than its tables show, and more than
// a normal year does.
pub fn hidden_poor_gap(family: Household) -> Gap? {
  seasons = rice_seasons(family)
  if seasons.is_empty() { return none }

  (poor, normal, in_store) =
    (net_changes(family, :poor), net_changes(family, :normal), stored(family))
  in_tables = max(-(poor.sum() + in_store), 0)
  for season in seasons {
    lacking = run_from_harvest(season.first_month, poor, in_store).short.sum()
    usual = run_from_harvest(season.first_month, normal, in_store).short.sum()
    if lacking - max(in_tables, usual) < half_a_gram { return none }
  }

  gap = run_from_harvest(main_harvest_month(family), poor, in_store).gap()
  if gap.months.is_empty() { none } else { gap }
}

// What's short beyond the usual year's gap, in the first months that lack more than they usually
// do. The two years are compared by their totals, since a shortage can move to other months.
pub fn Store.short_beyond(self, usual: Store) -> MonthlySpecks {
  claim result.sum() == max(@short.sum() - usual.short.sum(), 0)
  claim every at in 0..12 { 0 <= result[at] <= max(@short[at] - usual.short[at], 0) }

  total = max(@short.sum() - usual.short.sum(), 0)
  var extra = calendar.nothing, rest = total
  spec first = Int(@first_month)
  for step in 0..12 {
    invariant rest >= 0 and extra.sum() + rest == total
    invariant rest == 0 or extra.sum() >= gain(@short, first, step) - gain(usual.short, first, step)
    invariant every month in 0..12 {
      0 <= extra[month] <= max(@short[month] - usual.short[month], 0)
    }

    invariant every month in 0..12 {
      if steps_to(month, first) >= step { extra[month] == 0 }
    }

    at = Int(@first_month.plus(step))
    proof gain_grows(@short, first, step, at)
    proof gain_grows(usual.short, first, step, at)
    extra[at] = min(max(@short[at] - usual.short[at], 0), rest)
    rest -= extra[at]
  }

  extra
}
