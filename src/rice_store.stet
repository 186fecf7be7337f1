// Runs the household's rice store through a year, to find what's left and what's short each month.
part proofs/rice_store

import ./calendar { Month, Year }
import ./household { Household }
import ./rice { all_stored, missing, net_in }
import ./rice_seasons { main_harvest_month }
import ./weight { MonthlySpecks, Specks }

// What's in the rice store at the end of each month, and what was needed but wasn't there.
pub data Store { first_month: Month, left: MonthlySpecks, short: MonthlySpecks }

// The rice from earlier years that the store has from this month on.
spec fn stored_from(month: Month, family: Household) -> Int {
  if month == main_harvest_month(family) { all_stored(family) } else { 0 }
}

// A month begins with what the last one left. Whatever it needs beyond that is short, and no more.
spec fn is_carried_into(at: Int, store: Store, net: Int) -> Bool {
  if not (0 <= at < 12) { return false }
  before = if at == Int(store.first_month) { 0 } else { store.left[(at + 11) % 12] }
  store.left[at] == max(before + net, 0) and store.short[at] == max(-(before + net), 0)
}

// Rice from earlier years is what was left when the harvest came in, so it's added with the
// harvest.
fn with_stored(changes: MonthlySpecks, in_store: Specks, harvest_month: Month) -> MonthlySpecks {
  claim every month: Month {
    result[Int(month)] == changes[Int(month)] + if month == harvest_month { in_store } else { 0 }
  }

  claim result.sum() == changes.sum() + in_store

  var total = changes
  total[Int(harvest_month)] += in_store
  total
}

fn run_from(first_month: Month, changes: MonthlySpecks) -> Store {
  claim every at in 0..12 { is_carried_into(at, result, changes[at]) }
  claim result.left[(Int(result.first_month) + 11) % 12] == changes.sum() + result.short.sum()

  spec least = max(-changes.sum(), 0)
  claim result.short.sum() >= least
  claim if Int(first_month) == low_point(changes, 11) { result.short.sum() == least }

  var store = Store { first_month, left: calendar.nothing, short: calendar.nothing }
  var level: Specks = 0
  spec first = Int(first_month)
  for step in 0..12 {
    invariant level >= 0 and level == gain(changes, first, step) + store.short.sum()
    invariant level == if step == 0 { 0 } else { store.left[(first + step + 11) % 12] }
    invariant store.short.sum() >= 0
    invariant if first == low_point(changes, 11) { store.short.sum() <= least }
    invariant every month in 0..12 {
      if steps_to(month, first) < step {
        is_carried_into(month, store, changes[month])
      } else {
        store.short[month] == 0
      }
    }

    at = Int(first_month.plus(step))
    proof gain_grows(changes, first, step, at)
    proof low_point_is_best(changes, step + 1)
    store.short[at] = max(-(level + changes[at]), 0)
    level += changes[at] + store.short[at]
    store.left[at] = level
  }

  store
}

fn least_short(preferred: Month, changes: MonthlySpecks) -> Store {
  claim every at in 0..12 { is_carried_into(at, result, changes[at]) }
  claim result.left[(Int(result.first_month) + 11) % 12] == changes.sum() + result.short.sum()
  claim result.short.sum() == max(-changes.sum(), 0)

  spec least = max(-changes.sum(), 0)
  spec best_step = steps_to(low_point(changes, 11), Int(preferred))
  var best = run_from(preferred, changes)
  for step in 1..12 {
    invariant best.short.sum() >= least
    invariant if best_step < step { best.short.sum() == least }

    run = run_from(preferred.plus(step), changes)
    if run.short.sum() < best.short.sum() { best = run }
  }

  best
}

// December's harvest feeds the next spring, so the store's year doesn't begin in January. It begins
// with the main harvest, unless another month would show that less rice is really missing.
pub fn of(family: Household, year: Year) -> Store {
  claim every month: Month {
    is_carried_into(Int(month), result, net_in(month, family, year) + stored_from(month, family))
  }

  // When rice is short, it doesn't matter which month is first. Each of the twelve has what the one
  // before it left, and rice from earlier years is there from the main harvest.
  claim if missing(family, year) > 0 {
    every month: Month {
      result.left[Int(month)] - result.short[Int(month)]
        == result.left[(Int(month) + 11) % 12]
          + net_in(month, family, year)
          + stored_from(month, family)
    }
  }

  // No shortage is hidden by the choice of the first month, and none is made up.
  claim result.short.sum() == missing(family, year)
  claim every at in 0..12 { result.short[at] >= 0 }

  main = main_harvest_month(family)
  least_short(main, with_stored(rice.net_changes(family, year), rice.stored(family), main))
}

// In `of`, rice from late in the year feeds its earlier months. This begins the year at a
// harvest, with only what's left in store.
pub fn run_from_harvest(start: Month, changes: MonthlySpecks, in_store: Specks) -> Store {
  run_from(start, with_stored(changes, in_store, start))
}

// What's short beyond the usual year's gap, in the first months that lack more than they usually
// do. The two years are compared by their totals, since a shortage can move to other months.
pub fn Store.short_beyond(self, usual: Store) -> MonthlySpecks {
  claim result.sum() == max(@short.sum() - usual.short.sum(), 0)
  claim every at in 0..12 { 0 <= result[at] <= max(@short[at] - usual.short[at], 0) }

  total = max(@short.sum() - usual.short.sum(), 0)
  var extra = calendar.nothing, rest = total
  spec first = Int(@first_month)
  for step in 0..12 {
    invariant rest >= 0 and extra.sum() + rest == total
    invariant rest == 0 or extra.sum() >= gain(@short, first, step) - gain(usual.short, first, step)
    invariant every month in 0..12 {
      0 <= extra[month] <= max(@short[month] - usual.short[month], 0)
    }

    invariant every month in 0..12 {
      if steps_to(month, first) >= step { extra[month] == 0 }
    }

    at = Int(@first_month.plus(step))
    proof gain_grows(@short, first, step, at)
    proof gain_grows(usual.short, first, step, at)
    extra[at] = min(max(@short[at] - usual.short[at], 0), rest)
    rest -= extra[at]
  }

  extra
}
