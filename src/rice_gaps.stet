// Finds the hungry months that the tables hide, by letting late rice feed earlier months.
import ./calendar { Month }
import ./household { Household }
import ./rice { missing, net_changes, stored }
import ./rice_seasons { main_harvest_month, season_starts }
import ./rice_store { Store, run_from_harvest }
import ./weight { Milligrams, gram, in_milligrams }

// Anything less would read as 0 kg.
const half_a_gram = gram / 2

fn short_months(store: Store) -> List<Month> {
  Month.all.filter(month => store.short[Int(month)] >= half_a_gram)
}

// The months in which there's no rice to eat, and how much they lack.
pub data Gap { months: List<Month>, lacking: Milligrams }

// It's to the gram, as its question reads, so that an answer doesn't depend on how the months were
// rounded.
fn gap_in(store: Store) -> Gap {
  Gap { months: short_months(store), lacking: in_milligrams(store.short.sum()).to_nearest_gram() }
}

// If a normal year has enough and yet no harvest gets the family through it, this returns the gap
// that follows the main harvest.
pub fn hidden_gap(family: Household) -> Gap? {
  claim if result is not none { missing(family, :normal) == 0 }

  (changes, in_store) = (net_changes(family, :normal), stored(family))
  starts = season_starts(family)
  if starts.is_empty() or changes.sum() + in_store < 0 { return none }
  for start in starts {
    if short_months(run_from_harvest(start, changes, in_store)).is_empty() { return none }
  }

  gap_in(run_from_harvest(main_harvest_month(family), changes, in_store))
}

// The same for a poor year, if from every harvest it lacks more than its tables show, and more than
// a normal year does.
pub fn hidden_poor_gap(family: Household) -> Gap? {
  starts = season_starts(family)
  if starts.is_empty() { return none }

  (poor, normal, in_store) =
    (net_changes(family, :poor), net_changes(family, :normal), stored(family))
  in_tables = max(-(poor.sum() + in_store), 0)
  for start in starts {
    lacking = run_from_harvest(start, poor, in_store).short.sum()
    usual = run_from_harvest(start, normal, in_store).short.sum()
    if lacking - max(in_tables, usual) < half_a_gram { return none }
  }

  gap = gap_in(run_from_harvest(main_harvest_month(family), poor, in_store))
  if gap.months.is_empty() { none } else { gap }
}
