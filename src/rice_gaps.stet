// The tables let rice from late in the year feed its earlier months. This finds the months that a
// family would really go without, by following each year from a harvest.
import ./calendar { Month, Year }
import ./household { Household }
import ./rice { missing }
import ./rice_seasons { main_harvest_month, season_starts }
import ./rice_store { Store }
import ./weight { Milligrams, MonthlySpecks, Specks, gram, in_milligrams }

// The months in which there's no rice to eat, and how much they lack.
pub data Gap { months: List<Month>, lacking: Milligrams }

// The gap after the main harvest, in each year that has to be asked about.
pub data HiddenGaps { normal: Gap? = none, poor: Gap? = none }

// Anything less would read as 0 kg.
const half_a_gram = gram / 2

// What each month adds to the store or takes from it, and what's left from earlier years.
data RiceYear { changes: MonthlySpecks, in_store: Specks }

fn RiceYear.new(family: Household, year: Year) -> RiceYear {
  claim result.short_in_tables() == missing(family, year)

  RiceYear { changes: rice.net_changes(family, year), in_store: rice.stored(family) }
}

fn RiceYear.short_in_tables(self) -> Specks { max(-(@changes.sum() + @in_store), 0) }

fn RiceYear.run_from(self, start: Month) -> Store {
  rice_store.run_from_harvest(start, @changes, @in_store)
}

fn hungry_months(store: Store) -> List<Month> {
  Month.all.filter(month => store.short[Int(month)] >= half_a_gram)
}

// The weight is to the gram, as its question reads, so that an answer doesn't depend on how the
// months were rounded.
fn gap_in(store: Store) -> Gap? {
  months = hungry_months(store)
  if months.is_empty() { return none }
  Gap { months, lacking: in_milligrams(store.short.sum()).to_nearest_gram() }
}

// A normal year that's short in its tables is asked about as overdrawn. In any other, one hungry
// month is news, so the half gram applies to each month.
fn hides_hunger(normal: RiceYear, start: Month) -> Bool {
  normal.short_in_tables() == 0 and not hungry_months(normal.run_from(start)).is_empty()
}

// A poor year is news only if it lacks more than is already known, from its own tables or from a
// normal year. The same shortage can fall in other months there, so the half gram applies to the
// totals.
fn hides_more_hunger(poor: RiceYear, normal: RiceYear, start: Month) -> Bool {
  known = max(poor.short_in_tables(), normal.run_from(start).short.sum())
  poor.run_from(start).short.sum() - known >= half_a_gram
}

// A year is asked about only if it hides hunger whichever harvest it's followed from.
pub fn hidden_in(family: Household) -> HiddenGaps {
  claim if result.normal is not none { missing(family, :normal) == 0 }

  var gaps = HiddenGaps {}
  starts = season_starts(family)
  if starts.is_empty() { return gaps }

  (normal, poor) = (RiceYear(family, :normal), RiceYear(family, :poor))
  if starts.all(start => hides_hunger(normal, start)) {
    gaps.normal = gap_in(normal.run_from(main_harvest_month(family)))
  }

  if starts.all(start => hides_more_hunger(poor, normal, start)) {
    gaps.poor = gap_in(poor.run_from(main_harvest_month(family)))
  }

  gaps
}
