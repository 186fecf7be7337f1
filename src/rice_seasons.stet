// The seasons in which the household harvests rice in a normal year, and which is the main one.
import ./calendar { Month }
import ./flow { Flow }
import ./household { Household }
import ./rice
import ./weight { Specks }

// The first month of each of a harvest's seasons. One that goes on all year begins in January.
fn first_months(harvest: Flow) -> List<Month> {
  if harvest.months.all(amount => amount > 0) { return [:jan] }
  Month.all.filter(
    month => harvest.months[Int(month)] > 0 and harvest.months[Int(month.plus(-1))] == 0
  )
}

// What's harvested from this month on, until one that has no harvest.
fn season_weight(harvest: Flow, first_month: Month) -> Specks {
  var total: Specks = 0
  for step in 0..12 {
    amount = harvest.months[Int(first_month.plus(step))]
    if amount == 0 { break }
    total += amount
  }

  total
}

// One unbroken season of one activity, in a normal year.
data RiceSeason { first_month: Month, weight: Specks }

fn seasons_of(family: Household) -> List<RiceSeason> {
  family.activities.flat_map(activity => {
    harvest = rice.moved_by(activity, :harvested, :normal, family.milling)
    first_months(harvest)
      .map(first_month => RiceSeason { first_month, weight: season_weight(harvest, first_month) })
  })
}

// The month in which each season begins.
pub fn season_starts(family: Household) -> List<Month> {
  seasons_of(family).map(season => season.first_month)
}

// The month in which the largest season begins, or January if there's none. Of equal ones it's the
// latest, so the order of the activities doesn't matter.
pub fn main_harvest_month(family: Household) -> Month {
  largest = seasons_of(family).max_by(season => (season.weight, Int(season.first_month)))
  largest?.first_month else :jan
}
