import ./calendar { Year }
import ./rice_store
import ./samples { household_of }

// What a season of these months gives, as so many sacks over a whole number.
fn season_sacks(plot: samples.Plot, months: [Month]) -> (Int, Int) {
  days = months.sum(month => month.days)
  match plot.timing.rhythm {
    :day => (plot.sacks * days, 1)
    :week => (plot.sacks * days, 7)
    :market_day(most) => (plot.sacks * months.sum(month => min(most, month.days)), 1)
    :month => (plot.sacks * months.size, 1)
    :occasion(times) => (plot.sacks * times * months.size, Set.of(plot.timing.season).size)
  }
}

test "the main harvest is the largest single season, and the latest of equal ones" (
  drawn: List<samples.Plot>,
) {
  plots = drawn.first_items(4)
  var main = Month.jan, most = (0, 1)
  for first in Month.all {
    for last in Month.all {
      months = calendar.months_between(first, last)
      for plot in plots {
        season = plot.timing.season
        is_apart = not season.has(first.plus(-1)) and not season.has(last.plus(1))
        is_season = months.all(month => season.has(month))
          and (is_apart or (first, last) == (:jan, :dec) and Set.of(season).size == 12)
        sacks = season_sacks(plot, months)
        if is_season and sacks.0 > 0 and sacks.0 * most.1 >= most.0 * sacks.1 {
          (main, most) = (first, sacks)
        }
      }
    }
  }

  // With nothing eaten, the rice year has no reason to begin anywhere else.
  family = household_of(plots.map(plot => plot.activity()))
  expect main_harvest_month(family) == main
    and rice_store.of(family, each(Year.all)).first_month == main
}
