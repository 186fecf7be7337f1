import ./loan
import ./samples { growing, monthly, noodle_stall, paddy, spending, timing, units }

fn in_thousands(flow: Flow) -> List<i128> { flow.months.map(riel => riel / 1000) }

test "takings come in on each market day of the season" {
  normal = income(noodle_stall(), :normal, 4000)
  expect normal.yearly == 45_000 * 12 * 6
  expect in_thousands(normal) == [540, 540, 540, 540, 540, 0, 0, 0, 0, 0, 0, 540]
  expect income(noodle_stall(), :poor, 4000).yearly == 35_000 * 12 * 6
}

test "a cost is paid with its activity, unless it has times of its own" {
  costs = outgoings(noodle_stall(), each(Year.all), 4000)
  expect in_thousands(costs) == [240, 240, 240, 240, 240, 0, 0, 0, 0, 0, 100, 240]
}

test "occasional costs are shared among their months" {
  weddings = spending("Weddings", "$10", timing(:occasion(5), "jan-mar"))
  expect outgoings(weddings, :normal, 4000).months[..4] == [66_666, 66_667, 66_667, 0]
  expect income(weddings, :normal, 4000).yearly == 0
}

test "any activity's months add up to its year" (any_activity: Activity, year: Year, rate: Rate) {
  for flow in [income(any_activity, year, rate), outgoings(any_activity, year, rate)] {
    expect flow.months.sum() == flow.yearly
  }
}

test "only the rice that's sold is income, in the months that it's sold" {
  expect in_thousands(income(growing(paddy()), :normal, 4000))
    == [1320, 0, 0, 0, 0, 0, 0, 0, 0, 0, 0, 0]
  at_harvest = growing(Harvest { ..paddy(), sale_season: none })
  expect in_thousands(income(at_harvest, :normal, 4000)) == [0, 0, 0, 0, 0, 0, 0, 0, 0, 0, 660, 660]
  all_kept = growing(Harvest { ..paddy(), kept: units(56), sold: units(0) })
  expect income(all_kept, each(Year.all), 4000).yearly == 0
}

test "what a poor year takes comes out of the sales" {
  (poor_harvest, sacks_sold) = each((70, 24), (60, 24), (50, 14), (36, 0), (0, 0))
  crop = Harvest { ..paddy(), in_poor_year: :instead(units(poor_harvest)) }
  expect income(growing(crop), :poor, 4000).yearly == sacks_sold * 50 * 1100
}

test "a daily catch is sold on each day of its season" {
  fish = Harvest {
    ..paddy(),
    is_rice: false,
    timing: timing(:day, "feb-mar"),
    sold: measure.Quantity { count: 1.5, unit: :kg },
    price: measure.Price { amount: samples.amount("$2"), per: :kg },
    sale_season: none,
  }

  expect in_thousands(income(growing(fish), :normal, 4000))[..4] == [0, 12 * 28, 12 * 31, 0]
}

test "a weekly catch that's sold later brings in its price by the days of those months" {
  fish = Harvest {
    is_rice: false,
    measure: paddy().measure,
    timing: timing(:week, "jan"),
    harvested: samples.kg(10),
    sold: samples.kg(10),
    price: measure.Price { amount: samples.amount("8,000r"), per: :kg },
    sale_season: [:feb, :mar],
  }

  sales = income(Activity { name: "Fish", terms: :harvest(fish) }, :normal, 4000)
  expect sales.yearly == 354_286 and sales.months[..3] == [0, 168_135, 186_151]
}

test "rice that's bought costs cash, and rice that's eaten is neither income nor a cost" {
  bought = samples.buying(units(2), monthly("sep-oct"))
  expect in_thousands(outgoings(bought, :normal, 4000))[7..11] == [0, 240, 240, 0]
  meals = samples.eating(11)
  expect income(meals, :normal, 4000).yearly == 0 and outgoings(meals, :normal, 4000).yearly == 0
}

test "a loan is neither income nor spending" (terms: loan.Loan, year: Year, rate: Rate) {
  expect income(samples.borrowing(terms), year, rate) == Flow.nothing()
  expect outgoings(samples.borrowing(terms), year, rate) == Flow.nothing()
}

type Riel = Int where 0 <= it <= 1_000_000

test "seven times as much each week is the same cash as so much each day" (
  riel: Riel,
  season: calendar.Season,
) {
  told: List<(Int, calendar.Rhythm)> = [(7, :week), (1, :day)]
  flows = told.map(((days, rhythm)) => {
    (each_time, when) = ("{days * riel}r", Timing { rhythm, season })
    var stall = samples.takings("Stall", each_time, when)
    stall.costs.push(Cost { name: "Stock", amount: samples.amount(each_time) })
    var food = spending("Food", "0", monthly("all"))
    food.costs.push(Cost { name: "Fuel", amount: samples.amount(each_time), own_timing: when })
    activities: List<Activity> = [
      stall,
      food,
      spending("School", each_time, when),
      growing(Harvest { ..paddy(), timing: when, sold: units(days), sale_season: none }),
      samples.buying(units(days), when, price: "2,500r/kg"),
    ]
    activities.map(subject => (income(subject, :normal, 4000), outgoings(subject, :normal, 4000)))
  })

  expect flows[0] == flows[1]
}
