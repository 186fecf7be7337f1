import ./samples { noodle_stall, spending, timing }

fn in_thousands(flow: Flow) -> List<i128> { flow.months.map(riel => riel / 1000) }

test "takings come in on each market day of the season" {
  normal = income(noodle_stall(), :normal, 4000)
  expect normal.yearly == 45_000 * 12 * 6
  expect in_thousands(normal) == [540, 540, 540, 540, 540, 0, 0, 0, 0, 0, 0, 540]
  expect income(noodle_stall(), :poor, 4000).yearly == 35_000 * 12 * 6
}

test "a cost is paid with its activity, unless it has times of its own" {
  costs = outgoings(noodle_stall(), each(Year.all), 4000)
  expect in_thousands(costs) == [240, 240, 240, 240, 240, 0, 0, 0, 0, 0, 100, 240]
}

test "occasional costs are shared among their months" {
  weddings = spending("Weddings", "$10", timing(:occasion(5), "jan-mar"))
  expect outgoings(weddings, :normal, 4000).months[..4] == [66_666, 66_667, 66_667, 0]
  expect income(weddings, :normal, 4000).yearly == 0
}

test "any activity's months add up to its year" (any_activity: Activity, year: Year, rate: Rate) {
  for flow in [income(any_activity, year, rate), outgoings(any_activity, year, rate)] {
    expect flow.months.sum() == flow.yearly
  }
}
