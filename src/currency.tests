import ./typed

fn dollars_at(rate: Rate) -> Exchange { Exchange { currency: :dollars, rate } }

test "a figure in dollars is rounded to the cent, and has commas but no $" {
  (riel, rate, shown) = each<(i128, Rate, Str)>(
    (10_000, 4100, "2.44"),
    (10_019, 4000, "2.50"),
    (10_020, 4000, "2.51"),
    (-10_020, 4000, "-2.51"),
    (200, 4000, "0.05"),
    (3_999_980, 4000, "1,000.00"),
    (5_002_000, 4000, "1,250.50"),
    (-500_000, 4000, "-125.00"),
  )

  expect dollars_at(rate).figure(riel) == shown
}

test "only 0 is a dash, and the smallest shortfall keeps its sign" {
  dollars = dollars_at(4000)
  expect dollars.figure(0) == "-" and dollars.text(0) == "0.00"
  expect dollars.figure(each(1, 19)) == "0.00" and dollars.figure(each(-1, -19)) == "-0.00"
}

test "dollars that the family gave are shown as it gave them" (cents: u16, rate: Rate) {
  given = money.Money { dollars: typed.Number.units(cents) }
  expect dollars_at(rate).text(given.in_riel(rate)) == given.dollars.text()
}

test "a figure in riel doesn't depend on the rate" (riel: Int, rate: Rate) {
  expect Exchange { currency: :riel, rate }.figure(riel) == money.figure(riel)
}
