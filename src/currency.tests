import ./loan { Loan }
import ./samples
import ./typed

fn dollars_at(rate: Rate) -> Exchange { Exchange { currency: :dollars, rate } }

test "a figure in dollars is rounded to the cent, and has commas but no $" {
  (riel, rate, shown) = each<(i128, Rate, Str)>(
    (10_000, 4100, "2.44"),
    (10_019, 4000, "2.50"),
    (10_020, 4000, "2.51"),
    (-10_020, 4000, "-2.51"),
    (200, 4000, "0.05"),
    (3_999_980, 4000, "1,000.00"),
    (5_002_000, 4000, "1,250.50"),
    (-500_000, 4000, "-125.00"),
  )

  expect dollars_at(rate).figure(riel) == shown
}

test "only 0 is a dash, and the smallest shortfall keeps its sign" {
  dollars = dollars_at(4000)
  expect dollars.figure(0) == "-" and dollars.text(0) == "0.00"
  expect dollars.figure(each(1, 19)) == "0.00" and dollars.figure(each(-1, -19)) == "-0.00"
}

test "dollars that the family gave are shown as it gave them" (cents: u16, rate: Rate) {
  given = money.Money { dollars: typed.Number.units(cents) }
  expect dollars_at(rate).text(given.in_riel(rate)) == given.dollars.text()
}

test "a figure in riel doesn't depend on the rate" (riel: Int, rate: Rate) {
  expect Exchange { currency: :riel, rate }.figure(riel) == money.figure(riel)
}

test "as few months as possible are rounded the other way, so that they add up to the year" {
  // The year is 29.27, and twelve times 2.44 is 29.28.
  expect dollars_at(4100).month_figures([10_000; 12]) == ["2.43"] + List.filled(11, Text("2.44"))

  // These are worth 0.3, 0.45 and 0.4 of a cent.
  expect dollars_at(4000).month_figures([0, 12, 18, 16, 0, 0, 0, 0, 0, 0, 0, 0])[..5]
    == ["-", "0.00", "0.01", "0.00", "-"]
}

test "the months shown add up to the year shown, and are the nearest cents if those do" (
  amounts: [i32; 12],
  rate: Rate,
) {
  var months = calendar.nothing
  for at, amount in amounts { months[at] = amount }
  dollars = dollars_at(rate)
  (shown, nearest) = (dollars.month_figures(months), months.map(riel => dollars.figure(riel)))
  year = samples.cents_in(dollars.figure(months.sum()))
  expect shown.sum(figure => samples.cents_in(figure)) == year
  expect List.filled_by(12, at => shown[at] != nearest[at]).count(is_moved => is_moved)
    == (year - nearest.sum(figure => samples.cents_in(figure))).abs()
  for at, riel in months {
    expect (samples.cents_in(shown[at]) * rate - riel * 100).abs() < rate
    expect (shown[at] == "-") == (riel == 0) and (riel == 0 or shown[at].has('-') == (riel < 0))
  }
}

test "a loan's odd cent goes to what's still owed, or else to its interest" {
  (taken, riel, interest, term, shown) = each<(loan.Taken, Int, loan.Interest, loan.Term, Str)>(
    // The nearest cent to the interest is 0.50.
    (:yearly(:jan), 200_815, 1, 1, "50.20 50.71 0.51 -"),
    // The nearest cent to what's owed is 30.01.
    (:earlier, 240_048, 0, 24, "- 30.01 - 30.00"),
    // What's owed can't be -0.01.
    (:earlier, 13, 12, 13, "- 0.01 0.01 0.00"),
  )

  terms = Loan { taken, amount: money.Money { riel }, interest, term }
  expect dollars_at(4000).loan_figures(terms.schedule(4000, :jan)).join(" ") == shown
}

test "the principal that's shown as repaid and still owed is the loan's amount" (
  terms: Loan,
  rate: Rate,
) {
  dollars = dollars_at(rate)
  [_, repaid, interest, owed] = dollars.loan_figures(terms.schedule(rate, :jan))
      .map(figure => samples.cents_in(figure))
    else panic("there are four")
  expect repaid - interest + owed == samples.cents_in(dollars.figure(terms.amount.in_riel(rate)))
}
