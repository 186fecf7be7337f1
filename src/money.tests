test "money is typed in riel, dollars or both" {
  expect parse(each("20000r", "20,000 Riel", "៛20000", "២០០០០៛", "20000 KHR"))
    == Money { riel: 20_000 }
  expect parse(each("$4.5", "4.50$", "4.50 usd", "$4 + $.50")) == Money { dollars: 4.5 }
  expect parse("$2 + 3000r") == Money { riel: 3000, dollars: 2 }
  expect parse("0").is_zero()
}

test "the currency is never guessed" (number: u32) {
  if number > 0 { expect parse("{number}") fails _ } else { expect parse("0") succeeds }
}

test "each mark gives its own currency, before or after the number" (dollars: u16, riel: u32) {
  (dollar_mark, riel_mark) = (each("$", "USD"), each("r", "Riel", "KHR", "៛"))
  (in_dollars, in_riel) = each(
    ("{dollar_mark}{dollars}", "{riel}{riel_mark}"),
    ("{dollars} {dollar_mark}", "{riel_mark} {riel}"),
  )

  both = Money { riel, dollars: Number.units(Int(dollars) * 100) }
  expect parse(in_dollars) == Money { ..both, riel: 0 } and parse(in_riel) == Money { riel }
  expect parse("{in_dollars} + {in_riel}") == both and parse("{in_riel}+{in_dollars}") == both
  expect parse("{dollar_mark}{riel}{riel_mark}") fails _
  expect parse("{riel_mark}{riel}{dollar_mark}") fails _
  expect parse("{in_dollars} {in_riel}") fails _
}

test "money that's unclear or too large is refused" {
  expect parse(each("", "$", "r", "$5r", "20.000r", "1.5r", "-$5", "$2 + 3000", "$2 +")) fails _
  expect parse(each("$1000000.01", "10000000001r", "$1 + $92233720368547758")) fails Refusal {
    message: "That's more than $1,000,000 or 10,000,000,000r.",
  }
}

test "money reads back as it's shown" (amount: Money) { expect parse(amount.text()) == amount }

test "dollars are changed at the household's rate, and rounded once" {
  expect Money { riel: 3000, dollars: 2 }.in_riel(4100) == 11_200
  expect Money { dollars: 0.27 }.in_riel(4055) == 1095
  expect Money { dollars: 0.27 }.in_riel(4055, 10_000) == 10_948_500
}

test "a total is also given in dollars" {
  expect total_text(1_230_000, 4100) == "1,230,000r ($300)"
  expect total_text(-6000, 4000) == "-6,000r (-$2)" and total_text(-100, 4000) == "-100r ($0)"
}
