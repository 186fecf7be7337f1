// Shows the figures of a money table in riel or in dollars. Everything is worked out in riel, and
// changed only here, as it's shown.
import ./calendar { Monthly }
import ./money { Rate, with_commas }

pub type Currency = riel | dollars

pub fn Currency.other(self) -> Currency {
  if self is :riel { :dollars } else { :riel }
}

// Halves go away from 0, so that a shortfall has the same digits as the spending that made it.
fn nearest_cents(riel: i128, rate: Rate) -> i128 {
  cents = (riel.abs() * 200 + rate) / (2 * rate)
  if riel < 0 { -cents } else { cents }
}

// Each month is rounded to the nearest cent, unless they then wouldn't add up to their year. In
// that case, those that were closest to rounding the other way do so.
fn months_in_cents(months: Monthly, rate: Rate) -> Monthly {
  year = nearest_cents(months.sum(), rate)
  var cents = calendar.nothing
  for at, riel in months { cents[at] = nearest_cents(riel, rate) }
  while cents.sum() != year {
    step: i128 = if cents.sum() < year { 1 } else { -1 }
    gaps = List.filled_by(12, at => (months[at] * 100 - cents[at] * rate) * step)
    widest = gaps.find_max_by(gap => gap) else panic("there are twelve")
    cents[widest] += step
  }

  cents
}

// The sign is the riel's, so that a shortfall of under half a cent still shows as one.
fn cents_text(cents: i128, riel: i128) -> Text {
  sign = if riel < 0 { "-" } else { "" }
  "{sign}{with_commas(cents.abs() / 100)}.{Int(cents.abs() % 100).zero_pad(2)}"
}

// The currency that a table is in, and the household's rate.
pub data Exchange { currency: Currency, rate: Rate }

pub fn Exchange.text(self, riel: i128) -> Text {
  match @currency {
    :riel => with_commas(riel)
    :dollars => cents_text(nearest_cents(riel, @rate), riel)
  }
}

// The same, with a dash for 0.
pub fn Exchange.figure(self, riel: i128) -> Text {
  if riel == 0 { "-" } else { @text(riel) }
}

// The figures of twelve months from January, which add up to the figure of their year.
pub fn Exchange.month_figures(self, months: Monthly) -> List<Text> {
  if @currency is :riel { return months.map(money.figure) }
  cents = months_in_cents(months, @rate)
  List.filled_by(12, at => if months[at] == 0 { "-" } else { cents_text(cents[at], months[at]) })
}
