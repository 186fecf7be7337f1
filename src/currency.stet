// Shows the figures of a money table in riel or in dollars. Everything is worked out in riel, and
// changed only here, as it's shown.
import ./money { Rate, with_commas }

pub type Currency = riel | dollars

pub fn Currency.other(self) -> Currency {
  if self is :riel { :dollars } else { :riel }
}

// Halves go away from 0, so that a shortfall has the same digits as the spending that made it.
fn nearest_cents(riel: i128, rate: Rate) -> i128 {
  cents = (riel.abs() * 200 + rate) / (2 * rate)
  if riel < 0 { -cents } else { cents }
}

// The sign is the riel's, so that a shortfall of under half a cent still shows as one.
fn cents_text(cents: i128, riel: i128) -> Text {
  sign = if riel < 0 { "-" } else { "" }
  "{sign}{with_commas(cents.abs() / 100)}.{Int(cents.abs() % 100).zero_pad(2)}"
}

// The currency that a table is in, and the household's rate.
pub data Exchange { currency: Currency, rate: Rate }

pub fn Exchange.text(self, riel: i128) -> Text {
  match @currency {
    :riel => with_commas(riel)
    :dollars => cents_text(nearest_cents(riel, @rate), riel)
  }
}

// The same, with a dash for 0.
pub fn Exchange.figure(self, riel: i128) -> Text {
  if riel == 0 { "-" } else { @text(riel) }
}
