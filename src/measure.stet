// Produce as the family counts it: by the sack, the tang or the can, or by weight.
import unicode
import ./calendar { Timing }
import ./money { Money, Rate }
import ./typed { Number, Refusal }
import ./weight { Specks, kilogram, milligram }

type Kilograms = Number where 0.01 <= it <= 1000
type Count = Number where 0 <= it <= 1_000_000

// The family's own unit. Its weight is asked for, since one village's sack isn't another's.
pub data Measure { name: Text, kilograms: Kilograms }

pub type Unit = own | kg | tonne
pub data Quantity { count: Count = 0, unit: Unit = :own }
pub data Price { amount: Money = Money {}, per: Unit = :own }

// The specks in a hundredth of this unit.
fn Measure.hundredth(self, unit: Unit) -> Int {
  match unit {
    :own => @kilograms.units * (kilogram / 10_000)
    :kg => kilogram / 100
    :tonne => kilogram * 10
  }
}

pub fn Measure.weigh(self, quantity: Quantity) -> Specks {
  claim result >= 0
  claim (result == 0) == (quantity.count == 0)
  claim result == weight_of(self, quantity)

  quantity.count.units * @hundredth(quantity.unit)
}

// What a year of this quantity weighs. A timing counts in sevenths, since a season needn't be whole
// weeks, and a seventh of any quantity is whole specks.
pub fn Measure.weigh_yearly(self, each_time: Quantity, timing: Timing) -> Specks {
  @weigh(each_time) / 7 * timing.sevenths()
}

pub spec fn specks_in(measure: Measure, unit: Unit) -> Int {
  milligram * match unit {
    :own => measure.kilograms.units * 10_000
    :kg => 1_000_000
    :tonne => 1_000_000_000
  }
}

// In specks.
pub spec fn weight_of(measure: Measure, quantity: Quantity) -> Int {
  opaque

  claim result >= 0 and result % 700 == 0

  quantity.count.units * (specks_in(measure, quantity.unit) / 100)
}

pub spec fn price_of(measure: Measure, weight: Int, price: Price, rate: Rate) -> Int {
  money.riel_for(price.amount, rate, weight, specks_in(measure, price.per))
}

// What this weight of produce fetches at this price, in riel.
pub fn Measure.value(self, weight: Specks, price: Price, rate: Rate) -> i128 {
  require weight >= 0

  // It's the price times the number of units, to within half a riel.
  spec unit = specks_in(self, price.per)
  claim (result * 100 * unit - money.worth(price.amount, rate) * weight).abs() <= 50 * unit
  claim result == price_of(self, weight, price, rate)

  price.amount.in_riel(rate, weight, 100 * @hundredth(price.per))
}

fn number_text(number: Number) -> Text { number.text().without_trailing_zeros().with_commas() }

pub fn Measure.text(self) -> Text { "{@name} {number_text(@kilograms)} kg" }

fn Measure.unit_name(self, unit: Unit) -> Text {
  if unit is :own { @name } else { unit.name }
}

fn plural(name: Str) -> Text {
  if name == "kg" or not name.is_ascii() { return name }
  if ["s", "x", "ch", "sh"].any(ending => name.ends_with(ending)) { "{name}es" } else { "{name}s" }
}

pub fn Measure.quantity_text(self, quantity: Quantity) -> Text {
  name = @unit_name(quantity.unit)
  "{number_text(quantity.count)} {if quantity.count == 1 { name } else { plural(name) }}"
}

pub fn Measure.price_text(self, price: Price) -> Text {
  "{price.amount.text()}/{@unit_name(price.per)}"
}

fn is_in_number(char: Char) -> Bool { char is '0'..='9' | '.' | ',' }

table standard_unit(word: Str) -> Unit? {
  "kg" or "kgs" or "kilo" or "kilos" => :kg
  "t" or "ton" or "tons" or "tonne" or "tonnes" => :tonne
  else                               => none
}

// Reads a name and a weight, such as "sack 50" or "can 0.25 kg".
pub fn parse_measure(entry: Str) -> Measure {
  plain = typed.normalize(entry)
  (words, digits) = unicode.split_suffix_where(plain.trim_suffix("kg").trim(), is_in_number)
  name = words.trim().trim_suffix(" of")
  if standard_unit(name) is not none {
    fail Refusal { message: "Any quantity can be typed in kg or tonnes, so leave this as it is." }
  }

  if typed.number(digits) is some(number)
      and Kilograms.of(number) is some(kilograms)
      and not name.is_empty()
      and not name.chars.any(char => is_in_number(char) or char is '/' | '-') {
    return Measure { name, kilograms }
  }

  fail Refusal { message: "Type a name and its weight, from 0.01 to 1,000 kg, as in: sack 50." }
}

fn Measure.parse_unit(self, word: Str) -> Unit? {
  // A file's name for it may not be as `parse_measure` would give it.
  name = typed.normalize(@name)
  if word == name or word == plural(name) { :own } else { standard_unit(word) }
}

// A number by itself is in the family's own unit.
pub fn Measure.parse_quantity(self, entry: Str) -> Quantity {
  plain = typed.normalize(entry)
  (digits, word) = unicode.split_prefix_where(plain, is_in_number)
  unit: Unit? = if word.is_empty() { :own } else { @parse_unit(word.trim()) }
  if typed.number(digits) is some(number)
      and Count.of(number) is some(count)
      and unit is some(known) {
    return Quantity { count, unit: known }
  }

  fail Refusal {
    message: "Type up to 1,000,000 {plural(@name)}, kg or tonnes, as in: 12, or 600 kg.",
  }
}

// A price has to say what it's for, since a sack costs fifty times what a kilogram does.
pub fn Measure.parse_price(self, entry: Str) -> Price {
  plain = typed.normalize(entry)
  (amount, word) = plain.cut('/')
  if word is some(named) and @parse_unit(named.trim()) is some(per) {
    return Price { amount: money.parse(amount), per }
  }

  if typed.number(plain) == 0 { return Price {} }
  fail Refusal { message: "Say what the price is for, as in: 1100r/kg, or $14/{@name}." }
}
