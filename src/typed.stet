// Reads the names and numbers that the officer types.
import unicode

// Says why an entry wasn't accepted, in words for the officer.
pub data Refusal { message: Text }

pub type Number = Decimal(2)

const khmer_zero = 0x17e0

// Khmer is typed with a zero-width space between words, which Unicode doesn't count as a space.
pub fn is_space(char: Char) -> Bool { char.is_space() or char == '\u{200b}' }

pub fn trim(entry: Str) -> Text { unicode.trim_where(entry, is_space) }

// Returns the entry trimmed and in lower case, with its digits and spaces replaced by ASCII ones.
pub fn normalize(entry: Str) -> Text {
  var plain = ""
  for char in trim(entry).chars {
    if char is '០'..='៩' {
      plain.add_int(Int(char) - khmer_zero)
    } else if is_space(char) {
      plain.push(' ')
    } else {
      plain.push_char(char.lower_ascii())
    }
  }

  plain
}

fn is_all_digits(text: Str) -> Bool { text.bytes.all(byte => byte.is_digit()) }

// Some people write two and a half as "2,5", so a comma is accepted only between thousands.
fn is_grouped_in_thousands(whole: Str) -> Bool {
  groups = whole.split(',').list()
  if groups.size == 1 { return true }
  1 <= groups[0].size <= 3 and not whole.starts_with("0") and groups[1..].all(it => it.size == 3)
}

// Reads a number such as "1,250.5". Three decimals are refused, since "20.000" may mean 20,000.
pub fn number(entry: Str) -> Number? {
  plain = normalize(entry)
  (whole, fraction) = plain.cut('.')
  if not is_grouped_in_thousands(whole) { return none }
  digits = whole.replace(",", "")
  if not is_all_digits(digits) { return none }
  decimals = fraction else return Number.read(digits)
  if not (1 <= decimals.size <= 2 and is_all_digits(decimals)) { return none }
  Number.read("0{digits}.{decimals}")
}

pub fn whole_number(entry: Str) -> Int? {
  value = try number(entry)
  if value.units % 100 == 0 { value.units / 100 } else { none }
}

pub fn whole_number_in(entry: Str, low: Int, high: Int) -> Int {
  claim if succeeds { low <= result <= high }

  if whole_number(entry) is some(value) and low <= value <= high { return value }
  fail Refusal { message: "Type a whole number from {low.with_commas()} to {high.with_commas()}." }
}
