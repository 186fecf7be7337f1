// A form is described once, by a function that calls `ask` for each field in turn. Running that
// function lists the rows to draw, and if the form holds an entry, it also stores that in its
// field.
import ./calendar { Month, Season }
import ./measure { Measure, Price, Quantity }
import ./money { Money }
import ./typed { Refusal }

pub data Row {
  label: Text,
  prompt: Text,
  value: Text,
  // If there are any, the row is answered by the number of one, counting from 1.
  choices: List<Text> = [],
  // The position of the activity's cost that this row is about.
  cost: Size? = none,
}

// What was typed in one row.
pub data Entry { row: Size, typed: Text }

pub type Form { pub readonly rows: List<Row> = [], entry: Entry? }

pub fn Form.new(take entry: Entry? = none) -> Form { Form { entry } }

// Returns what was typed in the row that's about to be added.
fn Form.typed_in_next_row(self) -> Text? {
  if @entry is some(entry) and entry.row == @rows.size { entry.typed } else { none }
}

// Adds a row for `value`. If `parse` refuses the entry, `value` is left as it was.
pub fn Form.ask<T: Owned>(
  edit self,
  label: Str,
  prompt: Str,
  edit value: T,
  show: fn(T) -> Text,
  parse: fn(Str) -> T fails Refusal,
) {
  if @typed_in_next_row() is some(entered) { value = parse(entered) }
  @rows.push(Row { label, prompt, value: show(value) })
}

pub fn Form.ask_name(edit self, label: Str, prompt: Str, edit name: Text) {
  @ask(label, prompt, edit name, shown => shown, entered => typed.trim(entered))
}

pub fn Form.ask_money(edit self, label: Str, prompt: Str, edit amount: Money) {
  @ask(
    label,
    "{prompt} (20000r, $5 or $2 + 3000r)",
    edit amount,
    shown => shown.text(),
    money.parse,
  )
}

pub fn Form.ask_month(edit self, label: Str, prompt: Str, edit month: Month) {
  @ask(label, "{prompt} (mar or 3)", edit month, shown => shown.full_name, calendar.parse_month)
}

pub fn Form.ask_season(edit self, label: Str, prompt: Str, edit season: Season) {
  @ask(
    label,
    "{prompt} (nov-jan, or 4, 9-10, or all)",
    edit season,
    shown => calendar.months_text(shown),
    calendar.parse_season,
  )
}

pub fn Form.ask_measure(edit self, edit unit: Measure) {
  prompt = "What do they measure it in, and what does one weigh? (sack 50, tang 24, can 0.25)"
  @ask("Measure", prompt, edit unit, shown => shown.text(), measure.parse_measure)
}

pub fn Form.ask_quantity(
  edit self,
  label: Str,
  prompt: Str,
  unit: Measure,
  edit quantity: Quantity,
) {
  @ask(
    label,
    "{prompt} ({unit.name}, kg or t)",
    edit quantity,
    shown => unit.quantity_text(shown),
    entered => unit.parse_quantity(entered),
  )
}

pub fn Form.ask_price(edit self, prompt: Str, unit: Measure, edit price: Price) {
  @ask(
    "Price",
    "{prompt} (1100r/kg or $14/{unit.name})",
    edit price,
    shown => unit.price_text(shown),
    entered => unit.parse_price(entered),
  )
}

// Adds a row of choices. Returns the position of the one that's entered, if that's a change.
pub fn Form.choose(edit self, label: Str, prompt: Str, choices: [Str], current: Size) -> Size? {
  var chosen = current
  if @typed_in_next_row() is some(entered) {
    chosen = typed.whole_number_in(entered, 1, choices.size) - 1
  }

  @rows.push(Row {
    label,
    prompt,
    value: choices[chosen],
    choices: choices.map(choice => Text(choice)),
  })

  if chosen == current { none } else { chosen }
}

// Indents the rows from `first` on under the first of them, and marks them as one cost's.
pub fn Form.group_as_cost(edit self, first: Size, cost: Size) {
  for at in first..@rows.size {
    @rows[at].cost = cost
    if at > first { @rows[at].label.insert(0, "  ") }
  }
}
