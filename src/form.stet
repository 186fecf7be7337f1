// A form is described once, by a function that calls `ask` for each field in turn. Running that
// function lists the rows to draw, and if the form holds an entry, it also stores that in its
// field.
import ./typed { Refusal }

pub data Row { label: Text, prompt: Text, value: Text }

// What was typed in one row.
pub data Entry { row: Size, typed: Text }

pub type Form { pub readonly rows: List<Row> = [], entry: Entry? }

pub fn Form.new(take entry: Entry? = none) -> Form { Form { entry } }

// Returns what was typed in the row that's about to be added.
fn Form.typed_in_next_row(self) -> Text? {
  if @entry is some(entry) and entry.row == @rows.size { entry.typed } else { none }
}

// Adds a row for `value`. If `parse` refuses the entry, `value` is left as it was.
pub fn Form.ask<T: Owned>(
  edit self,
  label: Str,
  prompt: Str,
  edit value: T,
  show: fn(T) -> Text,
  parse: fn(Str) -> T fails Refusal,
) {
  if @typed_in_next_row() is some(entered) { value = parse(entered) }
  @rows.push(Row { label, prompt, value: show(value) })
}

pub fn Form.ask_name(edit self, label: Str, prompt: Str, edit name: Text) {
  @ask(label, prompt, edit name, shown => shown, entered => typed.name(entered))
}
