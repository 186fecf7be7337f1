// A form on the screen: its rows, and below them the question to ask and a place for the answer.
import extra/term_ui as ui
import ./app { App, Page }
import ./form { Row }
import ./look

const label_width = 18

pub fn show(edit state: App, page: Page) {
  rows = state.rows(page)
  current = rows[state.row]
  selected = ui.list("rows", rows.size, state.row, takes_focus: false, at => show_row(rows[at]))
  state.select_row(page, selected)
  ui.separator()
  ask(edit state, page, current)
  if ui.is_pressed(:escape, help: "back") { state.escape_form() }
}

fn show_row(row: Row) {
  ui.row(() => {
    ui.label(row.label, width: :fixed(label_width))
    ui.label(row.value, width: :fill)
  })
}

fn ask(edit state: App, page: Page, row: Row) {
  ui.text(row.prompt, style: look.heading)
  var is_entered = false
  ui.row(gap: 1, () => {
    ui.label(">")
    is_entered = ui.text_input("answer", edit state.typed, placeholder: row.value)
  })

  if is_entered { state.enter_row(page) }
}
