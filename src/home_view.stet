// The first screen: the family's activities, and the keys that lead everywhere else.
import extra/term_ui as ui
import extra/tui { Run }
import ./activity { Activity, Kind }
import ./app { App }
import ./calendar { Month, Year }
import ./cash
import ./currency { Currency, Exchange }
import ./household { Household }
import ./look
import ./outlook { Outlook }

table money_titles(shown: Currency) -> (Str, Str) {
  :riel    => ("Riel in", "Riel out")
  :dollars => ("Dollars in", "Dollars out")
}

fn columns(shown: Currency) -> [ui.TableColumn; 4] {
  (in_title, out_title) = money_titles(shown)
  [
    ui.TableColumn { title: "Activity", width: :at_most(18) },
    ui.TableColumn { title: "In their terms", width: :fill },
    ui.TableColumn { title: in_title, width: :fit, align: :right },
    ui.TableColumn { title: out_title, width: :fit, align: :right },
  ]
}

pub fn show(edit state: App) {
  if ui.is_pressed(:char('a'), help: "add") { state.dialog = :add_activity }
  if state.interview.household.activities.is_empty() {
    ui.text("\nPress a to add each thing that brings the family money or rice, or costs it.")
    ui.spacer()
  } else {
    activity_list(edit state)
    ui.separator()
    for year in Year.all { lean_strip(Outlook(state.interview.household, year), year) }
  }

  next_step(edit state)
  ui.separator()
  if ui.is_pressed(:char('h'), help: "household") { state.go_to(:form(:household)) }
  if ui.is_pressed(:char('r'), help: "rice") { state.go_to(:rice) }
  if ui.is_pressed(:char('s'), help: "summary") { state.go_to(:summary) }
  look.offer_switch(edit state.currency)
  if ui.is_pressed(:char('q'), help: "quit") { ui.quit() }
  if state.dialog is :add_activity { add_dialog(edit state) }
  if state.dialog is :remove_activity {
    name = state.interview.household.activities[state.selected_activity].name
    if look.confirm_removal(name, edit state.dialog) { state.remove_activity() }
  }
}

// A list's columns never narrow again, so each currency has a list of its own.
fn activity_list(edit state: App) {
  state.selected_activity = ui.table_list(
    "activities in {state.currency.name}",
    columns(state.currency),
    state.interview.household.activities.size,
    state.selected_activity,
    (row, column) => show_cell(
      state.interview.household.activities[row],
      column,
      state.interview.household,
      state.exchange(),
    ),
  )
  if ui.is_pressed(:enter, help: "edit") { state.edit_activity(state.selected_activity) }
  if ui.is_pressed(:char('d'), help: "delete") { state.dialog = :remove_activity }
}

// A loan's terms take more than one line if they have to, since its way of repaying comes last.
// In dollars any terms do, since the wider headings would cut off words that fit in riel.
fn show_cell(subject: Activity, column: Size, family: Household, exchange: Exchange) {
  content = cell_text(subject, column, family, exchange)
  if column == 1 and (subject.terms is :loan(_) or exchange.currency is :dollars) {
    return ui.text(content)
  }

  ui.label(content, align: columns(exchange.currency)[column].align)
}

fn riel_out(subject: Activity, family: Household) -> i128 {
  spent = cash.outgoings(subject, :normal, family.rate).yearly
  :loan(terms) = subject.terms else return spent
  spent + terms.schedule(family.rate, family.first_month).repaid.yearly
}

fn cell_text(subject: Activity, column: Size, family: Household, exchange: Exchange) -> Text {
  match column {
    0 => subject.name
    1 => subject.description()
    2 => exchange.figure(cash.income(subject, :normal, family.rate).yearly)
    else => exchange.figure(riel_out(subject, family))
  }
}

// The twelve months, with the lean ones named.
fn lean_strip(outlook: Outlook, year: Year) {
  var runs: List<Run> = [Run { text: "Lean, {year.name} year".pad_end(19) }]
  for month in Month.all {
    runs.push(
      if outlook.is_lean(month) {
        Run { text: "{month.label()} ", style: look.alert }
      } else {
        Run { text: " ·  ", style: look.muted }
      }
    )
  }

  ui.styled_text(runs, wraps: false)
}

// This line explains its own keys, so that the others fit on one line of help.
fn next_step(edit state: App) {
  open = state.interview.open_questions().size
  if state.interview.is_closed {
    ui.label("The interview is closed. Any change opens it again.")
  } else if open == 0 {
    ui.label("No open questions. Press c to close the interview, or ? to see the answers.")
  } else {
    ui.label("{open.with_noun("question", "questions")} to ask: press ?", style: look.alert)
  }

  if ui.is_pressed(:char('?')) { state.show_questions() }
  if ui.is_pressed(:char('c')) { state.close_interview() }
}

fn add_dialog(edit state: App) {
  ui.dialog("add", "Add an activity", width: :fixed(66), () => {
    for kind in Kind.all {
      ui.label("[{kind.key}] {kind.title.pad_end(14)} {kind.examples}")
      if ui.is_pressed(:char(kind.key)) { state.add_activity(kind) }
    }

    if ui.is_pressed(:escape, help: "cancel") { state.dialog = none }
    ui.key_help()
  })
}
