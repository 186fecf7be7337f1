// A form on the screen: its rows, and below them the question to ask and a place for the answer.
import unicode
import extra/term_ui as ui
import ./activity { Activity }
import ./app { App, Page }
import ./calendar { Month }
import ./cash
import ./currency { Exchange }
import ./flow { Flow }
import ./form { Row }
import ./household { Household }
import ./look
import ./typed

const label_width = 19

pub fn show(edit state: App, page: Page) {
  rows = state.rows(page)
  var selected = state.row
  ui.row(height: :fill, gap: 1, () => {
    selected = ui.list("rows", rows.size, state.row, takes_focus: false, at => show_row(rows[at]))
    if page is :activity(at) {
      show_months(state.family().activities[at], state.interview.household, state.exchange())
    }
  })

  state.select_row(page, selected)
  ui.separator()
  ui.text(rows[selected].prompt, style: look.heading)
  if rows[selected].choices.is_empty() {
    ask_text(edit state, page, rows[selected])
  } else {
    ask_choice(edit state, page, rows[selected])
  }

  if ui.is_pressed(:escape) { state.escape_form() }
  if page is :activity(at) { offer_removal(edit state, at, rows[selected].cost) }
}

// `ui.key_help` would leave out the keys that the input takes.
pub fn key_help(state: App, page: Page) {
  deleting = if state.rows(page)[state.row].cost is none { "" } else { "  delete remove this cost" }
  ui.label("enter next  ↑↓ move  escape back{deleting}", style: look.muted)
}

// The input would take Delete for itself, so this takes it first, while nothing is typed.
fn offer_removal(edit state: App, activity_at: Size, selected_cost: Size?) {
  if state.dialog is :remove_cost(at) {
    name = state.interview.household.activities[activity_at].costs[at].name
    if look.confirm_removal(name, edit state.dialog) { state.remove_cost(activity_at, at) }
  } else if selected_cost is some(at) and state.typed.is_empty() {
    ui.intercept_keys(event => {
      if event is :key(:delete, _) { state.dialog = :remove_cost(at) }
      state.dialog is not none
    })
  }
}

// The officer sees the year take shape as she types.
fn show_months(subject: Activity, family: Household, exchange: Exchange) {
  if subject.terms is :loan(terms) {
    plan = terms.schedule(family.rate, family.first_month)
    return show_flows("Borrowed", plan.borrowed, "Repaid", plan.repaid, exchange)
  }

  (income, outgoings) =
    (cash.income(subject, :normal, family.rate), cash.outgoings(subject, :normal, family.rate))
  show_flows("Cash in", income, "Cash out", outgoings, exchange)
}

fn show_flows(in_title: Str, coming_in: Flow, out_title: Str, going_out: Flow, exchange: Exchange) {
  (ins, outs) = (exchange.month_figures(coming_in.months), exchange.month_figures(going_out.months))
  var rows: List<List<Text>> = [["", in_title, out_title]]
  for at, month in Month.all { rows.push([month.label(), ins[at], outs[at]]) }
  rows.push(["Year", exchange.figure(coming_in.yearly), exchange.figure(going_out.yearly)])
  title = "Normal year, {exchange.currency.name}"
  ui.panel(title, width: :fit, height: :fit, padding: (1, 0), () => {
    for line in unicode.format_table(rows, [:left, :right, :right]).lines() { ui.label(line) }
  })
}

fn show_row(row: Row) {
  ui.row(() => {
    ui.label(row.label, width: :fixed(label_width))
    ui.label(row.value, width: :fill)
  })
}

fn ask_text(edit state: App, page: Page, row: Row) {
  var is_entered = false
  ui.row(gap: 1, () => {
    ui.label(">")
    is_entered = ui.text_input("answer", edit state.typed, placeholder: row.value)
  })

  if is_entered { state.enter_row(page) }
}

fn ask_choice(edit state: App, page: Page, row: Row) {
  var labels = List<Text>()
  for at, choice in row.choices { labels.push("[{at + 1}] {choice}") }
  ui.text(labels.join("  "))

  // One key is a whole entry, which the form reads or refuses like any other.
  ui.on_event(event => {
    entry: Text = match event {
      :key(:char(char), :plain) if not typed.is_space(char) => "{char}"
      :paste(pasted) => pasted
      else => return false
    }

    state.typed = entry
    state.enter_row(page)
    true
  })

  if ui.is_pressed(:enter) { state.enter_row(page) }
}
