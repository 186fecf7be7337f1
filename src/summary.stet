// The household summary: its lean months first, and then the figures behind them.
import ./calendar { Month, Monthly, Year, months_text }
import ./cash
import ./currency { Currency, Exchange }
import ./household { Household }
import ./in_hand
import ./interview { Interview }
import ./money { figure, total_text }
import ./outlook { LeanReason, Outlook }
import ./questions
import ./report { Report, TableRow }
import ./rice { Movement }
import ./weight { nearest_kg, weight_text }

// The columns on each side of a chart's axis.
const bar_width = 8

fn add_findings(edit page: Report, outlook: Outlook, year: Year, family: Household) {
  (rate, lean) = (family.rate, outlook.lean_months())
  page.add("{year.title}: {months_text(lean)}", if lean.is_empty() { :plain } else { :alert })
  if outlook.hardest_stretch() is some(stretch) {
    months = months_text(calendar.months_between(stretch.first, stretch.last))
    caveat = if family.has_loans() { " before loans" } else { "" }
    page.add(
      "  To save or borrow: {total_text(stretch.shortfall, rate)}{caveat}, to cover {months}"
    )
  }

  without_rice = Month.all.filter(month => outlook.lacks_rice(month))
  if not without_rice.is_empty() {
    page.add(
      "  Rice is short by {weight_text(outlook.rice_short.sum())}, in {months_text(without_rice)}"
    )
  }

  if in_hand.of(family, outlook) is some(held) {
    verdict: Text = if held.runs_out is some(month) {
      "runs out in {month.full_name}"
    } else {
      "lasts"
    }

    page.add(
      "  Cash {verdict}; lowest in {held.lowest_in.full_name}, at {total_text(held.lowest, rate)}"
    )
  }

  left = outlook.year_end()
  page.add(
    "  The year ends {total_text(left.abs(), rate)} {if left < 0 { "behind" } else { "ahead" }}"
  )
}

// Draws a shortfall to the left of the axis and a surplus to its right. Neither is ever invisible.
fn bar(left_over: i128, largest: i128) -> Text {
  length = if left_over == 0 {
    0
  } else {
    Int((left_over.abs() * bar_width + largest - 1) / largest)
  }

  (below, above) = if left_over < 0 { (length, 0) } else { (0, length) }
  " ".repeat(bar_width - below)
    + "▒".repeat(below)
    + "│"
    + "█".repeat(above)
    + " ".repeat(bar_width - above)
}

table lean_text(reason: LeanReason) -> Str {
  :cash          => "lean: cash"
  :cash_and_rice => "lean: cash, rice"
  :loan          => "lean: loan"
  :loan_and_rice => "lean: loan, rice"
  :rice          => "lean: rice"
}

fn left_over_by_month(outlook: Outlook) -> Monthly {
  var left = calendar.nothing
  for at, month in Month.all { left[at] = outlook.left_over(month) }
  left
}

fn add_months(edit page: Report, outlook: Outlook, year: Year, largest: i128, exchange: Exchange) {
  (income, outgoings) = (outlook.income, outlook.outgoings)
  columns = [income.months, outgoings.months, left_over_by_month(outlook)].map(
    months => exchange.month_figures(months)
  )
  var rows: List<TableRow> = [TableRow { cells: ["", "Cash in", "Cash out", "Left over"] }]
  for at, month in Month.all {
    reason = if outlook.lean_reason(month) is some(why) { lean_text(why) } else { "" }
    rows.push(TableRow {
      cells: [Text(month.label())] + columns.map(column => column[at]),
      remark: "{bar(outlook.left_over(month), largest)} {reason}",
      tone: if outlook.is_lean(month) { :alert } else { :plain },
    })
  }

  totals = [income.yearly, outgoings.yearly, income.yearly - outgoings.yearly]
  rows.push(money_row("Year", totals, exchange))
  page.add_heading("{year.title}, in {exchange.currency.name}")
  page.add_table(rows)
}

fn add_in_hand(
  edit page: Report,
  outlook: Outlook,
  year: Year,
  family: Household,
  exchange: Exchange,
) {
  held = in_hand.of(family, outlook) else return
  columns = [left_over_by_month(outlook), outlook.borrowed.months, outlook.repaid.months].map(
    months => exchange.month_figures(months)
  )
  savings: Text = if family.savings is none { "not asked" } else { exchange.text(held.savings) }
  var rows: List<TableRow> = [
    TableRow { cells: ["", "Left over", "Borrowed", "Repaid", "In hand"] },
    TableRow { cells: ["Savings", "", "", "", savings] },
  ]
  for step, riel in held.month_ends {
    month = family.first_month.plus(step)
    var row = TableRow { cells: [Text(month.label())] + columns.map(column => column[Int(month)]) }
    row.cells.push(exchange.text(riel))
    if riel < 0 { row.tone = :alert }
    rows.push(row)
  }

  page.add_heading(
    "Cash in hand at each month's end in a {year.name} year, in {exchange.currency.name}"
  )
  page.add_table(rows)
}

fn weights_row(name: Str, kilograms: [i128]) -> TableRow {
  TableRow { cells: [Text(name)] + kilograms.map(figure) }
}

fn money_row(name: Str, amounts: [i128], exchange: Exchange) -> TableRow {
  TableRow { cells: [Text(name)] + amounts.map(riel => exchange.figure(riel)) }
}

fn add_activities(
  edit page: Report,
  family: Household,
  normal: Outlook,
  poor: Outlook,
  exchange: Exchange,
) {
  var rows: List<TableRow> = [
    TableRow { cells: ["", "Normal in", "Normal out", "Poor in", "Poor out"] },
  ]
  for activity in family.activities {
    var figures = List<i128>()
    for year in Year.all {
      figures.push(cash.income(activity, year, family.rate).yearly)
      figures.push(cash.outgoings(activity, year, family.rate).yearly)
    }

    if figures.any(riel => riel != 0) { rows.push(money_row(activity.name, figures, exchange)) }
  }

  if poor.extra_rice.yearly > 0 {
    rows.push(money_row("Extra rice to buy", [0, 0, 0, poor.extra_rice.yearly], exchange))
  }

  totals = [
    normal.income.yearly,
    normal.outgoings.yearly,
    poor.income.yearly,
    poor.outgoings.yearly,
  ]
  rows.push(money_row("All", totals, exchange))
  page.add_heading("Cash for the year, in {exchange.currency.name}")
  page.add_table(rows)
}

fn add_loans(edit page: Report, family: Household, exchange: Exchange) {
  if not family.has_loans() { return }
  var rows: List<TableRow> = [
    TableRow { cells: ["", "Borrowed", "Repaid", "Interest", "Still owed"] },
  ]
  for activity in family.activities {
    :loan(terms) = activity.terms else continue
    plan = terms.schedule(family.rate, family.first_month)
    rows.push(TableRow { cells: [activity.name] + exchange.loan_figures(plan) })
  }

  page.add_heading("Loans over the twelve months, in {exchange.currency.name}")
  page.add_table(rows)
  page.add("What's repaid includes the interest. What's still owed is principal alone.")
}

fn add_produce(edit page: Report, family: Household) {
  var rows: List<TableRow> = [TableRow { cells: ["", "Harvested", "Sold", "Kept", "Seed etc."] }]
  for activity in family.activities {
    :harvest(crop) = activity.terms else continue
    weights = [crop.harvested, crop.sold, crop.kept, crop.set_aside].map(each => crop.yearly(each))
    rows.push(weights_row(activity.name, weights.map(nearest_kg)))
  }

  if rows.size == 1 { return }
  page.add_heading("Produce in a normal year, in kg as harvested")
  page.add_table(rows)
  page.add("What's kept for the family isn't counted as cash.")
}

fn add_rice(edit page: Report, family: Household) {
  var rows: List<TableRow> = [TableRow { cells: [""] + Movement.all.map(each => Text(each.title)) }]
  for year in Year.all {
    rows.push(
      weights_row(
        year.title,
        Movement.all.map(each => nearest_kg(rice.moved(family, each, year).yearly)),
      )
    )
  }

  page.add_heading("Rice, in kg once milled")
  page.add_table(rows)
}

fn add_questions(edit page: Report, interview: Interview) {
  raised = interview.questions()
  for at, question in raised {
    if at == 0 { page.add_heading("Questions") } else { page.add("") }
    page.add(questions.text_at(raised, at))
    if interview.note_for(question) is some(note) {
      page.add("  Answer: {note}")
    } else {
      page.add("  Not answered", :alert)
    }
  }
}

pub fn of(interview: Interview, shown: Currency = :riel) -> Report {
  family = interview.household
  var page = Report()
  page.add_heading(family.title())
  if not interview.is_closed {
    open = interview.open_questions().size
    page.add(
      "Draft: the interview is open, with {open.with_noun("question", "questions")} to ask.",
      :alert,
    )
  }

  (normal, poor) = (Outlook(family, :normal), Outlook(family, :poor))
  page.add_heading("Lean months")
  add_findings(edit page, normal, :normal, family)
  add_findings(edit page, poor, :poor, family)

  // The two charts share a scale, so that they can be compared.
  var largest: i128 = 0
  for month in Month.all {
    largest = max(largest, max(normal.left_over(month).abs(), poor.left_over(month).abs()))
  }

  exchange = Exchange { currency: shown, rate: family.rate }
  add_months(edit page, normal, :normal, largest, exchange)
  add_months(edit page, poor, :poor, largest, exchange)
  add_in_hand(edit page, normal, :normal, family, exchange)
  add_in_hand(edit page, poor, :poor, family, exchange)
  add_activities(edit page, family, normal, poor, exchange)
  add_loans(edit page, family, exchange)
  add_produce(edit page, family)
  add_rice(edit page, family)
  add_questions(edit page, interview)
  page
}
