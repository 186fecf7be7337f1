// The rice page: where the household's rice comes from and goes, month by month.
import ./calendar { Month, Monthly, Year }
import ./household { Household }
import ./money { figure }
import ./report { Report, TableRow }
import ./rice { Movement }
import ./rice_store
import ./weight { MonthlySpecks, Specks, kilogram, nearest_kg, weight_text }

// Rounds the running total and not each month, so that the months shown add up to the year shown.
pub fn whole_kg(weights: MonthlySpecks) -> Monthly {
  claim result.sum() == (weights.sum() + kilogram / 2) / kilogram

  var rounded = calendar.nothing, total: Specks = 0
  for at, weight in weights {
    invariant total == weights[..at].sum() and rounded.sum() == nearest_kg(total)

    rounded[at] = nearest_kg(total + weight) - nearest_kg(total)
    total += weight
  }

  rounded
}

// A shortage that rounds to nothing still makes a month lean, so it has to show.
fn shortage_text(short: MonthlySpecks, at: Size) -> Text {
  shown = whole_kg(short)[at]
  if shown == 0 and short[at] > 0 { "<1" } else { figure(shown) }
}

fn add_year(edit page: Report, family: Household, year: Year) {
  store = rice_store.of(family, year)
  columns = Movement.all.map(movement => whole_kg(rice.moved(family, movement, year).months))
  var rows: List<TableRow> = [
    TableRow {
      cells: [""] + Movement.all.map(movement => Text(movement.title)) + ["In store", "Short"],
    },
  ]
  for step in 0..12 {
    month = store.first_month.plus(step)
    at = Int(month)
    var cells: List<Text> = [month.label()] + columns.map(column => figure(column[at]))
    cells += [figure(nearest_kg(store.left[at])), shortage_text(store.short, at)]
    rows.push(TableRow { cells, tone: if store.short[at] > 0 { :alert } else { :plain } })
  }

  totals = columns.map(column => figure(column.sum()))
  rows.push(TableRow { cells: ["Year"] + totals + ["", figure(nearest_kg(store.short.sum()))] })
  page.add_heading("{year.title}, in kg of milled rice")
  page.add_table(rows)
}

pub fn of(family: Household) -> Report {
  var page = Report()
  page.add("100 kg of paddy counts as {family.milling} kg.")
  page.add("Left from earlier years at the main harvest: {weight_text(rice.stored(family))}.")
  for year in Year.all { add_year(edit page, family, year) }
  page
}
