import ./activity
import ./app
import ./calendar { Month, Year }
import ./household { Household }
import ./interview { Interview }
import ./loan { Repaying }
import ./money { figure }
import ./outlook { Outlook }
import ./samples { Variation }
import ./typed

const up = "\x1b[A"
const down = "\x1b[B"
const delete = "\x1b[3~"
const escape = "\x1b"

// The view on a screen of 80 by 24, with no terminal.
type Desk { state: App, session: ui.Session }

fn Desk.new(family: Household = Household {}) -> Desk {
  Desk { state: App.new(Interview(family)), session: ui.Session.new((80, 24)) }
}

// Types the keys, and returns what's then on the screen.
fn Desk.press(edit self, keys: Str) -> Text {
  @session.send_keys(keys, uses_alt: false)
  frame = @session.render((edit provider) => with ui.View = edit provider { show(edit @state) })
  frame.text()
}

test "a new interview asks who the family is, and Enter keeps what a row has" {
  var desk = Desk()
  expect desk.press("").contains("Who is the head of the household?")
  expect desk.press("Sok\rពោធិ៍\r\r4,100\r60%\r\r\r\r").contains("quit")
  expect desk.state.interview.household
    == Household { name: "Sok", village: "ពោធិ៍", people: 5, rate: 4100, milling: 60 }
}

test "the household has a first month, and savings that begin as not asked" {
  var desk = Desk()
  expect line_with(desk.press(down.repeat(6)), "First month") == "First month January"
  expect line_with(desk.press(""), "Savings") == "Savings not asked"
  expect desk.press("{each("mar", "March", "3", "៣")}\r").contains("saved at the start of March?")
  _ = desk.press("$2 + 3000r\r")
  expect desk.state.interview.household
    == Household { first_month: :mar, savings: samples.amount("$2 + 3000r") }
}

test "the first month is one month" {
  var desk = Desk()
  entry = each("0", "13", "ma", "mar-may", "3, 4", "all")
  expect desk.press("{down.repeat(6)}{entry}\r").contains("Type one month")
}

test "savings need a currency, may be 0, and can be put back to not asked" {
  var desk = Desk()
  expect desk.press("{down.repeat(7)}300\r").contains("Say riel or dollars")
  _ = desk.press("{escape}0\r")
  expect desk.state.interview.household.savings == money.Money {}
  _ = desk.press("h{down.repeat(7)}Not asked\r")
  expect desk.state.interview.household.savings is none
}

test "an entry that's refused stays to be mended, and Esc drops it" {
  var desk = Desk()
  expect desk.press("\r\r\r410\r").contains("Type a whole number from 1,000 to 10,000.")
  expect desk.press(up).contains("> 410")
  expect not desk.press(escape).contains("Type a whole number")
  expect desk.state.interview.household.rate == 4000 and desk.state.screen is :form(_)
  expect desk.press(escape).contains("quit")
}

test "the arrows store what was typed" {
  var desk = Desk()
  expect desk.press("Sok{down}{down}1{up}").contains("Which village")
  expect desk.press("").contains("Sok · 1 person")
}

test "q is a letter in a form, and quits from the first screen" {
  var desk = Desk()
  _ = desk.press("q\r{escape}")
  expect desk.state.interview.household.name == "q" and not desk.session.has_quit()
  _ = desk.press("q")
  expect desk.session.has_quit()
}

// Returns the words of the line that has this text, with one space between them and no
// scroll bar.
fn line_with(screen: Str, text: Str) -> Text {
  line =
    screen.lines().first_where(each => each.contains(text)) else panic("no {text} in\n{screen}")
  line.trim_suffix("┃").trim_suffix("│").words().list().join(" ")
}

fn desk_with(take activities: List<activity.Activity>) -> Desk {
  Desk(samples.household_of(activities))
}

test "takings are entered by the market day, and their months appear beside them" {
  var desk = desk_with([])
  screen = desk.press("atNoodle stall\r212\rdec-may\r$10 + 5000r\r")
  expect line_with(screen, "Dec ").contains("Dec 540,000 -")
  expect line_with(screen, "Year").contains("Year 3,240,000 -")
  expect line_with(desk.press("35000r\r\r"), "Noodle").ends_with("3,240,000 -")
  expect desk.state.interview.household.activities.map(each => each.terms)
    == [samples.noodle_stall().terms]
}

test "an amount with no currency isn't accepted" {
  var desk = desk_with([])
  expect desk.press("asFood\r\r\r5\r").contains("Say riel or dollars")
}

test "choosing the same rhythm again keeps its days" {
  var desk = desk_with([samples.noodle_stall()])
  _ = desk.press("\r\r2")
  expect desk.state.interview.household == samples.household_of([samples.noodle_stall()])
}

test "an activity that's left untouched isn't kept" {
  var desk = desk_with([])
  _ = desk.press("at{escape}")
  expect desk.state.interview.household.activities.is_empty()
}

test "an activity is deleted only after a yes" {
  var desk = desk_with([samples.noodle_stall()])
  expect desk.press("d").contains("Delete Noodle stall?")
  expect desk.press("\rn").contains("Noodle stall")
  expect desk.press("dy").contains("Press a to add")
}

test "costs are added by naming them, with the activity's times or their own" {
  var desk = desk_with([])
  _ = desk.press("atNoodle stall\r212\rdec-may\r$10 + 5000r\r35000r\r")
  expect desk.press("Ingredients\r\r").contains("How much is paid each market or work day?")
  expect desk.press("20000r\rPitch\r2\r\rnov\r").contains("How much is paid in all?")
  expect line_with(desk.press("$25\r\r"), "Noodle").ends_with("3,240,000 1,540,000")
  expect desk.state.interview.household == samples.household_of([samples.noodle_stall()])
}

test "a cost is deleted from any of its rows, after a yes" {
  var desk = desk_with([samples.noodle_stall()])
  expect not desk.press("\r{delete}").contains("Delete")
  expect desk.press("{down.repeat(each(6..9))}{delete}").contains("Delete Ingredients?")
  expect not desk.press("y").contains("Ingredients")
  expect desk.state.interview.household.activities[0].costs.map(cost => cost.name) == ["Pitch"]
  expect desk.press("{delete}y").contains("What else does it cost?")
}

test "a harvest is entered by the sack, and its price is asked for only if some is sold" {
  var desk = desk_with([])
  expect not desk.press("arWet rice\r\r\r\r\r60\r30\r\r32\r4\r").contains("Price")
  expect desk.press("24\r1100r\r").contains("Say what the price is for")
  expect line_with(desk.press("/kg\rjan\r\r"), "Wet rice")
    == "Wet rice 60 sacks once, Nov-Dec 1,320,000 -"
  expect desk.state.interview.household == samples.household_of([samples.growing(samples.paddy())])
}

test "a poor year, a sale's months and a cost's times can be put back to the usual ones" {
  var desk = desk_with([samples.growing(samples.paddy()), samples.noodle_stall()])
  _ = desk.press("\r{down.repeat(6)}same\r{down.repeat(5)}same\r{escape}")
  _ = desk.press("{down}\r{down.repeat(10)}1{escape}")
  [rice, stall] = desk.state.interview.household.activities else panic("there are two")
  expect rice.terms is :harvest(crop) and crop.in_poor_year is :same and crop.sale_season is none
  expect stall.costs[1].own_timing is none
}

test "each rhythm is chosen by its number, and named on the first screen" {
  (keys, expected) = each(
    ("1", "1,000r a day, Jan-Feb - 59,000"),
    ("24\r", "1,000r on 4 days a month, Jan-Feb - 8,000"),
    ("3", "1,000r a week, Jan-Feb - 8,429"),
    ("4", "1,000r a month, Jan-Feb - 2,000"),
    ("53\r", "1,000r 3 times, Jan-Feb - 3,000"),
  )

  var desk = desk_with([])
  expect line_with(desk.press("asFood\r{keys}jan-feb\r1000r\r\r"), "Food") == "Food {expected}"
}

test "a rhythm is chosen by its Khmer digit too" {
  var desk = desk_with([])
  expect line_with(desk.press("asSchool\r៤\r$20\r{escape}"), "School")
    == "School $20 a month, all year - 960,000"
}

test "a word that's typed at a choice is refused, and not passed over" {
  var desk = desk_with([])
  expect desk.press("asSchool\rmonth\r").contains("Type a whole number from 1 to 5.")
  expect desk.press("4").contains("In which months?")
}

// The farming family, with the form open at one of an activity's rows.
fn desk_at(activity_at: Size, row: Size) -> Desk {
  var desk = Desk(samples.farming_family())
  _ = desk.press("{down.repeat(activity_at)}\r{down.repeat(row)}")
  desk
}

type Letter = Int where 33 <= it <= 126

test "whatever is typed at a choice is taken as its number, or else refused" (letter: Letter) {
  // A harvest's rhythm, when a cost is paid, and whether rice is milled.
  (activity_at, row) = each((0, 2), (1, 7), (2, 1))
  key = each("{Char(u8(letter))}", "១", "២", "៩", "ខ")
  var desk = desk_at(activity_at, row)
  choices = desk.state.rows(:activity(activity_at))[row].choices
  _ = desk.press(each(key, "\x1b[200~{key}\x1b[201~"))
  if typed.whole_number(key) is some(number) and choices.get(number - 1) is some(chosen) {
    expect desk.state.rows(:activity(activity_at))[row].value == chosen
    expect desk.state.row == row + 1
  } else {
    expect desk.press("\r").contains("Type a whole number") and desk.state.row == row
    expect desk.state.interview.household == samples.farming_family()
  }
}

test "rice is eaten by the can and bought by the sack" {
  var desk = desk_with([])
  _ = desk.press("ae\r\r\r\r\r11\rab\r\r\r\rsep-oct\r2\r$30/sack\r")
  expect desk.state.interview.household == samples.household_of([
    samples.eating(11),
    samples.buying(samples.units(2), samples.monthly("sep-oct")),
  ])
}

const add_june_loan = "alBank\r\rjun\r$300\r1.5\r6\r1"
const add_older_debt = "alBank\r2$2,400\r1.2%\r24\r1"

test "a loan is taken every year, or is an older debt" {
  (key, repaying) =
    each<(Int, Repaying)>((1, :equal_parts), (2, :interest_monthly), (3, :all_at_end))
  var desk = desk_with([])
  _ = desk.press("{add_june_loan.trim_suffix("1")}{key}{add_older_debt}")
  expect desk.state.interview.household == samples.household_of([
    samples.borrowing(samples.june_loan(repaying)),
    samples.borrowing(samples.older_debt(:equal_parts)),
  ])
}

test "the first screen shows all of a loan's terms, its repayments and nothing coming in" {
  var desk = desk_with([])
  screen = desk.press(add_june_loan + add_older_debt)
  expect line_with(screen, "$300")
    == "Bank $300 every Jun at 1.5% for 6 months, equal parts - 1,263,000"
  expect line_with(screen, "$2,400")
    == "Bank $2,400 owed at 1.2% for 24 months, equal parts - 5,865,600"
}

test "a loan's terms aren't cut short in a crowded list" {
  last = samples.borrowing(samples.older_debt(:interest_monthly), "The village savings group")
  var desk = desk_with(List.filled(20, samples.noodle_stall()) + [last])
  screen = desk.press(down.repeat(20))
  expect line_with(screen, "owed")
    == "The village savin… $2,400 owed at 1.2% for 24 months, - 1,382,400"
  expect line_with(screen, "interest") == "interest each month"
}

test "a loan's form shows what's borrowed and repaid, from the first month at the household's rate" {
  var desk = Desk(Household { name: "Sok", rate: 4100, first_month: :mar })
  yearly = desk.press(add_june_loan.trim_suffix("1"))
  expect yearly.contains("Borrowed") and not yearly.contains("Cash in")
  expect line_with(yearly, "Jun ").contains("Jun 1,230,000 -")
  expect line_with(yearly, "Jul ").contains("Jul - 223,450")
  older = desk.press("1" + add_older_debt.trim_suffix("1"))
  expect line_with(older, "Mar ").contains("Mar - 528,080")
  expect line_with(older, "Year").contains("Year - 6,012,240")
}

// Types into the row with this label, in the form of the only activity.
fn Desk.enter(edit self, label: Str, entry: Str) -> Text {
  at = @state.rows(:activity(0)).find_where(row => row.label == label) else panic("no such row")
  @state.edit_activity(0)
  @press("{down.repeat(at)}{entry}")
}

test "a loan's entries are refused just past their limits" {
  (keys, label, refused, warning, accepted) = each(
    (add_june_loan, "Amount", "300", "Say riel or dollars", "300r"),
    (add_june_loan, "Interest a month", "20.01", "from 0 to 20", "20"),
    (add_june_loan, "Interest a month", "-1", "from 0 to 20", "0"),
    (add_june_loan, "Interest a month", "1,5", "from 0 to 20", "២.៥ %"),
    (add_june_loan, "Term in months", "0", "from 1 to 12.", "1"),
    (add_june_loan, "Term in months", "13", "from 1 to 12.", "12"),
    (add_older_debt, "Term in months", "0", "from 1 to 240.", "1"),
    (add_older_debt, "Term in months", "241", "from 1 to 240.", "240"),
  )

  var desk = desk_with([])
  _ = desk.press(keys)
  before = desk.state.interview
  expect desk.enter(label, "{refused}\r").contains(warning) and desk.state.interview == before
  _ = desk.enter(label, "{accepted}\r")
  expect desk.state.warning.is_empty() and desk.state.interview != before
}

test "an older debt can't become a yearly loan until its term is short enough" {
  var desk = desk_with([samples.borrowing(samples.older_debt(:equal_parts))])
  before = desk.state.interview
  expect desk.enter("Kind", "1").contains("Press Esc, and shorten the term.")
  expect desk.state.interview == before
  _ = desk.press("{escape}{down.repeat(3)}12\r")
  expect desk.enter("Kind", "1").contains("In which month do they get the money?")
}

test "the first screen names the lean months" {
  var desk = Desk(samples.farming_family())
  expect line_with(desk.press(""), "normal")
    == "Lean, normal year · · · · · Jun Jul Aug Sep Oct Nov ·"
}

test "the first screen names the months that a loan makes lean" {
  var desk = Desk(samples.working_family(none, [samples.june_loan(:interest_monthly)]))
  screen = desk.press("")
  expect line_with(screen, "normal") == "Lean, normal year · · · · · Jun Jul Aug · · · ·"
  expect line_with(screen, "poor") == "Lean, poor year · · · · · Jun Jul Aug Sep Oct Nov Dec"
}

test "the first screen names each year's own lean months" (variation: Variation) {
  var desk = Desk(variation.family())
  screen = desk.press("")
  for year in Year.all {
    lean = Outlook(variation.family(), year).lean_months()
    marks = Month.all.map(month => if lean.has(month) { month.label() } else { "·" })
    expect line_with(screen, "Lean, {year.name}") == "Lean, {year.name} year {marks.join(" ")}"
  }
}

test "an activity's cash is shown at the household's rate" (rate: money.Rate) {
  var desk = Desk(Household { ..samples.household_of([samples.noodle_stall()]), rate })
  year = "{figure(72 * (10 * rate + 5000))} {figure(72 * 20_000 + 25 * rate)}"
  expect line_with(desk.press(""), "Noodle").ends_with(year)
  form = desk.press("\r")
  expect line_with(form, "Year").contains("Year {year}")
  expect line_with(form, "Jan ").contains("Jan {figure(12 * (10 * rate + 5000))} 240,000")
  expect line_with(form, "Nov ").contains("Nov - {figure(25 * rate)}")
}

test "$ switches the activity list to dollars and back, and leaves the family's words" {
  var desk = Desk(samples.working_family("200,000r", [samples.june_loan(:equal_parts)]))
  (in_riel, in_dollars) = (desk.press(""), desk.press("$"))
  expect line_with(in_riel, "Activity") == "Activity In their terms Riel in Riel out"
  expect line_with(in_dollars, "Activity") == "Activity In their terms Dollars in Dollars out"
  expect line_with(in_dollars, "Wages") == "Wages 600,000r a month, all year 1,800.00 -"
  expect line_with(in_dollars, "Bank").ends_with(" - 315.75")
  for words in ["Lean, normal", "Lean, poor", "to ask"] {
    expect line_with(in_dollars, words) == line_with(in_riel, words)
  }

  expect desk.press("$") == in_riel
}

test "the selected activity stays in sight after $, and the arrows still move it" {
  var desk = desk_with(List.filled(30, samples.noodle_stall()) + [samples.eating(11)])
  expect desk.press("{down.repeat(30)}$").contains("Rice eaten")
  _ = desk.press(up)
  expect desk.state.selected_activity == 29
}

test "terms that fit in riel aren't cut short in dollars" {
  var desk = desk_with([activity.Activity { ..samples.noodle_stall(), name: "Her noodle stall" }])
  expect desk.press("").contains("Dec-May")
  expect desk.press("$").contains("Dec-May")
}

// The figures beside a form, in the row with this label.
fn beside_form(screen: Str, label: Str) -> Text {
  line_with(screen, "│ {label} ").cut_text("│ {label} ").1?.trim_suffix("│").trim() else ""
}

test "a loan's form shows what's borrowed and repaid in dollars" {
  var desk = Desk(samples.working_family("200,000r", [samples.june_loan(:equal_parts)]))
  form = desk.press("${down.repeat(4)}\r")
  expect form.contains("Normal year, dollars")
  expect Month.all[5..].map(month => beside_form(form, month.label()))
    == ["300.00 -", "- 54.50", "- 53.75", "- 53.00", "- 52.25", "- 51.50", "- 50.75"]
  expect beside_form(form, "Year") == "300.00 315.75"
}

test "a form's months are rounded to the cent at the household's rate" {
  (rate, spent, shown) = each<(money.Rate, Str, Str)>(
    (4100, "10,000r", "- 2.44"),
    (4100, "$50", "- 50.00"),
    (4000, "10,020r", "- 2.51"),
  )

  var desk = Desk(Household { name: "Sok", rate })
  form = desk.press("$asFood\r4apr\r{spent}\r")
  expect beside_form(form, "Apr") == shown and beside_form(form, "Year") == shown
  expect beside_form(form, "May") == "- -"
}

test "while dollars are shown, amounts are still typed and read in their own currency" {
  var desk = Desk(samples.working_family("200,000r"))
  _ = desk.press("$")
  expect desk.enter("Amount", "300\r").contains("Say riel or dollars")
  expect line_with(desk.enter("Amount", "$4.50\r"), "Amount").starts_with("Amount $4.50")
  expect beside_form(desk.enter("Amount", "600,000r\r"), "Jan") == "150.00 -"
  expect line_with(desk.press("{escape}h\r\r\r5,000\r{escape}"), "Wages")
    == "Wages 600,000r a month, all year 1,440.00 -"
  form = desk.press("\r")
  expect Month.all.all(month => beside_form(form, month.label()) == "120.00 -")
  expect beside_form(form, "Year") == "1,440.00 -"
}

test "an activity's months add up to its year in dollars too" (variation: Variation) {
  var family = variation.family()
  family.activities.push(samples.borrowing(samples.november_loan()))
  var desk = Desk(family)
  form = desk.press("${down.repeat(each(0..6))}\r")
  for column in 0..2 {
    cents = (Month.all.map(month => Text(month.label())) + ["Year"]).map(
      label => samples.cents_in(beside_form(form, label).words().list()[column])
    )
    expect cents[..12].sum() == cents[12]
  }
}

test "the summary and the first screen switch together, and a closed interview stays closed" {
  var desk = Desk(samples.farming_family())
  (summary_in_riel, list_in_riel) = (desk.press("c"), desk.press(escape))
  closed = desk.state.interview
  expect line_with(summary_in_riel, "back") == "space more escape back $ dollars"
  in_dollars = desk.press("$s")
  expect in_dollars.contains("Normal year, in dollars")
  expect line_with(in_dollars, "back") == "space more escape back $ riel"
  expect desk.press("$") == summary_in_riel
  expect desk.press(escape) == list_in_riel
  expect desk.state.interview == closed and closed.is_closed
}

test "$ doesn't switch in a form, a dialog, the questions or the rice page" {
  var desk = desk_with_questions()
  _ = desk.press("{each("h", "\r", "\r\r", "a", "d", "?", "?\r", "r")}$")
  expect desk.state.currency is :riel
}

test "the rice page separates what's sold from what's eaten, in both years" {
  var desk = Desk(samples.farming_family())
  normal = desk.press("r")
  expect line_with(normal, "Harvested") == "Harvested Bought Sold Seed etc. Eaten In store Short"
  expect line_with(normal, "Jan") == "Jan - - 768 - 85 771 -"
  expect line_with(normal, "Year") == "Year 1,920 - 768 128 1,004 -"
  expect line_with(desk.press(" "), "960") == "Year 960 - - 128 1,004 172"
  expect desk.press(escape).contains("In their terms")
}

type NameLength = Int where 1 <= it <= 90

test "no name splits a row of figures, on the screen or on paper" (length: NameLength) {
  var family = samples.farming_family()
  family.activities[0].name = each("x", "ស", "米").repeat(length)
  var desk = Desk(family)
  shown = desk.press("s") + "\n" + List.filled_by(5, _ => desk.press(" ")).join("\n")
  for page in [shown, summary.of(desk.state.interview).text()] {
    expect line_with(page, "Normal in") == "Normal in Normal out Poor in Poor out"
    expect line_with(page, "All ") == "All 4,560,000 4,095,000 2,520,000 4,524,375"
    expect line_with(page, "1,320,000").ends_with("1,320,000 - - -")
    expect line_with(page, " 3,000 ").ends_with("3,000 1,200 1,600 200")
  }
}

// The family says it sold 30 sacks, which leaves too few for its meals.
fn desk_with_questions() -> Desk {
  var family = samples.farming_family()
  if edit family.activities[0].terms is :harvest(crop) { crop.sold = samples.units(30) }
  Desk(family)
}

test "each question takes an answer, which can be taken back" {
  var desk = desk_with_questions()
  expect desk.press("").contains("2 questions to ask")
  expect desk.press("?").contains("[ ] Wet rice: 3,300 kg is sold")
  expect desk.press("\rFrom her mother\r").contains("[x] Wet rice")
  expect desk.press("\rThe same\r{escape}").contains("No open questions")
  expect desk.press("?\r").contains("From her mother")
  expect desk.press("\x15 \r{escape}").contains("1 question to ask")
}

test "correcting the figures makes the questions go" {
  var desk = desk_with_questions()
  expect desk.press("?e{down.repeat(10)}24\r{escape}?").contains("nothing to ask")
}

test "an answer doesn't cover other figures" {
  var desk = desk_with_questions()
  _ = desk.press("?\rA gift\r\rA gift\r{escape}")
  expect desk.press("\r{down.repeat(10)}31\r{escape}").contains("2 questions to ask")
  expect desk.press("\r{down.repeat(10)}30\r{escape}").contains("No open questions")
}

test "an interview doesn't close until each question is answered" {
  var desk = desk_with_questions()
  expect desk.press("c").contains("can't close until")
  expect desk.press("\rA gift\r{escape}c").contains("can't close until")
  expect not desk.state.interview.is_closed
  _ = desk.press("\rA gift\r{escape}c")
  expect desk.state.interview.is_closed and desk.press("").contains("Closed")
}

test "one answer doesn't settle two sales that have no price" {
  var desk = desk_with([])
  _ = desk.press("ar\r\r\r\r\r60\r30\r\r32\r4\r24\r{escape}")
  _ = desk.press("ar\r\r\r\rapr\r20\r10\r\r\r\r20\r{escape}ae\r\r\r\r\r11\r")
  expect desk.press("?\rIt paid for the plowing\r{escape}c").contains("can't close until")
  expect desk.press("e").contains("20 sacks")
}

test "each loan's high interest needs its own answer before the interview closes" {
  var desk = Desk(Household { ..samples.farming_family(), savings: samples.amount("$500") })
  _ = desk.press("alBank\r\rjun\r$10\r5.01\r6\r1alBank\r\rjul\r$20\r5.01\r6\r1")
  expect desk.press("c").contains("[ ] Bank: the interest is 5.01% a month.")
  expect desk.press("\rYes\r{escape}c").contains("[ ] Bank: for number 2 of these too")
  expect not desk.state.interview.is_closed
  expect desk.press("\rYes\r{escape}c").contains("Closed")
}

test "cash that runs out needs an answer, and another if the shortfall changes" {
  var desk = Desk(samples.working_family("200,000r"))
  expect desk.press("?\rNo rice\r{escape}c").contains("[ ] Cash: in a normal year it runs out")
  expect desk.press("\rHer mother helps\r{escape}c").contains("Closed")
  expect desk.press("{escape}h{down.repeat(7)}250,000r\rc").contains("can't close until")
}

const add_cassava = "aoCassava\r\r\r\r\r10\rsame\r\r\r\r12\r$5/sack\r\r\r"

fn desk_with_two_cassavas() -> Desk {
  var desk = desk_with([])
  _ = desk.press("{add_cassava}{add_cassava}{up}")
  desk
}

// The answer to each question about selling 600 kg of 500 kg.
fn Desk.cassava_answers(self) -> List<Text> {
  @state.interview.questions()
    .filter(question => question.text().contains("600 kg is sold"))
    .map(question => @state.interview.note_for(question) else "open")
}

test "an answer doesn't pass to a namesake when its harvest is deleted or corrected" {
  var desk = desk_with_two_cassavas()
  _ = desk.press("?\rFrom a brother\r{escape}")
  expect desk.cassava_answers() == ["From a brother", "open"]
  _ = desk.press(each("dy", "\r{down.repeat(10)}10\r{escape}"))
  expect desk.cassava_answers() == ["open"]
  expect desk.press("c").contains("[ ] Cassava: 600 kg is sold")
}

test "undoing a slip brings an answer back to its own harvest" {
  var desk = desk_with_two_cassavas()
  _ = desk.press("?\rFrom a brother\r{escape}")
  for sold in [10, 12] { _ = desk.press("\r{down.repeat(10)}{sold}\r{escape}") }
  expect desk.cassava_answers() == ["From a brother", "open"]
}

test "a harvest keeps its answer when a namesake is deleted, and a new one has none" {
  var desk = desk_with_two_cassavas()
  _ = desk.press("?\rFrom a brother\r\rBought to resell\r{escape}dy")
  expect desk.cassava_answers() == ["Bought to resell"]
  _ = desk.press(add_cassava)
  expect desk.cassava_answers() == ["Bought to resell", "open"]
  expect desk.press("?").contains("[ ] Cassava: for number 2 of these too, 600 kg is sold")
}

test "every row treats a zero-width space as it does a space" {
  page: app.Page = each(:household, :activity(0), :activity(1), :activity(2))
  has_value = each(false, true)
  for at, row in App.new(Interview(samples.farming_family())).rows(page) {
    entry = if has_value { "{row.value.replace(" ", "")} " } else { " " }
    [plain, invisible] = [entry, entry.replace(" ", "\u{200b}")].map(keys => {
      var desk = Desk(samples.farming_family())
      desk.state.go_to(:form(page))
      _ = desk.press("{down.repeat(at)}{keys}\r")
      (desk.state.interview, desk.state.row, desk.state.warning)
    }) else panic("there are two")

    expect invisible == plain
  }
}

test "an answer that's only invisible spaces isn't one" {
  var desk = desk_with_questions()
  expect desk.press("?\r{each("\u{200b}", " \u{200b}")}\r{escape}").contains("2 questions to ask")
}

// A row that isn't listed here needs an amount, as does any that's added later.
const may_be_0: List<Text> = [
  "Household", "Village", "Name", "Cost", "+ Add a cost", "In a poor year", "Left in store",
  "Kept to eat", "Seed, rent, gifts", "Sold", "Savings", "Interest a month",
]

test "a 0 in any row that needs an amount is refused or asked about" {
  var family = samples.farming_family()
  if each(false, true) and edit family.activities[0].terms is :harvest(crop) {
    (crop.harvested, crop.sold) = (samples.units(36), samples.units(0))
    family.activities[3] = samples.spending("Food", "4000r", samples.timing(:day, "all"))
  }

  // With these, it has an activity of every kind.
  others: List<activity.Activity> = [
    samples.buying(samples.units(1), samples.monthly("mar")),
    samples.borrowing(samples.june_loan(:equal_parts)),
    samples.cassava(10),
  ]
  family = Household {
    ..samples.household_of(family.activities + others),
    savings: samples.amount("$1,000"),
  }

  var pages: List<app.Page> = [:household]
  for at in 0..family.activities.size { pages.push(:activity(at)) }
  page = each(pages)
  expect Interview(family).questions().is_empty()
  for at, row in App.new(Interview(family)).rows(page) {
    if may_be_0.has(row.label) { continue }
    var desk = Desk(family)
    desk.state.go_to(:form(page))
    _ = desk.press("{down.repeat(at)}0\r")
    expect not desk.state.warning.is_empty() or not desk.state.interview.questions().is_empty()
  }
}

test "looking through a closed interview leaves it closed, and a change opens it" {
  var desk = Desk(samples.farming_family())
  expect desk.press("c").contains("Normal year: Jun-Nov")
  expect desk.press("{escape}\r\r\r{escape}").contains("Closed")
  expect desk.press("h\r\r6\r").contains("Open") and not desk.state.interview.is_closed
}

test "an activity that's added by mistake leaves a closed interview closed" {
  var desk = Desk(samples.farming_family())
  expect desk.press("c{escape}at{escape}").contains("Closed")
}

const idle_keys = ["\r", up, down, "\x1b[6~", " \r", "x\x1b"]

test "keys that enter nothing never change the interview, even for a moment" (choices: List<u8>) {
  var desk = Desk(samples.farming_family())
  _ = desk.press("c{escape}")
  closed = desk.state.interview
  _ = desk.press(each("h", "\r", "ar", "ao", "at", "as", "ae", "ab", "al"))
  for choice in choices.first_items(12) {
    expect desk.state.interview == closed
    if desk.state.screen is :form(_) { _ = desk.press(idle_keys[choice % idle_keys.size]) }
  }

  expect desk.state.interview == closed
}

test "each screen lists its keys on one line" {
  var desk = desk_with_questions()
  expect line_with(desk.press(""), "quit")
    == "a add enter edit d delete h household r rice s summary $ dollars q quit"
  expect line_with(desk.press("$"), "quit")
    == "a add enter edit d delete h household r rice s summary $ riel q quit"
  expect line_with(desk.press("\r"), "back") == "enter next ↑↓ move escape back"
  expect line_with(desk.press("{escape}?\r"), "cancel").contains("enter save escape cancel")
}

const entries = [
  "ar", "ao", "at", "as", "ae", "ab", "al", "h", "r", "?", "s", "c", "dy", "e", "y", " ", "1", "2",
  "5", "\r", "\r\r\r", "\x1b[A", "\x1b[B", "\x1b[F", "\x1b[6~", "\x1b[3~", "\x1b", "\t", "0\r",
  "12\r", "$5\r", "900r/kg\r", "same\r", "nov-feb\r", "tang 24\r", "1000000 t\r", "$",
]

test "no keys break the form, or close it with a question open" (
  choices: List<u8>,
  columns: u8,
  rows: u8,
) {
  var desk = desk_with_questions()
  desk.session.resize((columns % 100 + 1, rows % 40 + 1))
  for choice in choices.first_items(60) {
    _ = desk.press(entries[choice % entries.size])
    expect not desk.state.interview.is_closed or desk.state.interview.open_questions().is_empty()
  }
}
