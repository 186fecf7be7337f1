import ./loan { Loan }
import ./money { with_commas }
import ./samples {
  Variation, amount, cents_in, farming_family, household_of, june_loan, older_debt, working_family,
}

fn closed_summary(family: Household) -> Text {
  var finished = Interview(family)
  for question in finished.questions() { finished.answer(question, "They're sure.") }
  expect finished.close()
  of(finished).text()
}

test "the summary begins with the lean months of both years" {
  expect closed_summary(farming_family()).starts_with("""
    Sok · 5 people · $1 = 4,000r

    Lean months
    Normal year: Jun-Nov
      To save or borrow: 1,381,000r ($345), to cover Jun-Nov
      The year ends 465,000r ($116) ahead
    Poor year: all year
      To save or borrow: 2,004,375r ($501), to cover all year
      Rice is short by 171.75 kg, in Aug-Oct
      The year ends 2,004,375r ($501) behind
    """)
}

test "each month has its figures, a bar and the reason that it's lean" {
  lines = closed_summary(farming_family()).lines().map(line => Text(line))
  expect lines.has("Jan   1,860,000    457,000  1,403,000          │████████")
  expect lines.has("Jun           -    210,000   -210,000        ▒▒│         lean: cash")
  expect lines.has("Oct           -    430,125    -430,125       ▒▒▒│         lean: cash, rice")
}

test "what's kept is listed by weight, apart from the cash" {
  expect closed_summary(farming_family()).ends_with("""
    Cash for the year, in riel
                       Normal in  Normal out    Poor in   Poor out
    Wet rice           1,320,000           -          -          -
    Noodle stall       3,240,000   1,540,000  2,520,000  1,540,000
    Food                       -   2,555,000          -  2,555,000
    Extra rice to buy          -           -          -    429,375
    All                4,560,000   4,095,000  2,520,000  4,524,375

    Produce in a normal year, in kg as harvested
              Harvested   Sold   Kept  Seed etc.
    Wet rice      3,000  1,200  1,600        200
    What's kept for the family isn't counted as cash.

    Rice, in kg once milled
                 Harvested  Bought  Sold  Seed etc.  Eaten
    Normal year      1,920       -   768        128  1,004
    Poor year          960       -     -        128  1,004

    """)
}

test "a long name leaves each figure under its heading" {
  var family = farming_family()
  family.activities[3].name = "Fish, vegetables, salt and cooking oil"
  expect closed_summary(family).contains("""
                       Normal in  Normal out    Poor in   Poor out
    Wet rice           1,320,000           -          -          -
    Noodle stall       3,240,000   1,540,000  2,520,000  1,540,000
    Fish, vegetables, salt and cooking oil
                               -   2,555,000          -  2,555,000
    """)
}

test "an open interview's summary is a draft, and questions come with their answers" {
  draft = of(Interview(household_of([]))).text()
  expect draft.contains("Draft: the interview is open, with 1 question to ask.")
  expect draft.ends_with("does the family eat?\n  Not answered\n")
  expect closed_summary(household_of([])).ends_with("eat?\n  Answer: They're sure.\n")
}

test "any household has a summary that's safe to print" (family: Household) {
  expect closed_summary(family).bytes.all(byte => byte >= ' ' or byte == '\n')
}

// The proofs stop at an Outlook and at each activity's cash. These tests go from there to paper.
fn printed(family: Household, shown: Currency = :riel) -> List<Text> {
  of(Interview(family), shown).text().lines().map(line => line.words().list().join(" "))
}

// The lines from this one on.
fn from(lines: [Text], start: Str) -> List<Text> {
  at = lines.find_where(line => line.starts_with(start)) else panic("no line begins with {start}")
  copy lines[at..]
}

fn row(name: Str, figures: [i128]) -> Text { "{name} {figures.map(figure).join(" ")}" }

test "the printed months are the household's, and each lean one says why" (variation: Variation) {
  lines = printed(variation.family())
  for year in Year.all {
    (outlook, rows) = (Outlook(variation.family(), year), from(lines, "{year.title}, in riel"))
    for at, month in Month.all {
      (income, outgoings) = (outlook.income.months[at], outlook.outgoings.months[at])
      line = rows[at + 2]
      expect line.starts_with(row(month.label(), [income, outgoings, income - outgoings]) + " ")
      expect line.contains("cash") == (outgoings > income)
      expect line.contains("▒") == (outgoings > income)
        and line.contains("█") == (income > outgoings)
      expect line.contains("rice") == (outlook.rice_short[at] > 0)
    }

    (income, outgoings) = (outlook.income.yearly, outlook.outgoings.yearly)
    expect rows[14] == row("Year", [income, outgoings, income - outgoings])
  }
}

test "the findings are each year's own, in dollars at the household's rate" (variation: Variation) {
  (family, rate) = (variation.family(), variation.rate)
  var expected = List<Text>()
  for year in Year.all {
    outlook = Outlook(family, year)
    expected.push("{year.title}: {months_text(outlook.lean_months())}")
    if outlook.hardest_stretch() is some(stretch) {
      months = months_text(calendar.months_between(stretch.first, stretch.last))
      expected.push("To save or borrow: {total_text(stretch.shortfall, rate)}, to cover {months}")
    }

    short = outlook.rice_short
    if short.sum() > 0 {
      months = months_text(Month.all.filter(month => short[Int(month)] > 0))
      expected.push("Rice is short by {weight_text(short.sum())}, in {months}")
    }

    left = outlook.income.yearly - outlook.outgoings.yearly
    expected.push(
      "The year ends {total_text(left.abs(), rate)} {if left < 0 { "behind" } else { "ahead" }}"
    )
  }

  expect from(printed(family), "Lean months")[1..expected.size + 2] == expected + [""]
}

fn read_figure(word: Str) -> Int {
  if word == "-" {
    0
  } else {
    word.replace(",", "").to_int() else panic("{word} isn't a figure")
  }
}

test "each activity's printed cash is its own, and the columns add up" (variation: Variation) {
  family = variation.family()
  lines = from(printed(family), "Cash for the year")
  rows = lines[2..lines.find("") else panic("a blank line ends the table")]
  for activity in family.activities {
    figures = Year.all.flat_map(year => {
      both: List<i128> = [
        cash.income(activity, year, family.rate).yearly,
        cash.outgoings(activity, year, family.rate).yearly,
      ]
      both
    })

    expect rows.has(row(activity.name, figures)) == figures.any(riel => riel > 0)
  }

  cells = rows.map(line => line.words().list().last_items(4).map(read_figure))
  for column in 0..4 {
    expect cells[..cells.size - 1].sum(figures => figures[column]) == cells[cells.size - 1][column]
  }
}

// The working family's summary, with savings of 200,000r and this loan.
fn with_loan(terms: Loan) -> List<Text> { printed(working_family("200,000r", [terms])) }

// A year's line of lean months, and the findings below it.
fn findings(lines: [Text], year: Year) -> List<Text> {
  rest = from(lines, "{year.title}:")
  end = rest.find_where(line => line.starts_with("The year ends")) else panic("it has an end")
  copy rest[..end + 1]
}

test "of two months that need as much saved or borrowed, the first is named" {
  family = household_of([
    samples.spending("School", "100,000r", samples.monthly("mar, sep")),
    samples.takings("Wages", "200,000r", samples.monthly("jun, dec")),
  ])
  expect findings(printed(family), :normal)[..2]
    == ["Normal year: Mar, Sep", "To save or borrow: 100,000r ($25), to cover Mar"]
}

// The months of a normal year that give this reason.
fn lean_for(lines: [Text], reason: Str) -> Text {
  rows = from(lines, "Normal year, in riel")[2..]
  months_text(Month.all.filter(month => rows[Int(month)].ends_with("lean: {reason}")))
}

test "repayments make months lean and lower the year's end, and the rest is before loans" {
  lines = with_loan(june_loan(:equal_parts))
  expect findings(lines, :normal) == [
    "Normal year: Jun-Nov",
    "To save or borrow: 1,500,000r ($375) before loans, to cover Jun-Aug",
    "Cash runs out in August; lowest in November, at -560,000r (-$140)",
    "The year ends 1,337,000r ($334) ahead",
  ]
  expect lean_for(lines, "cash") == "Jun-Aug" and lean_for(lines, "loan") == "Sep-Nov"
  expect from(lines, "Normal year, in riel")[14] == "Year 9,200,000 7,800,000 1,400,000"
  expect from(lines, "Loans over")[1..3]
    == ["Borrowed Repaid Interest Still owed", "Bank 1,200,000 1,263,000 63,000 -"]
}

test "a loan that's repaid in December makes only a poor year leaner" {
  (terms, in_poor_year) =
    each((june_loan(:interest_monthly), "Jun-Dec"), (june_loan(:all_at_end), "Jun-Aug, Dec"))
  lines = with_loan(terms)
  expect lines.has("Normal year: Jun-Aug") and lines.has("Poor year: {in_poor_year}")
  expect findings(lines, :normal).has("The year ends 1,292,000r ($323) ahead")
}

test "a month is lean for a loan even if it's taken again in that month" {
  lines = with_loan(Loan { ..samples.november_loan(), term: 12, repaying: :all_at_end })
  expect lean_for(lines, "loan") == "Nov"
  expect findings(lines, :normal).has("The year ends 1,250,000r ($313) ahead")
}

test "an older debt is only repaid, and may still be owed afterwards" {
  lines = with_loan(older_debt(:equal_parts))
  expect lines.has("Normal year: Jan-Nov")
  expect findings(lines, :normal).has("The year ends 4,465,600r ($1,116) behind")
  expect lines.has("Bank - 5,865,600 1,065,600 4,800,000")
  expect with_loan(older_debt(:all_at_end)).has("Bank - - - 9,600,000")
}

test "a repayment that's just met doesn't make a month lean, and one riel more does" {
  (owed, lean) = each(("100,000r", "none"), ("100,001r", "Mar"))
  expect lean_for(with_loan(Loan { taken: :earlier, amount: amount(owed), term: 1 }), "loan")
    == lean
}

test "a month may be lean for both a loan and rice" {
  var family = working_family(none, [june_loan(:equal_parts)])
  family.activities.push(samples.eating(11))
  lines = printed(family)
  expect lean_for(lines, "loan, rice") == "Sep-Nov" and lean_for(lines, "cash, rice") == "Jun-Aug"
  expect lean_for(lines, "rice") == "Dec-May"
}

test "the cash in hand has a table from the first month" {
  expect closed_summary(working_family("200,000r", [june_loan(:equal_parts)])).contains("""
    Cash in hand at each month's end in a normal year, in riel
             Left over   Borrowed   Repaid    In hand
    Savings                                   200,000
    Mar        100,000          -        -    300,000
    Apr        100,000          -        -    400,000
    May        100,000          -        -    500,000
    Jun       -500,000  1,200,000        -  1,200,000
    Jul       -500,000          -  218,000    482,000
    Aug       -500,000          -  215,000   -233,000
    Sep        100,000          -  212,000   -345,000
    Oct        100,000          -  209,000   -454,000
    Nov        100,000          -  206,000   -560,000
    Dec      2,100,000          -  203,000  1,337,000
    Jan        100,000          -        -  1,437,000
    Feb        100,000          -        -  1,537,000
    """)
}

test "savings carry a family through months that are still lean" {
  lines = printed(working_family("$300"))
  expect findings(lines, :normal) == [
    "Normal year: Jun-Aug",
    "To save or borrow: 1,500,000r ($375), to cover Jun-Aug",
    "Cash lasts; lowest in August, at 0r ($0)",
    "The year ends 1,400,000r ($350) ahead",
  ]
  expect findings(lines, :poor)
    .has("Cash runs out in August; lowest in August, at -600,000r (-$150)")
  expect from(lines, "Cash in hand at each month's end in a normal")[8] == "Aug -500,000 - - 0"
  expect from(lines, "Cash in hand at each month's end in a poor")[8] == "Aug -600,000 - - -600,000"
  expect not lines.any(line => line.contains("Loans"))
}

test "the months that end below 0 stand out, even if they aren't lean" {
  lines = of(Interview(working_family("200,000r"))).lines
  start = lines.find_where(line => line.text.starts_with("Savings")) else panic("it has a table")
  marked = lines[start + 1..start + 13].filter(line => line.tone is :alert)
  expect marked.map(line => Text(line.text[..3])) == ["Jul", "Aug", "Sep", "Oct", "Nov"]
}

test "two loans are counted together" {
  lines = printed(samples.twice_indebted_family())
  expect lean_for(lines, "loan") == "Mar-Apr" and lean_for(lines, "cash") == "Jun-Aug"
  expect findings(lines, :normal)[2..]
    == ["Cash lasts; lowest in August, at 0r ($0)", "The year ends 892,000r ($223) ahead"]
}

test "savings that weren't asked are marked, once a loan brings the tables" {
  expect printed(working_family(none, [june_loan(:all_at_end)]))
      .count(line => line == "Savings not asked")
    == 2
  expect printed(working_family("0")).count(line => line == "Savings 0") == 2
}

test "the printed cash in hand adds up from row to row" (
  variation: Variation,
  loans: List<Loan>,
  first_month: Month,
  savings: money.Money,
) {
  var family = Household { ..variation.family(), first_month, savings }
  for terms in loans.first_items(3) { family.activities.push(samples.borrowing(terms)) }
  lines = printed(family)
  for year in Year.all {
    outlook = Outlook(family, year)
    rows = from(lines, "Cash in hand at each month's end in a {year.name}")
    var riel = savings.in_riel(family.rate)
    expect rows[2] == "Savings {with_commas(riel)}"
    for step in 0..12 {
      month = first_month.plus(step)
      (left, at) = (outlook.left_over(month), Int(month))
      (borrowed, repaid) = (outlook.borrowed.months[at], outlook.repaid.months[at])
      riel += left + borrowed - repaid
      expect rows[step + 3] == "{row(month.label(), [left, borrowed, repaid])} {with_commas(riel)}"
    }
  }
}

test "the months are shown in dollars, and the findings are as they were" {
  lines = printed(working_family("200,000r"), :dollars)
  (normal, poor) = (from(lines, "Normal year, in dollars"), from(lines, "Poor year, in dollars"))
  expect normal[2] == "Jan 150.00 125.00 25.00 │█"
  expect normal[8] == "Jul 150.00 275.00 -125.00 ▒▒│ lean: cash"
  expect normal[13] == "Dec 650.00 125.00 525.00 │████████"
  expect normal[14] == "Year 2,300.00 1,950.00 350.00"
  expect poor[2] == "Jan 125.00 125.00 - │" and poor[14] == "Year 1,750.00 1,950.00 -200.00"
  expect findings(lines, :normal).has("To save or borrow: 1,500,000r ($375), to cover Jun-Aug")
}

test "the cash in hand is shown in dollars, and its question and answer are as they were" {
  var answered = Interview(working_family("200,000r"))
  for question in answered.questions() { answered.answer(question, "Her mother helps") }
  page = of(answered, :dollars).text()
  expect page.contains("""
    Cash in hand at each month's end in a normal year, in dollars
             Left over  Borrowed  Repaid  In hand
    Savings                                 50.00
    Mar          25.00         -       -    75.00
    Apr          25.00         -       -   100.00
    May          25.00         -       -   125.00
    Jun        -125.00         -       -     0.00
    Jul        -125.00         -       -  -125.00
    Aug        -125.00         -       -  -250.00
    """)
  asked = page.cut_text("Cash: in a normal year").1 else panic("it's asked")
  expect asked.contains("July") and asked.contains("1,000,000r")
  expect asked.contains("Answer: Her mother helps") and not page.contains("Not answered")
}

test "a loan is listed in dollars" {
  lines = printed(working_family("200,000r", [june_loan(:equal_parts)]), :dollars)
  expect from(lines, "Loans over the twelve months, in dollars")[2] == "Bank 300.00 315.75 15.75 -"
}

test "the summary's figures are rounded to the cent at the household's rate" {
  (rate, spent, shown) = each<(money.Rate, Str, Str)>(
    (4100, "10,000r", "2.44"),
    (4100, "$50", "50.00"),
    (4000, "10,020r", "2.51"),
  )

  food = samples.spending("Food", spent, samples.monthly("apr"))
  lines = printed(Household { ..household_of([food]), rate }, :dollars)
  expect from(lines, "Apr")[0].starts_with("Apr - {shown} -{shown} ")
  expect lines.has("Year - {shown} -{shown}") and lines.has("Food - {shown} - {shown}")
}

test "a month that's short by one riel is still shown as short in dollars" {
  var family = working_family("0")
  family.activities.push(samples.spending("Fee", "100,001r", samples.monthly("mar")))
  lines = printed(family, :dollars)
  expect lines.has("Mar 150.00 150.00 -0.00 ▒│ lean: cash") and lines.has("Mar -0.00 - - -0.00")
}

fn indebted(variation: Variation, loans: [Loan], first_month: Month) -> Household {
  var family = Household { ..variation.family(), first_month, savings: amount("$20 + 500r") }
  for terms in loans.first_items(3) { family.activities.push(samples.borrowing(terms)) }
  family
}

test "dollars change each money table's heading and figures, and nothing else" (
  variation: Variation,
  loans: List<Loan>,
  first_month: Month,
) {
  asked = Interview(indebted(variation, loans, first_month))
  (in_riel, in_dollars) = (of(asked, :riel).lines, of(asked, :dollars).lines)
  expect in_riel.map(line => line.tone) == in_dollars.map(line => line.tone)
  var is_money = false
  for at, line in in_riel {
    if line.tone is :heading { is_money = line.text.ends_with(", in riel") }
    if not is_money {
      expect in_dollars[at] == line
      continue
    }

    (before, after) = (line.text.words().list(), in_dollars[at].text.words().list())
    expect before.size == after.size
    for place, word in before {
      if word.replace(",", "").to_int() is some(riel) {
        error = (cents_in(after[place]) * variation.rate - riel * 100).abs()

        // What an older debt still owes may be a cent from its nearest cent.
        is_owed = before[0] == "Bank" and place == 4
        expect if is_owed { 2 * error <= 3 * variation.rate } else { error < variation.rate }
        expect after[place].starts_with("-") == (riel < 0)
      } else {
        expect after[place] == word.replace("riel", "dollars")
      }
    }
  }
}

// A column of so many rows below a table's headings, in cents.
fn cents_below(lines: [Text], title: Str, rows: Int, column: Int) -> List<Int> {
  from(lines, title)[2..]
    .filter(line => not line.starts_with("Savings"))
    .first_items(rows)
    .map(line => cents_in(line.words().list()[column]))
}

test "the months in dollars add up to their year, and are the same in both tables" (
  variation: Variation,
  first_month: Month,
) {
  lines = printed(indebted(variation, [samples.november_loan()], first_month), :dollars)
  for year in Year.all {
    columns = [1, 2, 3].map(column => cents_below(lines, "{year.title}, in dollars", 13, column))
    expect columns.all(cents => cents[..12].sum() == cents[12])
    title = "Cash in hand at each month's end in a {year.name}"
    expect cents_below(lines, title, 12, 1)
      == List.filled_by(12, step => columns[2][Int(first_month.plus(step))])
    expect [cents_below(lines, title, 12, 3).sum()] == cents_below(lines, "Loans over", 1, 2)
  }
}
