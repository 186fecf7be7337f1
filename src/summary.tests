import ./samples { farming_family, household_of }

fn closed_summary(family: Household) -> Text {
  var finished = Interview(family)
  for question in finished.questions() { finished.answer(question, "They're sure.") }
  expect finished.close()
  of(finished).text()
}

test "the summary begins with the lean months of both years" {
  expect closed_summary(farming_family()).starts_with("""
    Sok · 5 people · $1 = 4,000r

    Lean months
    Normal year: Jun-Nov
      To save or borrow: 1,381,000r ($345), to cover Jun-Nov
      The year ends 465,000r ($116) ahead
    Poor year: all year
      To save or borrow: 2,004,375r ($501), to cover all year
      Rice is short by 171.75 kg, in Aug-Oct
      The year ends 2,004,375r ($501) behind
    """)
}

test "each month has its figures, a bar and the reason that it's lean" {
  lines = closed_summary(farming_family()).lines().map(line => Text(line))
  expect lines.has("Jan   1,860,000    457,000  1,403,000          │████████")
  expect lines.has("Jun           -    210,000   -210,000        ▒▒│         lean: cash")
  expect lines.has("Oct           -    430,125    -430,125       ▒▒▒│         lean: cash, rice")
}

test "what's kept is listed by weight, apart from the cash" {
  expect closed_summary(farming_family()).ends_with("""
    Cash for the year, in riel
                       Normal in  Normal out    Poor in   Poor out
    Wet rice           1,320,000           -          -          -
    Noodle stall       3,240,000   1,540,000  2,520,000  1,540,000
    Food                       -   2,555,000          -  2,555,000
    Extra rice to buy          -           -          -    429,375
    All                4,560,000   4,095,000  2,520,000  4,524,375

    Produce in a normal year, in kg as harvested
              Harvested   Sold   Kept  Seed etc.
    Wet rice      3,000  1,200  1,600        200
    What's kept for the family isn't counted as cash.

    Rice, in kg once milled
                 Harvested  Bought  Sold  Seed etc.  Eaten
    Normal year      1,920       -   768        128  1,004
    Poor year          960       -     -        128  1,004

    """)
}

test "an open interview's summary is a draft, and questions come with their answers" {
  draft = of(Interview(household_of([]))).text()
  expect draft.contains("Draft: the interview is open, with 1 question to ask.")
  expect draft.ends_with("does the family eat?\n  Not answered\n")
  expect closed_summary(household_of([])).ends_with("eat?\n  Answer: They're sure.\n")
}

test "any household has a summary that's safe to print" (family: Household) {
  expect closed_summary(family).bytes.all(byte => byte >= ' ' or byte == '\n')
}
