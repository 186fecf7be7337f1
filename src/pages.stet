// The pages of the interview: which fields each has, and how the officer asks for them.
import ./activity { Activity, Cost, Payment, Portion }
import ./calendar { InPoorYear, Rhythm, Timing }
import ./form { Form }
import ./harvest { Harvest }
import ./household { Household }
import ./loan { Loan, Repaying, longest_term, longest_yearly_term }
import ./money
import ./typed { Refusal }

pub fn household_page(edit page: Form, edit family: Household) {
  page.ask_name("Household", "Who is the head of the household?", edit family.name)
  page.ask_name("Village", "Which village do they live in?", edit family.village)
  page.ask(
    "People",
    "How many people usually eat here, counting children?",
    edit family.people,
    people => "{people}",
    entered => typed.whole_number_in(entered, 1, 99),
  )
  page.ask(
    "Riel to $1",
    "How many riel does a dollar change for here?",
    edit family.rate,
    rate => rate.with_commas(),
    entered => typed.whole_number_in(entered, 1000, 10_000),
  )
  page.ask(
    "Milling yield",
    "How many kg of rice does the mill give back for 100 kg of paddy?",
    edit family.milling,
    milling => "{milling}%",
    entered => typed.whole_number_in(typed.trim(entered).trim_suffix("%"), 40, 80),
  )
  page.ask_money(
    "Rice price a kg",
    "What does a kg of milled rice cost when they have to buy it?",
    edit family.rice_price,
  )
  page.ask_month(
    "First month",
    "From which month should their cash be followed?",
    edit family.first_month,
  )
  page.ask(
    "Savings",
    "What have they saved at the start of {family.first_month.full_name}? (20000r, $5, 0 or not asked)",
    edit family.savings,
    shown => if shown is some(amount) { amount.text() } else { "not asked" },
    entered => if typed.normalize(entered) == "not asked" { none } else { money.parse(entered) },
  )
}

const rhythm_names = ["day", "market or work day", "week", "month", "harvest or occasion"]
const rhythm_defaults: [Rhythm; 5] = [:day, :market_day(8), :week, :month, :occasion(1)]

table rhythm_position(rhythm: Rhythm) -> Size {
  :day           => 0
  :market_day(_) => 1
  :week          => 2
  :month         => 3
  :occasion(_)   => 4
}

fn each_time(timing: Timing) -> Text {
  if timing.rhythm is :occasion(1) { return "in all" }
  "each {rhythm_names[rhythm_position(timing.rhythm)]}"
}

fn ask_timing(edit page: Form, edit timing: Timing) {
  prompt = "How does the family count it? By the..."
  if page.choose("Counted by the", prompt, rhythm_names, rhythm_position(timing.rhythm))
      is some(at) {
    timing.rhythm = rhythm_defaults[at]
  }

  match edit timing.rhythm {
    :market_day(days) => page.ask(
      "Days a month",
      "On how many days a month?",
      edit days,
      shown => "{shown}",
      entered => typed.whole_number_in(entered, 1, 31),
    )
    :occasion(times) => page.ask(
      "Times a year",
      "How many times in a year?",
      edit times,
      shown => "{shown}",
      entered => typed.whole_number_in(entered, 1, 365),
    )
    :day | :week | :month => {}
  }

  page.ask_season("Months", "In which months?", edit timing.season)
}

fn is_same(entry: Str) -> Bool { typed.normalize(entry) == "same" }

fn ask_poor_year<T: Owned>(
  edit page: Form,
  prompt: Str,
  edit answer: InPoorYear<T>,
  show: fn(T) -> Text,
  parse: fn(Str) -> T fails Refusal,
) {
  page.ask(
    "In a poor year",
    "{prompt} (an amount, or same)",
    edit answer,
    shown => match shown {
      :unasked => "not asked"
      :same => "same"
      :instead(value) => show(value)
    },
    entered => if is_same(entered) { :same } else { :instead(parse(entered)) },
  )
}

fn ask_payment(edit page: Form, verb: Str, edit payment: Payment) {
  ask_timing(edit page, edit payment.timing)
  unit = each_time(payment.timing)
  page.ask_money("Amount", "How much {verb} {unit}?", edit payment.amount)
  ask_poor_year(
    edit page,
    "And {unit} in a poor year?",
    edit payment.in_poor_year,
    shown => shown.text(),
    money.parse,
  )
}

fn ask_sale(edit page: Form, edit crop: Harvest) {
  page.ask_price("What price does it fetch?", crop.measure, edit crop.price)
  page.ask(
    "Sold in",
    "In which months is it sold? (jan-feb, or same for as it's harvested)",
    edit crop.sale_season,
    shown => if shown is some(months) { calendar.months_text(months) } else { "as it's harvested" },
    entered => if is_same(entered) { none } else { calendar.parse_season(entered) },
  )
}

fn ask_harvest(edit page: Form, edit crop: Harvest) {
  page.ask_measure(edit crop.measure)
  ask_timing(edit page, edit crop.timing)
  (unit, when) = (crop.measure, each_time(crop.timing))
  produce = if crop.is_rice { "paddy" } else { "of it" }
  page.ask_quantity(
    "Harvested",
    "How much {produce} do they get {when}?",
    unit,
    edit crop.harvested,
  )
  ask_poor_year(
    edit page,
    "And {when} in a poor year?",
    edit crop.in_poor_year,
    shown => unit.quantity_text(shown),
    entered => unit.parse_quantity(entered),
  )
  page.ask_quantity(
    "Left in store",
    "How much is still in store from the year before?",
    unit,
    edit crop.stored,
  )
  page.ask_quantity("Kept to eat", "How much is kept for the family {when}?", unit, edit crop.kept)
  page.ask_quantity(
    "Seed, rent, gifts",
    "How much goes on seed, rent or gifts {when}?",
    unit,
    edit crop.set_aside,
  )
  page.ask_quantity("Sold", "How much is sold {when}?", unit, edit crop.sold)
  if crop.sold.count > 0 { ask_sale(edit page, edit crop) }
}

fn ask_portion(edit page: Form, verb: Str, edit portion: Portion) {
  current = if portion.is_milled { 0 } else { 1 }
  if page.choose("Rice", "Is it counted as milled rice or as paddy?", ["milled", "paddy"], current)
      is some(at) {
    portion.is_milled = at == 0
  }

  page.ask_measure(edit portion.measure)
  ask_timing(edit page, edit portion.timing)
  prompt = "How much does the whole family {verb} {each_time(portion.timing)}?"
  page.ask_quantity("Quantity", prompt, portion.measure, edit portion.quantity)
}

fn ask_taken(edit page: Form, edit terms: Loan) {
  current = if terms.taken is :earlier { 1 } else { 0 }
  choices = ["taken every year", "an older debt"]
  if page.choose("Kind", "What kind of loan is it?", choices, current) is some(at) {
    if at == 0 and terms.term > longest_yearly_term {
      fail Refusal {
        message: "A yearly loan runs for 1 to 12 months. Press Esc, and shorten the term.",
      }
    }

    terms.taken = if at == 0 { :yearly(:jan) } else { :earlier }
  }

  if terms.taken is :yearly(current_month) {
    var month = current_month
    page.ask_month("Taken in", "In which month do they get the money?", edit month)
    terms.taken = :yearly(month)
  }
}

fn ask_loan(edit page: Form, edit terms: Loan) {
  ask_taken(edit page, edit terms)
  (how_much, how_long, longest) = if terms.taken is :earlier {
    ("How much is still owed?", "How many months are left to go?", longest_term)
  } else {
    ("How much do they borrow?", "For how many months?", longest_yearly_term)
  }

  page.ask_money("Amount", how_much, edit terms.amount)
  page.ask(
    "Interest a month",
    "What is the interest, in percent a month?",
    edit terms.interest,
    loan.interest_text,
    loan.parse_interest,
  )
  page.ask(
    "Term in months",
    how_long,
    edit terms.term,
    shown => "{shown}",
    entered => typed.whole_number_in(entered, 1, longest),
  )
  ways = Repaying.all.map(way => way.title)
  if page.choose("Repaid", "How is it repaid?", ways, Int(terms.repaying)) is some(at) {
    terms.repaying = Repaying.all[at]
  }
}

fn ask_cost(edit page: Form, edit cost: Cost, activity_timing: Timing) {
  page.ask_name("Cost", "What is the cost for?", edit cost.name)
  current = if cost.own_timing is none { 0 } else { 1 }
  choices = ["with the activity", "at its own times"]
  if page.choose("Paid", "When is it paid?", choices, current) is some(at) {
    cost.own_timing = if at == 0 {
      none
    } else {
      Timing { ..activity_timing, rhythm: :occasion(1) }
    }
  }

  if edit cost.own_timing is some(timing) { ask_timing(edit page, edit timing) }
  unit = each_time(cost.own_timing else activity_timing)
  page.ask_money("Amount", "How much is paid {unit}?", edit cost.amount)
}

// A name that's typed in the last row becomes a new cost, whose rows take that row's place.
fn ask_costs(edit page: Form, edit subject: Activity) {
  timing = subject.timing()
  for at in 0..subject.costs.size {
    first_row = page.rows.size
    ask_cost(edit page, edit subject.costs[at], timing)
    page.group_as_cost(first_row, at)
  }

  var name = ""
  page.ask_name(
    "+ Add a cost",
    "What else does it cost? Name it, or press Enter to finish.",
    edit name,
  )
  if not name.is_empty() { subject.costs.push(Cost { name }) }
}

pub fn activity_page(edit page: Form, edit subject: Activity) {
  page.ask_name("Name", "What does the family call it?", edit subject.name)
  match edit subject.terms {
    :harvest(crop) => ask_harvest(edit page, edit crop)
    :takings(payment) => ask_payment(edit page, "is taken, before costs,", edit payment)
    :spending(payment) => ask_payment(edit page, "is spent", edit payment)
    :rice_eaten(portion) => ask_portion(edit page, "eat", edit portion)
    :rice_bought(portion, price) => {
      ask_portion(edit page, "get", edit portion)
      page.ask_price("What do they pay, or 0 if it's free?", portion.measure, edit price)
    }
    :loan(terms) => ask_loan(edit page, edit terms)
  }

  if subject.terms is :harvest(_) | :takings(_) { ask_costs(edit page, edit subject) }
}
