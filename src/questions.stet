// What the officer should ask when the family's stories don't agree.
import ./activity { Activity, Id, Portion }
import ./balance { Balance }
import ./calendar { InPoorYear, Month, Year, months_text }
import ./cash
import ./harvest { Harvest }
import ./household { Household }
import ./in_hand
import ./loan { Interest, Loan, interest_text }
import ./measure { Measure, Price }
import ./money { Rate, riel_text }
import ./outlook { Outlook }
import ./rice
import ./rice_gaps { Gap }
import ./weight { Milligrams, gram, in_milligrams, kilogram, milligram, weight_text }

// A question holds the figures that raised it, so an answer doesn't outlive them. They're
// saved with the answer.
pub type Question =
  | activity(Id, name: Text, Doubt)
  | household(HouseholdDoubt)
  // These two are never raised. Only the answers of older files have them.
  | about(activity: Text, Doubt)
  | also_about(activity: Text, Doubt, earlier: Size)

pub fn Question.activity_id(self) -> Id? {
  if self is :activity(id, _, _) { id } else { none }
}

pub fn Question.reads_as(self, name: Str, doubt: Doubt) -> Bool {
  self is :activity(_, own_name, own_doubt) and own_name == name and own_doubt == doubt
}

pub type Doubt =
  | overdrawn(Balance<Milligrams>)
  | unaccounted(Balance<Milligrams>)
  | no_amount
  | no_price
  | odd_rice_price(riel_a_kg: i128, at_market: i128)
  | loses_money(income: i128, costs: i128)
  | poor_year_unasked
  | poor_year_better
  | entered_twice
  | kept_food_lost(weight: Milligrams)
  | high_interest(Interest)
  // This is never raised. Only the answers of older files have it.
  | also_overdrawn(Balance<Milligrams>, earlier: Size)
  | free_rice(weight: Milligrams)

pub type HouseholdDoubt =
  | rice_overdrawn(Balance<Milligrams>)
  | rice_left_over(kept_or_bought: Milligrams, eaten: Milligrams)
  | no_meals
  | odd_meals(grams_a_day: i128)
  | overspent(income: i128, outgoings: i128)
  | underspent(income: i128, outgoings: i128)
  | no_market_price
  | rice_runs_out(Gap)
  | cash_runs_out(Month, shortfall: i128)
  | poor_rice_runs_out(Gap)

// Figures from memory are rough, so small gaps raise no question. Overdrawn produce has no margin.
const unaccounted_percent = 10
const rice_left_over_percent = 25
const overspent_percent = 10
const underspent_percent = 100
const odd_price_factor = 5
const fewest_grams_a_day = 200
const most_grams_a_day = 800
const most_interest: Interest = 5

fn exceeds_by(amount: i128, other: i128, percent: Int) -> Bool {
  amount * 100 > other * (100 + percent)
}

fn poor_year_doubt<T>(answer: InPoorYear<T>, is_better: Bool) -> Doubt? {
  if answer is :unasked { :poor_year_unasked } else if is_better { :poor_year_better } else { none }
}

// A price that's far from the market's usually has the wrong currency or the wrong unit.
fn rice_price_doubt(unit: Measure, price: Price, family: Household) -> Doubt? {
  (paid, at_market) =
    (unit.value(kilogram, price, family.rate), family.rice_price.in_riel(family.rate))
  is_odd = paid > at_market * odd_price_factor or paid * odd_price_factor < at_market
  if is_odd { :odd_rice_price(paid, at_market) } else { none }
}

fn sale_doubt(crop: Harvest, family: Household) -> Doubt? {
  if crop.sold.count == 0 { return none }
  if crop.price.amount.is_zero() { return :no_price }
  if crop.is_rice { rice_price_doubt(crop.measure, crop.price, family) } else { none }
}

fn purchase_doubt(portion: Portion, price: Price, family: Household) -> Doubt? {
  if not price.amount.is_zero() { return rice_price_doubt(portion.measure, price, family) }
  if portion.quantity.count == 0 { none } else { :free_rice(in_milligrams(portion.yearly())) }
}

fn unaccounted_doubt(crop: Harvest) -> Doubt? {
  (used, harvested) = (balance.of_harvest(crop).used, crop.harvested_in(:normal))
  if (harvested - used) * 100 <= harvested * unaccounted_percent { return none }
  :unaccounted(balance.for_question(Balance { used, available: harvested }))
}

// Rice that's lost needs no question, since the rice store shows it and it's costed.
fn kept_food_doubt(crop: Harvest) -> Doubt? {
  lost = crop.kept_lost_in(:poor)
  if lost > 0 and not crop.is_rice { :kept_food_lost(in_milligrams(lost)) } else { none }
}

fn loss_doubt(subject: Activity, rate: Rate) -> Doubt? {
  (income, costs) =
    (cash.income(subject, :normal, rate).yearly, cash.outgoings(subject, :normal, rate).yearly)
  if costs > income { :loses_money(income, costs) } else { none }
}

// A rate that's this high is often one for the year, or for the whole term.
fn interest_doubt(terms: Loan) -> Doubt? {
  if terms.interest > most_interest { :high_interest(terms.interest) } else { none }
}

fn lacks_amount(subject: Activity) -> Bool {
  subject.costs.any(cost => cost.amount.is_zero()) or match subject.terms {
    :harvest(crop) => crop.harvested.count == 0
    :takings(payment) | :spending(payment) =>
      Year.all.all(year => payment.amount_in(year).is_zero())
    :rice_eaten(portion) | :rice_bought(portion, _) => portion.quantity.count == 0
    :loan(terms) => terms.amount.is_zero()
  }
}

// Everything about one activity that looks like a slip, apart from overdrawn produce.
fn slips(subject: Activity, family: Household) -> List<Doubt> {
  doubts: List<Doubt?> = match subject.terms {
    :harvest(crop) => [
      unaccounted_doubt(crop),
      sale_doubt(crop, family),
      // A crop that feeds the family is worth growing at a loss of cash.
      if crop.kept.count == 0 { loss_doubt(subject, family.rate) } else { none },
      poor_year_doubt(crop.in_poor_year, crop.harvested_in(:poor) > crop.harvested_in(:normal)),
      kept_food_doubt(crop),
    ]
    :takings(payment) => [
      loss_doubt(subject, family.rate),
      poor_year_doubt(
        payment.in_poor_year,
        payment.amount_in(:poor).in_riel(family.rate) > payment.amount.in_riel(family.rate),
      ),
    ]
    :rice_bought(portion, price) => [purchase_doubt(portion, price, family)]
    :loan(terms) => [interest_doubt(terms)]
    :spending(_) | :rice_eaten(_) => []
  }

  var found = doubts.filter_map(doubt => doubt)
  if lacks_amount(subject) { found.push(:no_amount) }
  found
}

fn slip_questions(family: Household) -> List<Question> {
  var raised = List<Question>()
  for at, subject in family.activities {
    var doubts = slips(subject, family)
    if family.activities[..at].any(other => subject.repeats(other)) { doubts.push(:entered_twice) }
    for doubt in doubts { raised.push(:activity(subject.id, subject.name, doubt)) }
  }

  raised
}

fn meal_doubts(family: Household) -> List<HouseholdDoubt> {
  eaten = rice.moved(family, :eaten, :normal).yearly
  if eaten == 0 { return [:no_meals] }

  var doubts = List<HouseholdDoubt>()
  grams_a_day = eaten / (gram * 365 * family.people)
  if not (fewest_grams_a_day <= grams_a_day <= most_grams_a_day) {
    doubts.push(:odd_meals(grams_a_day))
  }

  to_eat = rice.kept(family) + rice.moved(family, :bought, :normal).yearly
  if exceeds_by(to_eat, eaten, rice_left_over_percent) {
    doubts.push(:rice_left_over(in_milligrams(to_eat), in_milligrams(eaten)))
  }

  doubts
}

fn cash_doubt(normal: Outlook) -> HouseholdDoubt? {
  income = normal.income.yearly
  outgoings = normal.outgoings.yearly + normal.repaid.yearly - normal.borrowed.yearly
  if exceeds_by(outgoings, income, overspent_percent) { return :overspent(income, outgoings) }
  if exceeds_by(income, outgoings, underspent_percent) {
    :underspent(income, outgoings)
  } else {
    none
  }
}

fn shortfall_doubt(family: Household, normal: Outlook) -> HouseholdDoubt? {
  held = try in_hand.of(family, normal)
  :cash_runs_out(try held.runs_out, -held.lowest)
}

spec fn gives(figures: Balance<Milligrams>, used: Int, available: Int) -> Bool {
  i128(figures.used) == used / milligram and i128(figures.available) == available / milligram
}

spec fn is_overdrawn(subject: Activity) -> Bool {
  subject.terms is :harvest(crop) and balance.uses_too_much(crop)
}

// Whether the question is about this very harvest, with the name and the figures that it has now.
pub spec fn is_about_harvest(question: Question, subject: Activity) -> Bool {
  subject.terms is :harvest(crop)
    and question is :activity(id, name, :overdrawn(figures))
    and id == subject.id
    and name == subject.name
    and gives(figures, balance.harvest_used(crop), balance.harvest_available(crop))
}

spec fn is_about_rice(question: Question, family: Household) -> Bool {
  question is :household(:rice_overdrawn(figures))
    and gives(figures, balance.rice_used(family), balance.rice_available(family))
}

// Whether these questions ask about every story that uses more produce than the family had.
pub spec fn covers_overdrawn(asked: [Question], family: Household) -> Bool {
  (if balance.uses_too_much_rice(family) {
    any question in asked { is_about_rice(question, family) }
  } else {
    true
  })
    and every subject in family.activities {
      if is_overdrawn(subject) {
        any question in asked { is_about_harvest(question, subject) }
      }
    }
}

fn overdraft_question(subject: Activity) -> Question? {
  claim (result is not none) == is_overdrawn(subject)
  claim if result is some(question) { is_about_harvest(question, subject) }

  :harvest(crop) = subject.terms else return none
  figures = balance.of_harvest(crop)
  if figures.is_overdrawn() {
    :activity(subject.id, subject.name, :overdrawn(balance.for_question(figures)))
  } else {
    none
  }
}

fn overdrawn_questions(family: Household) -> List<Question> {
  claim covers_overdrawn(result, family)

  var raised = family.activities.filter_map(overdraft_question)
  all_rice = balance.of_rice(family)
  if all_rice.is_overdrawn() {
    raised.push(:household(:rice_overdrawn(balance.for_question(all_rice))))
  }

  raised
}

fn other_questions(family: Household) -> List<Question> {
  var raised = slip_questions(family)
  gaps = rice_gaps.hidden_in(family)
  if gaps.normal is some(gap) { raised.push(:household(:rice_runs_out(gap))) }
  if gaps.poor is some(gap) { raised.push(:household(:poor_rice_runs_out(gap))) }
  for doubt in meal_doubts(family) { raised.push(:household(doubt)) }
  if family.rice_price.is_zero() { raised.push(:household(:no_market_price)) }
  normal = Outlook(family, :normal)
  if cash_doubt(normal) is some(doubt) { raised.push(:household(doubt)) }
  if shortfall_doubt(family, normal) is some(doubt) { raised.push(:household(doubt)) }
  raised
}

// Overdrawn produce comes first, since it matters most.
pub fn raised_by(family: Household) -> List<Question> {
  claim covers_overdrawn(result, family)

  overdrawn_questions(family) + other_questions(family)
}

// Returns the position of the activity that raised a question. Several may have its name.
pub fn source_of(question: Question, family: Household) -> Size? {
  id = try question.activity_id()
  family.activities.find_where(subject => subject.id == id)
}

fn kg_text(saved: Milligrams) -> Text { weight_text(saved.in_specks()) }

fn Doubt.text(self) -> Text {
  match self {
    :overdrawn(produce) | :also_overdrawn(produce, _) => {
      "{kg_text(produce.used)} is sold, kept or set aside, but only "
        + "{kg_text(produce.available)} was harvested or in store. Where does the rest come "
        + "from?"
    }
    :unaccounted(produce) => {
      "{kg_text(produce.available)} is harvested, but only {kg_text(produce.used)} "
        + "is sold, kept or set aside. Where does the rest go?"
    }
    :no_amount => "an amount is still 0. What should it be?"
    :no_price => "some is sold, but it has no price. What does it fetch?"
    :free_rice(weight) => {
      "{kg_text(weight)} a year is bought at a price of 0. Is it a gift or pay, or is the price "
        + "missing?"
    }
    :odd_rice_price(paid, at_market) => {
      "the price comes to {riel_text(paid)} a kg, and rice is {riel_text(at_market)} at the "
        + "market. Are the currency and the unit right?"
    }
    :loses_money(income, costs) => {
      "it costs {riel_text(costs)} a year and brings in {riel_text(income)}. Why do they "
        + "keep it up?"
    }
    :poor_year_unasked => {
      "what does it bring in a poor year? Until that's entered, it counts as the same."
    }
    :poor_year_better => "it brings more in a poor year than in a normal one. Is that so?"
    :entered_twice => "it's entered twice with the same figures. Are there really two?"
    :kept_food_lost(weight) => {
      "a poor year loses {kg_text(weight)} of what's kept to eat. How does the family replace "
        + "it? Food that's bought instead belongs in a poor year's spending."
    }
    :high_interest(interest) =>
      "the interest is {interest_text(interest)} a month. Is that really by the month?"
  }
}

fn gap_text(gap: Gap) -> Text {
  "once milled, {kg_text(gap.lacking)} is lacking in {months_text(gap.months)}, counting from the "
    + "main harvest with only what's left in store. What does the family eat then?"
}

fn HouseholdDoubt.text(self) -> Text {
  match self {
    :rice_overdrawn(total) => {
      "Rice: once milled, {kg_text(total.used)} is sold, eaten or set aside, but only "
        + "{kg_text(total.available)} was harvested, bought or in store. Where does the rest "
        + `come from? Bought rice must be entered as "Rice bought", and taken out of other `
        + "spending."
    }
    :rice_left_over(to_eat, eaten) => {
      "Rice: once milled, {kg_text(to_eat)} is kept or bought, but meals come to "
        + "{kg_text(eaten)}. Is the rest sold, or fed to animals?"
    }
    :rice_runs_out(gap) => "Rice: {gap_text(gap)}"
    :poor_rice_runs_out(gap) => "Rice: in a poor year, {gap_text(gap)}"
    :no_meals => "Rice: no meals are entered. How much rice does the family eat?"
    :no_market_price =>
      "Rice: its price at the market is 0. What would a kg cost if they had to buy it?"
    :odd_meals(grams) => {
      "Rice: meals come to {money.with_commas(grams)} g a day for each person, where "
        + "{fewest_grams_a_day} to {most_grams_a_day} is usual. Who eats here, and how much?"
    }
    :overspent(income, outgoings) => {
      "Cash: {riel_text(outgoings)} goes out in a normal year, but only {riel_text(income)} "
        + "comes in. Is there other income, or a loan?"
    }
    :underspent(income, outgoings) => {
      "Cash: {riel_text(income)} comes in over a normal year, but only "
        + "{riel_text(outgoings)} goes out. Is the rest saved, or is some spending missing?"
    }
    :cash_runs_out(month, shortfall) => {
      "Cash: in a normal year it runs out in {month.full_name}, and is up to "
        + "{riel_text(shortfall)} short. How does the family get through? Does it have other "
        + "savings or loans?"
    }
  }
}

pub fn Question.text(self) -> Text {
  match self {
    :activity(_, name, doubt) | :about(name, doubt) | :also_about(name, doubt, _) =>
      "{name}: {doubt.text()}"
    :household(doubt) => doubt.text()
  }
}

// The words for one of these questions. Those that would read the same are numbered.
pub fn text_at(raised: [Question], at: Size) -> Text {
  :activity(_, name, doubt) = raised[at] else return raised[at].text()
  earlier = raised[..at].count(other => other.reads_as(name, doubt))
  if earlier == 0 { return raised[at].text() }
  "{name}: for number {earlier + 1} of these too, {doubt.text()}"
}
