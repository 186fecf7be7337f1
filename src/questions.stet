// What the officer should ask when the family's stories don't agree. This file says when a question
// is raised. Its parts have a question's saved shape, the claims on overdrawn produce, and the
// words.
part questions/saved, questions/overdrawn, questions/wording

import ./activity { Activity, Id, Portion }
import ./balance { Balance }
import ./calendar { InPoorYear, Month, Year, months_text }
import ./cash
import ./harvest { Harvest }
import ./household { Household }
import ./in_hand
import ./loan { Interest, Loan, interest_text }
import ./measure { Measure, Price }
import ./money { Rate, riel_text }
import ./outlook { Outlook }
import ./rice
import ./rice_gaps { Gap }
import ./weight { Milligrams, gram, in_milligrams, kilogram, milligram, weight_text }

// Figures from memory are rough, so small gaps raise no question. Overdrawn produce has no margin.
const unaccounted_percent = 10
const rice_left_over_percent = 25
const overspent_percent = 10
const underspent_percent = 100
const odd_price_factor = 5
const fewest_grams_a_day = 200
const most_grams_a_day = 800
const most_interest: Interest = 5

fn exceeds_by(amount: i128, other: i128, percent: Int) -> Bool {
  amount * 100 > other * (100 + percent)
}

fn poor_year_doubt<T>(answer: InPoorYear<T>, is_better: Bool) -> Doubt? {
  if answer is :unasked { :poor_year_unasked } else if is_better { :poor_year_better } else { none }
}

// A price that's far from the market's usually has the wrong currency or the wrong unit.
fn rice_price_doubt(unit: Measure, price: Price, family: Household) -> Doubt? {
  (paid, at_market) =
    (unit.value(kilogram, price, family.rate), family.rice_price.in_riel(family.rate))
  is_odd = paid > at_market * odd_price_factor or paid * odd_price_factor < at_market
  if is_odd { :odd_rice_price(paid, at_market) } else { none }
}

fn sale_doubt(crop: Harvest, family: Household) -> Doubt? {
  if crop.sold.count == 0 { return none }
  if crop.price.amount.is_zero() { return :no_price }
  if crop.is_rice { rice_price_doubt(crop.measure, crop.price, family) } else { none }
}

fn purchase_doubt(portion: Portion, price: Price, family: Household) -> Doubt? {
  if not price.amount.is_zero() { return rice_price_doubt(portion.measure, price, family) }
  if portion.quantity.count == 0 { none } else { :free_rice(in_milligrams(portion.yearly())) }
}

fn unaccounted_doubt(crop: Harvest) -> Doubt? {
  (used, harvested) = (balance.of_harvest(crop).used, crop.harvested_in(:normal))
  if (harvested - used) * 100 <= harvested * unaccounted_percent { return none }
  :unaccounted(balance.for_question(Balance { used, available: harvested }))
}

// Rice that's lost needs no question, since the rice store shows it and it's costed.
fn kept_food_doubt(crop: Harvest) -> Doubt? {
  lost = crop.kept_lost_in(:poor)
  if lost > 0 and not crop.is_rice { :kept_food_lost(in_milligrams(lost)) } else { none }
}

fn loss_doubt(subject: Activity, rate: Rate) -> Doubt? {
  (income, costs) =
    (cash.income(subject, :normal, rate).yearly, cash.outgoings(subject, :normal, rate).yearly)
  if costs > income { :loses_money(income, costs) } else { none }
}

// A rate that's this high is often one for the year, or for the whole term.
fn interest_doubt(terms: Loan) -> Doubt? {
  if terms.interest > most_interest { :high_interest(terms.interest) } else { none }
}

fn lacks_amount(subject: Activity) -> Bool {
  subject.costs.any(cost => cost.amount.is_zero()) or match subject.terms {
    :harvest(crop) => crop.harvested.count == 0
    :takings(payment) | :spending(payment) =>
      Year.all.all(year => payment.amount_in(year).is_zero())
    :rice_eaten(portion) | :rice_bought(portion, _) => portion.quantity.count == 0
    :loan(terms) => terms.amount.is_zero()
  }
}

// Everything about one activity that looks like a slip, apart from overdrawn produce.
fn slips(subject: Activity, family: Household) -> List<Doubt> {
  doubts: List<Doubt?> = match subject.terms {
    :harvest(crop) => [
      unaccounted_doubt(crop),
      sale_doubt(crop, family),
      // A crop that feeds the family is worth growing at a loss of cash.
      if crop.kept.count == 0 { loss_doubt(subject, family.rate) } else { none },
      poor_year_doubt(crop.in_poor_year, crop.harvested_in(:poor) > crop.harvested_in(:normal)),
      kept_food_doubt(crop),
    ]
    :takings(payment) => [
      loss_doubt(subject, family.rate),
      poor_year_doubt(
        payment.in_poor_year,
        payment.amount_in(:poor).in_riel(family.rate) > payment.amount.in_riel(family.rate),
      ),
    ]
    :rice_bought(portion, price) => [purchase_doubt(portion, price, family)]
    :loan(terms) => [interest_doubt(terms)]
    :spending(_) | :rice_eaten(_) => []
  }

  var found = doubts.filter_map(doubt => doubt)
  if lacks_amount(subject) { found.push(:no_amount) }
  found
}

fn slip_questions(family: Household) -> List<Question> {
  var raised = List<Question>()
  for at, subject in family.activities {
    var doubts = slips(subject, family)
    if family.activities[..at].any(other => subject.repeats(other)) { doubts.push(:entered_twice) }
    for doubt in doubts { raised.push(:activity(subject.id, subject.name, doubt)) }
  }

  raised
}

fn meal_doubts(family: Household) -> List<HouseholdDoubt> {
  eaten = rice.moved(family, :eaten, :normal).yearly
  if eaten == 0 { return [:no_meals] }

  var doubts = List<HouseholdDoubt>()
  grams_a_day = eaten / (gram * 365 * family.people)
  if not (fewest_grams_a_day <= grams_a_day <= most_grams_a_day) {
    doubts.push(:odd_meals(grams_a_day))
  }

  to_eat = rice.kept(family) + rice.moved(family, :bought, :normal).yearly
  if exceeds_by(to_eat, eaten, rice_left_over_percent) {
    doubts.push(:rice_left_over(in_milligrams(to_eat), in_milligrams(eaten)))
  }

  doubts
}

fn cash_doubt(normal: Outlook) -> HouseholdDoubt? {
  income = normal.income.yearly
  outgoings = normal.outgoings.yearly + normal.repaid.yearly - normal.borrowed.yearly
  if exceeds_by(outgoings, income, overspent_percent) { return :overspent(income, outgoings) }
  if exceeds_by(income, outgoings, underspent_percent) {
    :underspent(income, outgoings)
  } else {
    none
  }
}

fn shortfall_doubt(family: Household, normal: Outlook) -> HouseholdDoubt? {
  held = try in_hand.of(family, normal)
  :cash_runs_out(try held.runs_out, -held.lowest)
}

fn other_questions(family: Household) -> List<Question> {
  var raised = slip_questions(family)
  gaps = rice_gaps.hidden_in(family)
  if gaps.normal is some(gap) { raised.push(:household(:rice_runs_out(gap))) }
  if gaps.poor is some(gap) { raised.push(:household(:poor_rice_runs_out(gap))) }
  for doubt in meal_doubts(family) { raised.push(:household(doubt)) }
  if family.rice_price.is_zero() { raised.push(:household(:no_market_price)) }
  normal = Outlook(family, :normal)
  if cash_doubt(normal) is some(doubt) { raised.push(:household(doubt)) }
  if shortfall_doubt(family, normal) is some(doubt) { raised.push(:household(doubt)) }
  raised
}

// Overdrawn produce comes first, since it matters most.
pub fn raised_by(family: Household) -> List<Question> {
  claim covers_overdrawn(result, family)

  overdrawn_questions(family) + other_questions(family)
}
