// The shape of a question, which is saved with its answer. Files hold these names and figures, so
// none can be dropped.
part of questions

// A question holds the figures that raised it, so an answer doesn't outlive them.
pub type Question =
  | activity(Id, name: Text, Doubt)
  | household(HouseholdDoubt)
  // The rest are never raised. Only older files have them, and older_files.stet reads them.
  | about(activity: Text, Doubt)
  | also_about(activity: Text, Doubt, earlier: Size)

pub type Doubt =
  | overdrawn(Balance<Milligrams>)
  | unaccounted(Balance<Milligrams>)
  | no_amount
  | no_price
  | odd_rice_price(riel_a_kg: i128, at_market: i128)
  | loses_money(income: i128, costs: i128)
  | poor_year_unasked
  | poor_year_better
  | entered_twice
  | kept_food_lost(weight: Milligrams)
  | high_interest(Interest)
  | free_rice(weight: Milligrams)
  // This last one is never raised. Only older files have it, inside an `about`.
  | also_overdrawn(Balance<Milligrams>, earlier: Size)

pub type HouseholdDoubt =
  | rice_overdrawn(Balance<Milligrams>)
  | rice_left_over(kept_or_bought: Milligrams, eaten: Milligrams)
  | no_meals
  | odd_meals(grams_a_day: i128)
  | overspent(income: i128, outgoings: i128)
  | underspent(income: i128, outgoings: i128)
  | no_market_price
  | rice_runs_out(Gap)
  | cash_runs_out(Month, shortfall: i128)
  | poor_rice_runs_out(Gap)

pub fn Question.activity_id(self) -> Id? {
  if self is :activity(id, _, _) { id } else { none }
}

pub fn Question.reads_as(self, name: Str, doubt: Doubt) -> Bool {
  self is :activity(_, own_name, own_doubt) and own_name == name and own_doubt == doubt
}

// Returns the position of the activity that raised a question. Several may have its name.
pub fn source_of(question: Question, family: Household) -> Size? {
  id = try question.activity_id()
  family.activities.find_where(subject => subject.id == id)
}
