// The words in which each question is put to the officer.
part of questions

fn kg_text(saved: Milligrams) -> Text { weight_text(saved.in_specks()) }

fn Doubt.text(self) -> Text {
  match self {
    :overdrawn(produce) | :also_overdrawn(produce, _) => {
      "{kg_text(produce.used)} is sold, kept or set aside, but only "
        + "{kg_text(produce.available)} was harvested or in store. Where does the rest come "
        + "from?"
    }
    :unaccounted(produce) => {
      "{kg_text(produce.available)} is harvested, but only {kg_text(produce.used)} "
        + "is sold, kept or set aside. Where does the rest go?"
    }
    :no_amount => "an amount is still 0. What should it be?"
    :no_price => "some is sold, but it has no price. What does it fetch?"
    :free_rice(weight) => {
      "{kg_text(weight)} a year is bought at a price of 0. Is it a gift or pay, or is the price "
        + "missing?"
    }
    :odd_rice_price(paid, at_market) => {
      "the price comes to {riel_text(paid)} a kg, and rice is {riel_text(at_market)} at the "
        + "market. Are the currency and the unit right?"
    }
    :loses_money(income, costs) => {
      "it costs {riel_text(costs)} a year and brings in {riel_text(income)}. Why do they "
        + "keep it up?"
    }
    :poor_year_unasked => {
      "what does it bring in a poor year? Until that's entered, it counts as the same."
    }
    :poor_year_better => "it brings more in a poor year than in a normal one. Is that so?"
    :entered_twice => "it's entered twice with the same figures. Are there really two?"
    :kept_food_lost(weight) => {
      "a poor year loses {kg_text(weight)} of what's kept to eat. How does the family replace "
        + "it? Food that's bought instead belongs in a poor year's spending."
    }
    :high_interest(interest) =>
      "the interest is {interest_text(interest)} a month. Is that really by the month?"
  }
}

fn gap_text(gap: Gap) -> Text {
  "once milled, {kg_text(gap.lacking)} is lacking in {months_text(gap.months)}, counting from the "
    + "main harvest with only what's left in store. What does the family eat then?"
}

fn HouseholdDoubt.text(self) -> Text {
  match self {
    :rice_overdrawn(total) => {
      "Rice: once milled, {kg_text(total.used)} is sold, eaten or set aside, but only "
        + "{kg_text(total.available)} was harvested, bought or in store. Where does the rest "
        + `come from? Bought rice must be entered as "Rice bought", and taken out of other `
        + "spending."
    }
    :rice_left_over(to_eat, eaten) => {
      "Rice: once milled, {kg_text(to_eat)} is kept or bought, but meals come to "
        + "{kg_text(eaten)}. Is the rest sold, or fed to animals?"
    }
    :rice_runs_out(gap) => "Rice: {gap_text(gap)}"
    :poor_rice_runs_out(gap) => "Rice: in a poor year, {gap_text(gap)}"
    :no_meals => "Rice: no meals are entered. How much rice does the family eat?"
    :no_market_price =>
      "Rice: its price at the market is 0. What would a kg cost if they had to buy it?"
    :odd_meals(grams) => {
      "Rice: meals come to {money.with_commas(grams)} g a day for each person, where "
        + "{fewest_grams_a_day} to {most_grams_a_day} is usual. Who eats here, and how much?"
    }
    :overspent(income, outgoings) => {
      "Cash: {riel_text(outgoings)} goes out in a normal year, but only {riel_text(income)} "
        + "comes in. Is there other income, or a loan?"
    }
    :underspent(income, outgoings) => {
      "Cash: {riel_text(income)} comes in over a normal year, but only "
        + "{riel_text(outgoings)} goes out. Is the rest saved, or is some spending missing?"
    }
    :cash_runs_out(month, shortfall) => {
      "Cash: in a normal year it runs out in {month.full_name}, and is up to "
        + "{riel_text(shortfall)} short. How does the family get through? Does it have other "
        + "savings or loans?"
    }
  }
}

pub fn Question.text(self) -> Text {
  match self {
    :activity(_, name, doubt) | :about(name, doubt) | :also_about(name, doubt, _) =>
      "{name}: {doubt.text()}"
    :household(doubt) => doubt.text()
  }
}

// The words for one of these questions. Those that would read the same are numbered.
pub fn text_at(raised: [Question], at: Size) -> Text {
  :activity(_, name, doubt) = raised[at] else return raised[at].text()
  earlier = raised[..at].count(other => other.reads_as(name, doubt))
  if earlier == 0 { return raised[at].text() }
  "{name}: for number {earlier + 1} of these too, {doubt.text()}"
}
