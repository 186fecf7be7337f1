// What the family has told the officer, in their own terms.
import ./activity { Activity }
import ./calendar { Month }
import ./money { Money, Rate }

pub type People = Int where 1 <= it <= 99

// The kilograms of rice that 100 kg of paddy gives at the mill.
pub type Milling = Int where 40 <= it <= 80

pub data Household {
  name: Text = "",
  village: Text = "",
  people: People = 5,
  rate: Rate = 4000,
  milling: Milling = 64,
  // What a kilogram of milled rice costs at the market.
  rice_price: Money = Money { riel: 2500 },
  first_month: Month = :jan,
  // What they have at the start of the first month, or none if they haven't been asked.
  savings: Money? = none,
  activities: List<Activity> = [],
}

pub fn Household.has_loans(self) -> Bool { @activities.any(subject => subject.terms is :loan(_)) }

pub fn Household.title(self) -> Text {
  name = if @name.is_empty() { "New household" } else { @name }
  place = if @village.is_empty() { "" } else { ", {@village}" }
  "{name}{place} · {@people.with_noun("person", "people")} · $1 = {@rate.with_commas()}r"
}
