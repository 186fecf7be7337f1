// Sets the produce that a family says it used against what it says it had, in a normal year.
import ./activity { Activity, Portion }
import ./calendar { sevenths_a_year }
import ./harvest { Harvest, weight_a_year }
import ./household { Household, Milling }
import ./measure { Measure, Quantity, weight_of }
import ./rice { as_rice, milled, once_milled }
import ./weight { Milligrams, Specks, in_milligrams, milligram }

// The rule is stated here on the family's own words, apart from the code that weighs them.
spec fn tenths_of_gram(unit: Measure, quantity: Quantity) -> Int {
  quantity.count.units * match quantity.unit {
    :own => unit.kilograms.units
    :kg => 100
    :tonne => 100_000
  }
}

// Seven times how much more went out than came in, if `eaten` was eaten each time.
spec fn harvest_excess(crop: Harvest, eaten: Int) -> Int {
  gone =
    eaten + tenths_of_gram(crop.measure, crop.sold) + tenths_of_gram(crop.measure, crop.set_aside)
  (gone - tenths_of_gram(crop.measure, crop.harvested)) * sevenths_a_year(crop.timing)
    - 7 * tenths_of_gram(crop.measure, crop.stored)
}

pub spec fn uses_too_much(crop: Harvest) -> Bool {
  harvest_excess(crop, tenths_of_gram(crop.measure, crop.kept)) > 0
}

// This and `rice_excess` are in sevenths of a milligram.
spec fn portion_sevenths(portion: Portion, milling: Int) -> Int {
  percent = if portion.is_milled { 100 } else { milling }
  tenths_of_gram(portion.measure, portion.quantity) * sevenths_a_year(portion.timing) * percent
}

spec fn rice_excess(activity: Activity, milling: Int) -> Int {
  match activity.terms {
    :harvest(crop) => if crop.is_rice { harvest_excess(crop, 0) * milling } else { 0 }
    :rice_eaten(portion) => portion_sevenths(portion, milling)
    :rice_bought(portion, _) => -portion_sevenths(portion, milling)
    :takings(_) | :spending(_) | :loan(_) => 0
  }
}

pub spec fn uses_too_much_rice(family: Household) -> Bool {
  family.activities.sum(activity => rice_excess(activity, family.milling)) > 0
}

// The two weights that a question gives.
pub spec fn harvest_used(crop: Harvest) -> Int {
  opaque

  weight_a_year(crop, crop.sold)
    + weight_a_year(crop, crop.kept)
    + weight_a_year(crop, crop.set_aside)
}

pub spec fn harvest_available(crop: Harvest) -> Int {
  opaque

  weight_a_year(crop, crop.harvested) + weight_of(crop.measure, crop.stored)
}

spec fn rice_used_by(activity: Activity, milling: Milling) -> Int {
  match activity.terms {
    :harvest(crop) if crop.is_rice =>
      once_milled(weight_a_year(crop, crop.sold) + weight_a_year(crop, crop.set_aside), milling)
    :rice_eaten(portion) => as_rice(portion, milling)
    else => 0
  }
}

spec fn rice_available_from(activity: Activity, milling: Milling) -> Int {
  match activity.terms {
    :harvest(crop) if crop.is_rice => once_milled(harvest_available(crop), milling)
    :rice_bought(portion, _) => as_rice(portion, milling)
    else => 0
  }
}

proof fn figures_give_excess(activity: Activity, milling: Milling) {
  claim rice_used_by(activity, milling) - rice_available_from(activity, milling)
    == milligram / 7 * rice_excess(activity, milling)

  match activity.terms {
    :harvest(crop) => {
      prove every each: Quantity {
        weight_of(crop.measure, each) == 100 * milligram * tenths_of_gram(crop.measure, each)
      }

      spec gone = weight_a_year(crop, crop.sold) + weight_a_year(crop, crop.set_aside)
      prove gone - harvest_available(crop) == 100 * milligram / 7 * harvest_excess(crop, 0)
    }
    :rice_eaten(portion) | :rice_bought(portion, _) => {
      prove weight_of(portion.measure, portion.quantity)
        == 100 * milligram * tenths_of_gram(portion.measure, portion.quantity)
    }
    :takings(_) | :spending(_) | :loan(_) => {}
  }
}

pub spec fn rice_used(family: Household) -> Int {
  family.activities.sum(activity => rice_used_by(activity, family.milling))
}

pub spec fn rice_available(family: Household) -> Int {
  family.activities.sum(activity => rice_available_from(activity, family.milling))
}

// It's worked out in Specks, and a question holds it in Milligrams.
pub data Balance<Weight: Number> { used: Weight = 0, available: Weight = 0 }

pub fn Balance.is_overdrawn(self) -> Bool { @used > @available }

pub fn for_question(exact: Balance<Specks>) -> Balance<Milligrams> {
  Balance { used: in_milligrams(exact.used), available: in_milligrams(exact.available) }
}

// One harvest by itself: what's sold, kept and set aside, against what came in or was in store.
pub fn of_harvest(crop: Harvest) -> Balance<Specks> {
  claim result.is_overdrawn() == uses_too_much(crop)
  claim result.used == harvest_used(crop) and result.available == harvest_available(crop)

  Balance {
    used: crop.yearly(crop.sold) + crop.yearly(crop.kept) + crop.yearly(crop.set_aside),
    available: crop.yearly(crop.harvested) + crop.measure.weigh(crop.stored),
  }
}

// Rice that's kept isn't counted here, since the meals say how much is really eaten.
fn rice_of(activity: Activity, milling: Milling) -> Balance<Specks> {
  claim result.used - result.available == milligram / 7 * rice_excess(activity, milling)
  claim result.used == rice_used_by(activity, milling)
  claim result.available == rice_available_from(activity, milling)

  proof figures_give_excess(activity, milling)

  match activity.terms {
    :harvest(crop) if crop.is_rice => Balance {
      used: milled(crop.yearly(crop.sold) + crop.yearly(crop.set_aside), milling),
      available: milled(crop.yearly(crop.harvested) + crop.measure.weigh(crop.stored), milling),
    }
    :rice_eaten(portion) => Balance { used: rice.milled_portion(portion, milling) }
    :rice_bought(portion, _) => Balance { available: rice.milled_portion(portion, milling) }
    :harvest(_) | :takings(_) | :spending(_) | :loan(_) => Balance {}
  }
}

// All of the household's rice, once milled: sales and meals against every harvest, purchase and
// store.
pub fn of_rice(family: Household) -> Balance<Specks> {
  claim result.is_overdrawn() == uses_too_much_rice(family)
  claim result.used == rice_used(family) and result.available == rice_available(family)

  var total = Balance<Specks> {}
  for at, activity in family.activities {
    invariant total.used - total.available
      == milligram / 7 * family.activities[..at].sum(done => rice_excess(done, family.milling))
    invariant total.used == family.activities[..at].sum(done => rice_used_by(done, family.milling))

    part = rice_of(activity, family.milling)
    total.used += part.used
    total.available += part.available
  }

  total
}
