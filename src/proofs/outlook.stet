// What's proved of a whole household's year: kept produce isn't income, a poor year is never
// richer, a loan is never a gain, and a month is lean just when it's short.
part of outlook

// Whether two households are the same apart from one activity.
spec fn differ_only_at(at: Size, first: Household, second: Household) -> Bool {
  at < first.activities.size
    and at < second.activities.size
    and identical(second, Household { ..first, activities: second.activities })
    and identical(second.activities, first.activities.with_item_at(at, second.activities[at]))
}

// However much of a harvest is kept, stored or set aside, the household has not a riel more income
// in any month of either year, whatever the harvest is then called or costs.
pub proof fn kept_produce_is_not_household_income(
  first: Household,
  second: Household,
  at: Size,
  crop: Harvest,
  kept: Quantity,
  stored: Quantity,
  set_aside: Quantity,
  year: Year,
  month: Month,
) {
  require differ_only_at(at, first, second)
  require first.activities[at].terms == :harvest(crop)
  require second.activities[at].terms == :harvest(Harvest { ..crop, kept, stored, set_aside })

  claim if Outlook(first, year) returns before {
    if Outlook(second, year) returns after {
      before.income.months[Int(month)] == after.income.months[Int(month)]
        and before.income.yearly == after.income.yearly
    }
  }

  prove earned(first.activities[at], year, first.rate)
    == earned(second.activities[at], year, first.rate)
  prove earned_in(month, first.activities[at], year, first.rate)
    == earned_in(month, second.activities[at], year, first.rate)
}

// Whether a year has no more income than another, no less to pay, even on its loans, and no less
// rice missing.
spec fn Outlook.is_no_richer_than(self, other: Outlook) -> Bool {
  @income.yearly <= other.income.yearly
    and @outgoings.yearly >= other.outgoings.yearly
    and @repaid.yearly - @borrowed.yearly >= other.repaid.yearly - other.borrowed.yearly
    and @rice_short.sum() >= other.rice_short.sum()
}

// Whatever else the family has said, making one poor harvest smaller never improves its poor year.
pub proof fn a_worse_harvest_is_never_richer(
  first: Household,
  second: Household,
  at: Size,
  crop: Harvest,
  less: Quantity,
) {
  require differ_only_at(at, first, second)
  require first.activities[at].terms == :harvest(crop)
  require identical(second.activities[at], Activity {
    ..first.activities[at],
    terms: :harvest(Harvest { ..crop, in_poor_year: :instead(less) }),
  })

  require weight_a_year(crop, less) <= weight_harvested(crop, :poor)

  claim if Outlook(first, :poor) returns before {
    if Outlook(second, :poor) returns after { after.is_no_richer_than(before) }
  }

  spec (was, now) = (first.activities[at], second.activities[at])
  spec worse = Harvest { ..crop, in_poor_year: :instead(less) }
  smaller_harvest(now, worse, :poor, was, crop, :poor, first.rate, first.milling)
  same_in_other_ways(now, was, crop, less, first.rate, first.milling)
  prove all_earned(second.activities, :poor, second.rate)
    <= all_earned(first.activities, :poor, first.rate)
  prove all_spent(second.activities, :poor, second.rate)
    == all_spent(first.activities, :poor, first.rate)
  prove rice.all_stored(second) == rice.all_stored(first)    // The store is as it was.
  prove missing(second, :normal) == missing(first, :normal)  // So is the gap that isn't costed.
  prove missing(second, :poor) >= missing(first, :poor)
  money.less_is_worth_no_more(
    first.rice_price,
    first.rate,
    extra_weight(first, :poor),
    extra_weight(second, :poor),
    kilogram,
  )
}

// Whether the family says that it gets more from an activity in a poor year, or spends less on it.
spec fn gains_in_poor_year(subject: Activity, rate: Rate) -> Bool {
  match subject.terms {
    :harvest(crop) => weight_harvested(crop, :poor) > weight_harvested(crop, :normal)
    :takings(payment) => payment_total(payment, :poor, rate) > payment_total(payment, :normal, rate)
    :spending(payment) =>
      payment_total(payment, :poor, rate) < payment_total(payment, :normal, rate)
    :rice_eaten(_) | :rice_bought(_, _) | :loan(_) => false
  }
}

pub proof fn a_poor_year_is_never_richer(family: Household) {
  require every subject in family.activities { not gains_in_poor_year(subject, family.rate) }

  claim if Outlook(family, :normal) returns normal {
    if Outlook(family, :poor) returns poor { poor.is_no_richer_than(normal) }
  }

  prove every subject in family.activities {
    earned(subject, :poor, family.rate) <= earned(subject, :normal, family.rate)
      and spent(subject, :poor, family.rate) >= spent(subject, :normal, family.rate)
      and rice.net_of(subject, :poor, family.milling)
        <= rice.net_of(subject, :normal, family.milling)
  } by {
    no_gain(subject, family.rate, family.milling)
  }

  sum_le(
    family.activities,
    each => rice.net_of(each, :poor, family.milling),
    each => rice.net_of(each, :normal, family.milling),
  )
  prove missing(family, :poor) >= missing(family, :normal)
}

// One more loan adds not a riel to any month's income, and never makes the year end further ahead.
pub proof fn a_loan_is_never_a_gain(
  first: Household,
  second: Household,
  added: Activity,
  at: Size,
  year: Year,
  month: Month,
) {
  require added.terms is :loan(_) and at <= first.activities.size
  require identical(second, Household { ..first, activities: second.activities })
  require identical(second.activities, first.activities[..at] + [added] + first.activities[at..])

  claim if Outlook(first, year) returns before {
    if Outlook(second, year) returns after {
      after.income.months[Int(month)] == before.income.months[Int(month)]
        and after.year_end() <= before.year_end()
    }
  }

  a_loan_alone(added, year, month, first.rate, first.milling)
  prove first.activities == first.activities[..at] + first.activities[at..]
  prove all_earned_in(month, second.activities, year, second.rate)
    == all_earned_in(month, first.activities, year, first.rate)
  prove all_earned(second.activities, year, second.rate)
    == all_earned(first.activities, year, first.rate)
  prove all_spent(second.activities, year, second.rate)
    >= all_spent(first.activities, year, first.rate)
  prove all_burdens(second.activities, second.rate) >= all_burdens(first.activities, first.rate)
  prove rice.all_stored(second) == rice.all_stored(first)
  prove missing(second, :normal) == missing(first, :normal)
  prove missing(second, year) == missing(first, year)
}

// From the family's own words to the months that are shown as lean.
pub proof fn lean_just_when_short(family: Household, year: Year, month: Month) {
  spec (income, outgoings) = (
    all_earned_in(month, family.activities, year, family.rate),
    all_spent_in(month, family.activities, year, family.rate),
  )
  spec repaid = all_repaid_in(month, family.activities, family.rate, family.first_month)

  claim if Outlook(family, year) returns outlook {
    if outlook.is_lean(month) returns is_lean {
      is_lean == (outgoings + repaid > income or outlook.rice_short[Int(month)] > 0)
    }
  }
}

// The rest are lemmas about one activity, which the claims above add up.

proof fn smaller_harvest(
  worse: Activity,
  worse_crop: Harvest,
  worse_year: Year,
  better: Activity,
  crop: Harvest,
  year: Year,
  rate: Rate,
  milling: Milling,
) {
  require worse.terms == :harvest(worse_crop) and better.terms == :harvest(crop)
  require identical(worse_crop, Harvest { ..crop, in_poor_year: worse_crop.in_poor_year })
  require weight_harvested(worse_crop, worse_year) <= weight_harvested(crop, year)
  claim earned(worse, worse_year, rate) <= earned(better, year, rate)
  claim rice.net_of(worse, worse_year, milling) <= rice.net_of(better, year, milling)

  prove every quantity: Quantity {
    weight_a_year(worse_crop, quantity) == weight_a_year(crop, quantity)
  }

  spec (less, more) = (harvest.weight_sold(worse_crop, worse_year), harvest.weight_sold(crop, year))
  money.less_is_worth_no_more(
    crop.price.amount,
    rate,
    less,
    more,
    measure.specks_in(crop.measure, crop.price.per),
  )
  milling_keeps_order(
    weight_harvested(worse_crop, worse_year),
    less,
    weight_harvested(crop, year),
    more,
    milling,
  )
}

proof fn milling_keeps_order(a: Int, b: Int, c: Int, d: Int, milling: Milling) {
  require a % 100 == 0 and b % 100 == 0 and c % 100 == 0 and d % 100 == 0 and a - b <= c - d
  claim rice.once_milled(a, milling) - rice.once_milled(b, milling)
    <= rice.once_milled(c, milling) - rice.once_milled(d, milling)
}

proof fn same_in_other_ways(
  now: Activity,
  was: Activity,
  crop: Harvest,
  less: Quantity,
  rate: Rate,
  milling: Milling,
) {
  require was.terms == :harvest(crop)
  require identical(now, Activity {
    ..was,
    terms: :harvest(Harvest { ..crop, in_poor_year: :instead(less) }),
  })

  claim spent(now, :poor, rate) == spent(was, :poor, rate)
  claim rice.net_of(now, :normal, milling) == rice.net_of(was, :normal, milling)
  claim rice.weight_stored(now, milling) == rice.weight_stored(was, milling)
}

proof fn no_gain(subject: Activity, rate: Rate, milling: Milling) {
  require not gains_in_poor_year(subject, rate)
  claim earned(subject, :poor, rate) <= earned(subject, :normal, rate)
  claim spent(subject, :poor, rate) >= spent(subject, :normal, rate)
  claim rice.net_of(subject, :poor, milling) <= rice.net_of(subject, :normal, milling)

  if subject.terms is :harvest(crop) {
    smaller_harvest(subject, crop, :poor, subject, crop, :normal, rate, milling)
  }
}

proof fn a_loan_alone(subject: Activity, year: Year, month: Month, rate: Rate, milling: Milling) {
  require subject.terms is :loan(_)
  claim earned(subject, year, rate) == 0 and earned_in(month, subject, year, rate) == 0
  claim spent(subject, year, rate) >= 0
  claim rice.net_of(subject, year, milling) == 0 and rice.net_of(subject, :normal, milling) == 0
}
