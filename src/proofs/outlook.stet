// What a poor year does to one activity, and what a loan adds. The claims about the whole household
// add these up.
part of outlook

proof fn smaller_harvest(
  worse: Activity,
  worse_crop: Harvest,
  worse_year: Year,
  better: Activity,
  crop: Harvest,
  year: Year,
  rate: Rate,
  milling: Milling,
) {
  require worse.terms == :harvest(worse_crop) and better.terms == :harvest(crop)
  require identical(worse_crop, Harvest { ..crop, in_poor_year: worse_crop.in_poor_year })
  require weight_harvested(worse_crop, worse_year) <= weight_harvested(crop, year)
  claim earned(worse, worse_year, rate) <= earned(better, year, rate)
  claim rice.net_of(worse, worse_year, milling) <= rice.net_of(better, year, milling)

  prove every quantity: Quantity {
    weight_a_year(worse_crop, quantity) == weight_a_year(crop, quantity)
  }

  spec (less, more) = (harvest.weight_sold(worse_crop, worse_year), harvest.weight_sold(crop, year))
  money.less_is_worth_no_more(
    crop.price.amount,
    rate,
    less,
    more,
    measure.specks_in(crop.measure, crop.price.per),
  )
  milling_keeps_order(
    weight_harvested(worse_crop, worse_year),
    less,
    weight_harvested(crop, year),
    more,
    milling,
  )
}

proof fn milling_keeps_order(a: Int, b: Int, c: Int, d: Int, milling: Milling) {
  require a % 100 == 0 and b % 100 == 0 and c % 100 == 0 and d % 100 == 0 and a - b <= c - d
  claim rice.once_milled(a, milling) - rice.once_milled(b, milling)
    <= rice.once_milled(c, milling) - rice.once_milled(d, milling)
}

proof fn same_in_other_ways(
  now: Activity,
  was: Activity,
  crop: Harvest,
  less: Quantity,
  rate: Rate,
  milling: Milling,
) {
  require was.terms == :harvest(crop)
  require identical(now, Activity {
    ..was,
    terms: :harvest(Harvest { ..crop, in_poor_year: :instead(less) }),
  })

  claim spent(now, :poor, rate) == spent(was, :poor, rate)
  claim rice.net_of(now, :normal, milling) == rice.net_of(was, :normal, milling)
  claim rice.weight_stored(now, milling) == rice.weight_stored(was, milling)
}

proof fn no_gain(subject: Activity, rate: Rate, milling: Milling) {
  require not gains_in_poor_year(subject, rate)
  claim earned(subject, :poor, rate) <= earned(subject, :normal, rate)
  claim spent(subject, :poor, rate) >= spent(subject, :normal, rate)
  claim rice.net_of(subject, :poor, milling) <= rice.net_of(subject, :normal, milling)

  if subject.terms is :harvest(crop) {
    smaller_harvest(subject, crop, :poor, subject, crop, :normal, rate, milling)
  }
}

proof fn a_loan_alone(subject: Activity, year: Year, month: Month, rate: Rate, milling: Milling) {
  require subject.terms is :loan(_)
  claim earned(subject, year, rate) == 0 and earned_in(month, subject, year, rate) == 0
  claim spent(subject, year, rate) >= 0
  claim rice.net_of(subject, year, milling) == 0 and rice.net_of(subject, :normal, milling) == 0
}
