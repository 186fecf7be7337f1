// Something that the family grows, catches or raises, and what becomes of it.
import ./calendar { InPoorYear, Season, Timing, Year }
import ./measure { Measure, Price, Quantity }
import ./weight { Specks }

// The quantities are for each time that it's harvested, apart from `stored`. Rice is paddy.
pub data Harvest {
  is_rice: Bool,
  measure: Measure,
  timing: Timing,
  harvested: Quantity = Quantity {},
  in_poor_year: InPoorYear<Quantity> = :unasked,
  // What was left from earlier years when the harvest came in.
  stored: Quantity = Quantity {},
  // What's kept for the family to eat.
  kept: Quantity = Quantity {},
  // What goes on seed, rent or gifts.
  set_aside: Quantity = Quantity {},
  sold: Quantity = Quantity {},
  price: Price = Price {},
  // None if it's sold as it's harvested.
  sale_season: Season? = none,
}

pub spec fn weight_a_year(crop: Harvest, each_time: Quantity) -> Int {
  opaque

  claim result >= 0 and result % 100 == 0

  measure.weight_of(crop.measure, each_time) / 7 * calendar.sevenths_a_year(crop.timing)
}

pub spec fn weight_harvested(crop: Harvest, year: Year) -> Int {
  match (year, crop.in_poor_year) {
    (:poor, :instead(quantity)) => weight_a_year(crop, quantity)
    else => weight_a_year(crop, crop.harvested)
  }
}

pub spec fn weight_sold(crop: Harvest, year: Year) -> Int {
  claim result >= 0

  lost = weight_a_year(crop, crop.harvested) - weight_harvested(crop, year)
  max(weight_a_year(crop, crop.sold) - max(lost, 0), 0)
}

pub spec fn when_sold(crop: Harvest) -> Timing {
  if crop.sale_season is some(season) { Timing { ..crop.timing, season } } else { crop.timing }
}

// What one of the harvest's quantities weighs over a whole year.
pub fn Harvest.yearly(self, each_time: Quantity) -> Specks {
  claim result >= 0
  claim result == weight_a_year(self, each_time)

  @measure.weigh_yearly(each_time, @timing)
}

pub fn Harvest.harvested_in(self, year: Year) -> Specks {
  claim result == weight_harvested(self, year)

  @yearly(@in_poor_year.or_normal(year, @harvested))
}

fn Harvest.lost_in(self, year: Year) -> Specks { max(@yearly(@harvested) - @harvested_in(year), 0) }

// A family feeds itself first, so what a poor year takes comes out of its sales.
pub fn Harvest.sold_in(self, year: Year) -> Specks {
  claim result == weight_sold(self, year)
  claim 0 <= result <= @yearly(@sold)
  claim if year is :normal { result == @yearly(@sold) }

  // If the normal year's story holds, a poor year's sales never eat into the family's share.
  spec share = @yearly(@kept) + @yearly(@set_aside)
  claim if result > 0 and @yearly(@sold) + share <= @yearly(@harvested) {
    result + share <= @harvested_in(year)
  }

  max(@yearly(@sold) - @lost_in(year), 0)
}

// What the sales can't cover comes out of what's kept to eat.
pub fn Harvest.kept_lost_in(self, year: Year) -> Specks {
  min(max(@lost_in(year) - @yearly(@sold), 0), @yearly(@kept))
}

pub fn Harvest.sale_timing(self) -> Timing {
  claim result == when_sold(self)

  Timing { rhythm: @timing.rhythm, season: @sale_season else @timing.season }
}
