// Something that the family grows, catches or raises, and what becomes of it.
import ./calendar { InPoorYear, Season, Timing, Year }
import ./measure { Measure, Price, Quantity }

// The quantities are for each time that it's harvested, apart from `stored`. Rice is paddy.
pub data Harvest {
  is_rice: Bool,
  measure: Measure,
  timing: Timing,
  harvested: Quantity = Quantity {},
  in_poor_year: InPoorYear<Quantity> = :unasked,
  // What was left from earlier years when the harvest came in.
  stored: Quantity = Quantity {},
  // What's kept for the family to eat.
  kept: Quantity = Quantity {},
  // What goes on seed, rent or gifts.
  set_aside: Quantity = Quantity {},
  sold: Quantity = Quantity {},
  price: Price = Price {},
  // None if it's sold as it's harvested.
  sale_season: Season? = none,
}

// What one of the harvest's quantities weighs over a whole year.
pub fn Harvest.yearly(self, each_time: Quantity) -> i128 {
  claim result >= 0

  @measure.weigh(each_time) * @timing.times()
}

pub fn Harvest.harvested_in(self, year: Year) -> i128 {
  @yearly(@in_poor_year.or_normal(year, @harvested))
}

fn Harvest.lost_in(self, year: Year) -> i128 { max(@yearly(@harvested) - @harvested_in(year), 0) }

// A family feeds itself first, so what a poor year takes comes out of its sales.
pub fn Harvest.sold_in(self, year: Year) -> i128 {
  claim 0 <= result <= @yearly(@sold)
  claim if year is :normal { result == @yearly(@sold) }

  // If the normal year's story holds, a poor year's sales never eat into the family's share.
  spec share = @yearly(@kept) + @yearly(@set_aside)
  claim if result > 0 and @yearly(@sold) + share <= @yearly(@harvested) {
    result + share <= @harvested_in(year)
  }

  max(@yearly(@sold) - @lost_in(year), 0)
}

pub fn Harvest.sale_timing(self) -> Timing {
  Timing { rhythm: @timing.rhythm, season: @sale_season else @timing.season }
}
