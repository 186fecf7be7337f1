// Activities for the tests, written as the officer would type them.
import ./activity { Activity, Cost, Payment }
import ./calendar { Rhythm, Timing }
import ./money { Money }

pub fn amount(entry: Str) -> Money {
  money.parse(entry) catch _ { panic("that's money") }
}

pub fn timing(rhythm: Rhythm, months: Str) -> Timing {
  Timing { rhythm, season: calendar.parse_season(months) catch _ { panic("that's a season") } }
}

pub fn noodle_stall() -> Activity {
  Activity {
    name: "Noodle stall",
    terms: :takings(Payment {
      amount: amount("$10 + 5000r"),
      in_poor_year: :instead(amount("35000r")),
      timing: timing(:market_day(12), "dec-may"),
    }),
    costs: [
      Cost { name: "Ingredients", amount: amount("20000r") },
      Cost { name: "Pitch", amount: amount("$25"), own_timing: timing(:occasion(1), "nov") },
    ],
  }
}

pub fn spending(name: Str, each_time: Str, when: Timing) -> Activity {
  Activity {
    name,
    terms: :spending(Payment { amount: amount(each_time), in_poor_year: :same, timing: when }),
  }
}
