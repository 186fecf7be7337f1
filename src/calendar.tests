import ./samples { timing }

test "a season is typed by names or numbers, and may cross the new year" {
  expect parse_season(each("nov-jan", "11 - 1", "January, Nov-Dec", "១១-១")) == [:jan, :nov, :dec]
  expect parse_season("4, sept-10, 4") == [:apr, :sep, :oct]
  expect parse_season(each("all", "5-4")).size == 12
  expect parse_season(each("", "ju", "13", "0", "jan-", "4,", "1-2-3", "4 5", "mayo")) fails _
}

test "months are named by their runs" {
  expect months_text([:jan, :apr, :nov, :dec]) == "Apr, Nov-Jan"
  expect months_text([]) == "none"
}

test "a season reads back as it's shown" (season: Season) {
  expect parse_season(months_text(season)) == Month.all.filter(month => season.has(month))
}

test "each rhythm has its number of times" {
  expect timing(:day, "all").sevenths() == 7 * 365 and timing(:day, "feb-mar").sevenths() == 7 * 59
  expect timing(:week, "all").sevenths() == 365 and timing(:week, "jun-aug").sevenths() == 92
  expect timing(:market_day(8), "nov-jan").sevenths() == 7 * 24
  expect timing(:market_day(30), "jan-feb").sevenths() == 7 * 58
  expect timing(:month, "jun-aug").sevenths() == 7 * 3
  expect timing(:occasion(2), "jun-aug").sevenths() == 7 * 2
}

test "a daily amount follows the length of each month" {
  expect timing(:day, "jan-feb").spread(59_000) == [31_000, 28_000, 0, 0, 0, 0, 0, 0, 0, 0, 0, 0]
}

// The claims take these from the same table as the code.
test "each month has its days" {
  expect timing(:day, "all").spread(365) == [31, 28, 31, 30, 31, 30, 31, 31, 30, 31, 30, 31]
}

test "an amount that doesn't divide is shared as evenly as it can be" {
  expect timing(:occasion(1), "nov-jan").spread(100) == [33, 0, 0, 0, 0, 0, 0, 0, 0, 0, 33, 34]
}
