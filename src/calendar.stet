// Months, seasons, and how an amount that comes every day or every harvest spreads across a year.
import ./typed { Refusal }

// The year is a typical one, so it has no leap day.
pub table Month | full_name: Str | days: Size {
  jan           | "January"      | 31
  feb           | "February"     | 28
  mar           | "March"        | 31
  apr           | "April"        | 30
  may           | "May"          | 31
  jun           | "June"         | 30
  jul           | "July"         | 31
  aug           | "August"       | 31
  sep           | "September"    | 30
  oct           | "October"      | 31
  nov           | "November"     | 30
  dec           | "December"     | 31
}

pub fn Month.label(self) -> Text { @full_name.first_bytes(3) }

// December is followed by January, since each year is taken to be like the last.
pub fn Month.plus(self, months: Int) -> Month {
  claim Int(result) == (Int(self) + months).floor_mod(12)

  Month.all[(Int(self) + months).floor_mod(12)]
}

pub table Year | title: Str {
  normal       | "Normal year"
  poor         | "Poor year"
}

// What the family says that something comes to in a poor year.
pub type InPoorYear<T> = unasked | same | instead(T)

pub fn InPoorYear.or_normal<T: Copy>(self, year: Year, normal: T) -> T {
  if year is :poor and self is :instead(value) { value } else { normal }
}

pub fn months_between(first: Month, last: Month) -> List<Month> {
  List.filled_by((Int(last) - Int(first)).floor_mod(12) + 1, step => first.plus(step))
}

pub type Season = List<Month> where not it.is_empty()

pub fn all_year() -> Season { Month.all.map(month => month) }

// Names the months by their runs, as in "Apr, Nov-Jan".
pub fn months_text(months: [Month]) -> Text {
  if months.is_empty() { return "none" }
  if Month.all.all(month => months.has(month)) { return "all year" }

  var runs = List<Text>()
  for first in Month.all {
    if not months.has(first) or months.has(first.plus(-1)) { continue }
    var last = first
    while months.has(last.plus(1)) { last = last.plus(1) }
    runs.push(if first == last { first.label() } else { "{first.label()}-{last.label()}" })
  }

  runs.join(", ")
}

fn month_named(word: Str) -> Month? {
  if typed.whole_number(word) is some(number) { return Month.all.get(number - 1) }
  if word.size < 3 { return none }
  Month.all.first_where(month => month.full_name.lower_ascii().starts_with(word))
}

pub fn parse_month(entry: Str) -> Month {
  month_named(typed.normalize(entry))
    else fail Refusal { message: "Type one month, as in: mar, or 3." }
}

// Returns the months of a run such as "nov-jan", or of a single month.
fn parse_run(run: Str) -> List<Month>? {
  (from, to) = run.cut('-')
  (first, last) = (try month_named(from.trim()), try month_named((to else from).trim()))
  months_between(first, last)
}

pub fn parse_season(entry: Str) -> Season {
  plain = typed.normalize(entry)
  if plain == "all" or plain == "all year" { return all_year() }

  var named = List<Month>()
  for run in plain.split(',') {
    months = parse_run(run)
      else fail Refusal { message: "Type months as in: nov-jan, or 4, 9-10, or all." }
    named.append(months)
  }

  Month.all.filter(month => named.has(month))
}

pub type DaysAMonth = Int where 1 <= it <= 31
pub type TimesAYear = Int where 1 <= it <= 365

pub type Rhythm = day | market_day(DaysAMonth) | week | month | occasion(TimesAYear)

// How often something happens, and in which months.
pub data Timing { rhythm: Rhythm, season: Season }

pub fn Timing.text(self) -> Text {
  how_often: Text = match @rhythm {
    :day => "a day"
    :market_day(days) => "on {days.with_noun("day", "days")} a month"
    :week => "a week"
    :month => "a month"
    :occasion(1) => "once"
    :occasion(times) => "{times} times"
  }

  "{how_often}, {months_text(@season)}"
}

// An amount for each month from January: in riel, or in specks of produce.
pub type Monthly = [i128; 12]

pub const nothing: Monthly = [0; 12]

// The days, market days or months of the season that are in this month.
pub spec fn turns_in(timing: Timing, month: Month) -> Int {
  opaque

  claim 0 <= result <= 31 and (result > 0) == timing.season.has(month)

  if not timing.season.has(month) { return 0 }
  match timing.rhythm {
    :day | :week => month.days
    :market_day(days) => if days <= month.days { days } else { month.days }
    :month | :occasion(_) => 1
  }
}

// The same, in the year's first so many months.
pub spec fn turns_by(timing: Timing, months: Int) -> Int {
  claim result >= 0

  if not (1 <= months <= 12) { return 0 }
  turns_by(timing, months - 1) + turns_in(timing, Month.all[months - 1])
}

pub spec fn turns_a_year(timing: Timing) -> Int {
  opaque

  claim result >= 1 by { has_turns(timing, timing.season[0], 12) }

  turns_by(timing, 12)
}

proof fn has_turns(timing: Timing, month: Month, months: Int) {
  require timing.season.has(month) and Int(month) < months <= 12
  claim turns_by(timing, months) >= turns_in(timing, month)
}

// Seven for each time that it happens, so that a day of a weekly amount counts as one.
pub spec fn sevenths_a_year(timing: Timing) -> Int {
  opaque

  claim result >= 1

  match timing.rhythm {
    :occasion(times) => 7 * times
    :week => turns_a_year(timing)
    :day | :market_day(_) | :month => 7 * turns_a_year(timing)
  }
}

// How much of a yearly amount has fallen due after so many months, rounded down.
spec fn due_by(yearly: Int, timing: Timing, months: Int) -> Int {
  opaque

  yearly * turns_by(timing, months) / turns_a_year(timing)
}

proof fn due_is(yearly: Int, timing: Timing, months: Int, paid: Int, carry: Int) {
  require yearly >= 0 and 0 <= carry < turns_a_year(timing)
  require paid * turns_a_year(timing) + carry == yearly * turns_by(timing, months)
  claim paid == due_by(yearly, timing, months)
}

// One month's part of a yearly amount.
pub spec fn share_of(yearly: Int, timing: Timing, month: Month) -> Int {
  opaque

  claim if yearly == 0 or not timing.season.has(month) { result == 0 }

  due_by(yearly, timing, Int(month) + 1) - due_by(yearly, timing, Int(month))
}

// Rounding moves less than a riel into or out of any month.
pub proof fn a_share_follows_its_turns(yearly: Int, timing: Timing, month: Month) {
  require yearly >= 0

  spec whole = turns_a_year(timing)
  claim (share_of(yearly, timing, month) * whole - yearly * turns_in(timing, month)).abs() < whole
}

// How much of the year's amount falls in this month, compared with the others.
fn Timing.weight(self, month: Month) -> Size {
  claim (result > 0) == @season.has(month)
  claim result == turns_in(self, month)

  if not @season.has(month) { return 0 }
  match @rhythm {
    :day | :week => month.days
    :market_day(days) => min(days, month.days)
    :month | :occasion(_) => 1
  }
}

fn Timing.weights(self) -> List<Size> {
  claim result.size == 12
  claim every at in 0..12 { result[at] == turns_in(self, Month.all[at]) }
  claim every months in 0..=12 { result[..months].sum() == turns_by(self, months) }
  claim result.sum() == turns_a_year(self)

  Month.all.map(month => @weight(month))
}

// How many times it happens in a year, in sevenths, since a season needn't be whole weeks.
pub fn Timing.sevenths(self) -> Int {
  claim result >= 1
  claim result == sevenths_a_year(self)

  total = @weights().sum()
  match @rhythm {
    :day | :market_day(_) | :month => 7 * total
    :week => total
    :occasion(times) => 7 * times
  }
}

// Shares a yearly amount among the months of the season. What can't be divided is carried on to
// the next month, so nothing is lost to rounding.
pub fn Timing.spread(self, yearly: i128) -> Monthly {
  require yearly >= 0
  claim result.sum() == yearly
  claim every share in result { share >= 0 }
  claim every at in 0..12 { result[at] == share_of(yearly, self, Month.all[at]) }
  claim every month: Month {
    if not @season.has(month) { result[Int(month)] == 0 }
  }

  weights = @weights()
  whole = weights.sum()
  var shares = nothing, carry: i128 = 0
  for at, weight in weights {
    invariant 0 <= carry < whole and shares.sum() * whole + carry == yearly * turns_by(self, at)
    invariant shares.sum() == due_by(yearly, self, at)
    invariant every later in at..12 { shares[later] == 0 }
    invariant every done in 0..at { shares[done] == share_of(yearly, self, Month.all[done]) }

    prove turns_by(self, at + 1) == turns_by(self, at) + weight
    due = yearly * weight + carry
    shares[at] = due / whole
    carry = due % whole
    proof due_is(yearly, self, at + 1, shares.sum(), carry)
    prove shares[at] == share_of(yearly, self, Month.all[at])
  }

  shares
}
