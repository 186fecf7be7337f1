// Why one of the twelve months always begins a rice year in which nothing more is short than the
// whole year lacks.
part of rice_store

// How many months after `first` the month `at` comes.
spec fn steps_to(at: Int, first: Int) -> Int {
  if at >= first { at - first } else { at + 12 - first }
}

// The total of the first so many months from January.
spec fn total_by(changes: MonthlySpecks, months: Int) -> Int {
  if 0 <= months <= 12 { changes[..months].sum() } else { 0 }
}

// The total of so many months from `first`, which may run on past December.
spec fn gain(changes: MonthlySpecks, first: Int, months: Int) -> Int {
  opaque

  claim if months == 0 and first <= 12 { result == 0 }
  claim if months == 12 and first >= 0 { result == changes.sum() }

  end = first + months
  through_end = if end <= 12 {
    total_by(changes, end)
  } else {
    changes.sum() + total_by(changes, end - 12)
  }

  through_end - total_by(changes, first)
}

proof fn gain_grows(changes: MonthlySpecks, first: Int, months: Int, at: Int) {
  require 0 <= first < 12 and 0 <= at < 12 and steps_to(at, first) == months
  claim gain(changes, first, months + 1) == gain(changes, first, months) + changes[at]
}

// Of the months up to `last`, the one that begins with the running total at its lowest.
spec fn low_point(changes: MonthlySpecks, last: Int) -> Int {
  claim 0 <= result <= max(last, 0)
  claim every at in 0..=last { total_by(changes, result) <= total_by(changes, at) }

  if last <= 0 { return 0 }
  earlier = low_point(changes, last - 1)
  if total_by(changes, last) < total_by(changes, earlier) { last } else { earlier }
}

// A year that begins there never falls further behind than it ends.
proof fn low_point_is_best(changes: MonthlySpecks, months: Int) {
  require 0 <= months <= 12
  claim gain(changes, low_point(changes, 11), months) >= min(changes.sum(), 0)

  spec first = low_point(changes, 11)
  prove total_by(changes, first) <= total_by(changes, 0)
  prove total_by(changes, 12) == changes.sum()
}
