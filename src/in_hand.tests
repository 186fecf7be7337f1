import ./calendar { Year }
import ./loan { Loan }
import ./samples { amount, june_loan, working_family }

fn in_hand_of(family: Household, year: Year = :normal) -> InHand {
  of(family, Outlook(family, year)) else panic("it has savings or a loan")
}

fn InHand.finding(self) -> (Month?, Month, i128) { (@runs_out, @lowest_in, @lowest) }

test "savings are followed from the first month" {
  normal = in_hand_of(working_family("200,000r"))
  expect normal.month_ends == [
    300_000, 400_000, 500_000, 0, -500_000, -1_000_000, -900_000, -800_000, -700_000, 1_400_000,
    1_500_000, 1_600_000,
  ]
  expect normal.finding() == (:jul, :aug, -1_000_000)
  expect in_hand_of(working_family("200,000r"), :poor).finding() == (:jun, :aug, -1_600_000)
}

test "cash that comes to exactly 0 lasts" {
  expect in_hand_of(working_family("$300")).finding() == (none, :aug, 0)
  expect in_hand_of(working_family("$300"), :poor).runs_out == :aug
  expect in_hand_of(Household { ..working_family("$300"), rate: 3999 }).finding()
    == (:aug, :aug, -300)
}

test "what's borrowed and repaid is counted" {
  expect in_hand_of(working_family("200,000r", [june_loan(:equal_parts)])).finding()
    == (:aug, :nov, -560_000)
  family = working_family("200,000r", [june_loan(:interest_monthly)])
  expect in_hand_of(family).finding() == (none, :aug, 164_000)
  expect in_hand_of(family, :poor).finding() == (:aug, :dec, -708_000)
}

test "of months that are as low, the lowest is the earliest from the first month" {
  // A poor year is at its lowest from August to November.
  expect in_hand_of(Household { ..working_family("0"), first_month: :jan }, :poor).lowest_in == :aug
  idle = Household { first_month: each(Month.all), savings: amount("$5") }
  expect in_hand_of(idle).finding() == (none, idle.first_month, 20_000)
}

test "the cash is followed once there's a loan or savings, even of 0" {
  expect of(working_family(none), Outlook(working_family(none), :normal)) is none
  expect in_hand_of(working_family("0")).finding() == (:jun, :aug, -1_200_000)
  expect in_hand_of(working_family(none, [Loan { taken: :earlier }]))
    == in_hand_of(working_family("0"))
}

test "cash runs out only in a lean month, and ends as far ahead as the year does" (
  variation: samples.Variation,
  terms: Loan,
  first_month: Month,
  year: Year,
) {
  var family = Household { ..variation.family(), first_month, savings: amount("$100") }
  family.activities.push(samples.borrowing(Loan { ..terms, amount: amount("$400") }))
  (outlook, cash) = (Outlook(family, year), in_hand_of(family, year))
  if cash.runs_out is some(month) { expect outlook.is_lean(month) }
  expect cash.month_ends[11] == 100 * family.rate + outlook.year_end()
}
