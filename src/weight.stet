// The two units of weight, and every conversion between them and to the kilograms that are shown.
import ./money

// Weights are worked out in specks. Every quantity and its milled share are whole milligrams, and a
// milligram's specks divide by any number up to 12. So a seventh of one is exact too, and so is its
// share of any number of months.
pub type Specks = i128

// A weight for each month from January.
pub type MonthlySpecks = [Specks; 12]

pub const milligram = 27_720
pub const gram = 1000 * milligram
pub const kilogram = 1000 * gram

// A question's weights are saved with its answer, and files have them in milligrams.
pub type Milligrams = distinct i128

// Drops any fraction of a milligram.
pub fn in_milligrams(weight: Specks) -> Milligrams { Milligrams(weight / milligram) }

pub fn Milligrams.in_specks(self) -> Specks { i128(self) * milligram }

const milligrams_in_gram = gram / milligram

// An edited file can hold a number that's too large to round. No question has such a weight, so
// it's left as it is, and the file still opens.
pub fn Milligrams.to_nearest_gram(self) -> Milligrams {
  raised = i128(self).checked_add(milligrams_in_gram / 2) else return self
  Milligrams(raised / milligrams_in_gram * milligrams_in_gram)
}

pub fn nearest_kg(weight: Specks) -> i128 { (weight + kilogram / 2) / kilogram }

// In kilograms, to the nearest gram.
pub fn weight_text(weight: Specks) -> Text {
  require weight >= 0

  grams = i128(in_milligrams(weight).to_nearest_gram()) / milligrams_in_gram
  "{money.with_commas(grams / 1000)}.{Int(grams % 1000).zero_pad(3)}".without_trailing_zeros()
    + " kg"
}
