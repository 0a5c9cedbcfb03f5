// The reasons why a table can't be built, asked about or encoded.

pub type Problem =
  | repeated_name(Text)
  | wrong_size
  | bad_correlation(Text, Text)
  | not_symmetric(Text, Text)
  | unknown_series(Text)
  | bad_amount(Text)
  | risk_overflows
  | negative_variance(Text)
  | bad_tolerance
  | names_differ
  | risk_missed(Text)
  | correlation_missed(Text, Text)
  | guarantee_missed
  | no_guarantee
  | bad_decimals

Problem is Shown {
  fn text(self) -> Text {
    match self {
      :repeated_name(name) => "two series are named {name}"
      :wrong_size => "there has to be one row, column or amount for each name"
      :bad_correlation(a, b) => "the correlation of {a} with {b} is impossible"
      :not_symmetric(a, b) => "the table has two different correlations for {a} and {b}"
      :unknown_series(name) => "the table has no series named {name}"
      :bad_amount(name) => "the amount of {name} isn't a finite number"
      :risk_overflows => "the risk is too large for a float"
      :negative_variance(name) => "the original table gives exposure {name} a negative variance"
      :bad_tolerance => "a tolerance is negative or NaN, or a guarantee is out of range"
      :names_differ => "the two tables don't have the same names in the same order"
      :risk_missed(name) => "the risk of exposure {name} isn't within the tolerance"
      :correlation_missed(a, b) => "the correlation of {a} with {b} isn't within the tolerance"
      :guarantee_missed => "the risk of every exposure can't be shown to be within the guarantee"
      :no_guarantee => "the table has no guarantee, so it can't say where an original risk lay"
      :bad_decimals => "the number of decimals has to be from 1 to 9"
    }
  }
}
