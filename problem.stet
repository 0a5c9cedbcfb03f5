// The reasons why a table can't be built, asked about or encoded.

pub type Problem =
  | repeated_name(Text)
  | wrong_size                   // The table doesn't have one row and one column for each name.
  | bad_correlation(Text, Text)  // It's outside -1 to 1, or a diagonal entry isn't 1.
  | not_symmetric(Text, Text)
  | unknown_series(Text)
  | bad_amount(Text)         // This series' amount is infinite or NaN.
  | negative_variance(Text)  // The original table gives this exposure no risk to preserve.

Problem is Shown {
  fn text(self) -> Text {
    match self {
      :repeated_name(name) => "two series are named {name}"
      :wrong_size => "the table needs one row and one column for each name"
      :bad_correlation(a, b) => "the correlation of {a} with {b} is impossible"
      :not_symmetric(a, b) => "the table has two different correlations for {a} and {b}"
      :unknown_series(name) => "the table has no series named {name}"
      :bad_amount(name) => "the amount of {name} isn't a finite number"
      :negative_variance(name) => "the original table gives exposure {name} a negative variance"
    }
  }
}
