pub table Currency | sign: Str {
  pound            | "£"
  euro             | "€"
  dollar           | "$"
}

// The step that passengers pay in, in cents.
pub table Rounding | step: Int? {
  exact            | none
  ten_cents        | 10
  fifty_cents      | 50
  hundred_cents    | 100
}

pub fn Currency.text(self, cents: Int) -> Text {
  "{@sign}{(cents / 100).with_commas()}.{(cents % 100).zero_pad(2)}"
}

expect Currency.pound.text(5) == "£0.05"
expect Currency.euro.text(123_450) == "€1,234.50"
