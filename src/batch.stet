// The weight of a batch, as it's given on the command line. In Danish, 2.000 is two thousand, so
// the spelling matters as well as the number.
import ./farm { Kg }

pub type Batch { pub readonly weight: Kg, written: Text }

pub Batch is Shown {
  fn text(self) -> Text { @written }
}

pub Batch is FromText {
  misfit = "has to be a number with at most 3 decimal places"

  fn read(text: Str) -> Batch? { Batch { weight: try Kg.read(text), written: text } }
}

pub fn Batch.may_be_thousands(self) -> Bool {
  (whole, some(rest)) = @written.cut('.') else return false
  1 <= whole.size <= 3
    and not whole.starts_with("0")
    and rest.size == 3
    and (whole + rest).bytes.all(byte => byte.is_digit())
}

// Clear ways to write what it means if the point separates thousands, and if it's a decimal point.
pub fn Batch.clear_spellings(self) -> (Text, Text) {
  in_decimals = if @written.ends_with("0") {
    @weight.text().without_trailing_zeros()
  } else {
    "{@written}0"  // All three decimals are needed, so only a fourth makes it clear.
  }

  (@written.replace(".", ""), in_decimals)
}
