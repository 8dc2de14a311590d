// Writes numbers that are too large or too small to read in full.

// Writes a number with a power of ten, and with no more figures than it needs.
pub fn scientific(number: F64, max_figures: Size = 17) -> Text {
  require number >= 0.0, max_figures >= 1

  if number == 0.0 { return "0" }
  (digits, exponent) = number.decimal_digits() else panic("it's finite")
  dropped = max("{digits}".size - max_figures, 0)
  kept = "{(digits + 10.pow(dropped) / 2) / 10.pow(dropped)}"
  figures = kept.trim_chars("0")
  point = if figures.size > 1 { "." } else { "" }
  "{figures[..1]}{point}{figures[1..]}e{exponent + dropped + kept.size - 1}"
}

expect scientific(6e6) == "6e6" and scientific(1_234_567.0) == "1.234567e6"
expect scientific(4.45678e-6, 4) == "4.457e-6" and scientific(0.99996, 4) == "1e0"

test "a number with all its figures reads back the same" (number: F64) {
  if number > 0.0 and number.is_finite() { expect scientific(number).to_float() == number }
}
