// Reads numbers as event generators print them. The values are only for checks: what's written out
// is always the original text.

const exponent_start = ascii_set("Dd+-")

// Returns none for anything but a finite number, such as NaN or Fortran's row of asterisks.
pub fn parse_real(word: [u8]) -> F64? { word.to_float() else parse_fortran_real(word) }

// Fortran may write 1.5E+02 as 1.5D+02, and leaves the letter out if the exponent has three digits,
// as in 1.5-100.
fn parse_fortran_real(word: [u8]) -> F64? {
  if word.is_empty() { return none }
  at = 1 + try word[1..].find_in(exponent_start)
  mantissa = word[..at]
  if word[at].is_letter() { return concat([mantissa, "e", word[at + 1..]]).to_float() }
  if word[at + 1..].size != 3 { return none }
  concat([mantissa, "e", word[at..]]).to_float()
}

test "reads C's numbers and Fortran's" {
  expect parse_real(each("150", "150.", "+1.5e+02", ".15E3", "1.5D+02", "15d1")) == 150.0
  expect parse_real("-1.5D-01") == -0.15
  expect parse_real("1.5-100") == 1.5e-100
}

test "refuses what isn't a finite number" {
  word = each("", "-", "NaN", "Infinity", "******", "1e999", "1.5E", "1.5D", "1.5-2", "1.5-2.0")
  expect parse_real(word) is none
}
