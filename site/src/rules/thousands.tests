import ./samples { spellings }

// Whether a number's commas are just where the page itself would write them.
fn has_thousands_commas(number: Str) -> Bool {
  unsigned = number.trim_prefix("+").trim_prefix("-")
  (whole, fraction) = unsigned.cut('.')
  whole.replace(",", "").to_int()?.with_commas() == whole and not (fraction?.has(',') else false)
}

test "a number with commas is only read if they group its thousands" {
  for text in spellings(["0", "1", "25", "500", ",", ".", "e", "+", "-"], 5) {
    if not text.has(',') { continue }
    if without_thousands_commas(text).to_float() is some(number) {
      expect has_thousands_commas(text) and text.replace(",", "").to_float() == number
    }
  }
}

test "a number that the page writes with commas is read back" (whole: u32) {
  fraction = each("", ".", ".25", "+")
  expect without_thousands_commas("{Int(whole).with_commas()}{fraction}") == "{whole}{fraction}"
}
