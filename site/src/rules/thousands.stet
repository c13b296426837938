// Reads the commas in a number such as 1,500, for the records and for the page's fields alike.
import ./proofs/bytes

// Leaves any other comma where it is, so that "1,5" isn't read as 15.
pub fn without_thousands_commas(field: Str) -> Text {
  claim every byte in field.bytes { byte == ',' or result.bytes.has(byte) }

  proof bytes.parts_keep(field, ',')
  proof bytes.join_keeps(field.bytes.parts(','), "")
  if groups_thousands(field) { field.split(',').list().join("") } else { Text(field) }
}

// The number may have the x of a count or a + before it, and a survivor's + after it.
fn groups_thousands(field: Str) -> Bool {
  (whole, fraction) = field.trim_suffix("+").cut('.')
  groups = whole.split(',').list()
  lead = groups[0].trim_prefix("x").trim_prefix("+")
  groups[0].size <= 3
    and is_digits(lead)
    and not lead.starts_with("0")
    and groups[1..].all(group => group.size == 3 and is_digits(group))
    and not (fraction?.has(',') else false)
}

fn is_digits(text: Str) -> Bool {
  not text.is_empty() and text.bytes.all(byte => byte.is_digit())
}
