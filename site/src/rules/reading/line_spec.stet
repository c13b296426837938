// What one line's fields say, for the claims on `read_record`. This is never run, and is kept apart
// from the code that it checks, however alike they look.
import ../records { Ending }
import ./ages { read_ages }
import ./lines { Field, Line }
import ./one_line { Style, failed_words, survived_words }

// Whether a field says that its parts ended this way. A 1 or a 0 needs a title to explain it.
pub spec fn says(field: Field, style: Style, ending: Ending) -> Bool {
  has_title = style.heading is some(heading) and heading.has_one_for_failed(field.column)
  match ending {
    :failed => failed_words.has(field.text) or (has_title and field.text == "1")
    :survived =>
      survived_words.has(field.text) or field.text == "+" or (has_title and field.text == "0")
  }
}

// The number of parts comes last, after the age and any F or S.
pub spec fn count_field(fields: [Field], style: Style) -> Field? {
  match fields {
    [_, second] if not (says(second, style, :failed) or says(second, style, :survived)) => second
    [_, _, third] => third
    else => none
  }
}

// A line as the help shows it: an age and F or S, or a range and F, and perhaps a number of parts.
pub spec fn is_plain(line: Line, style: Style) -> Bool {
  fields = line.fields
  2 <= fields.size <= 3
    and not line.text.has('+')
    and not line.text.has('#')
    and not line.has_cut_number()
    and not fields[0].text.ends_with("+")
    and read_ages(fields[0].text, style.acceleration) returns ages
    and (fields[1].text == "f" or (fields[1].text == "s" and ages.since is none))
    and (fields.size == 2
      or (parsed_int(fields[2].text) is some(parts) and 1 <= parts <= 1_000_000_000))
}
