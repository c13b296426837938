// Reads one line's fields as a record, or says why it can't.
import ../heat { Acceleration }
import ../records { Age, Ending, PartCount, Record }
import ./ages { Ages, read_ages }
import ./columns { Heading }
import ./faults { Fault }
import ./line_spec { count_field, is_plain, says }
import ./lines { Field, Line }
import ./text_spec { marks_survivor, marks_with_plus }

pub const failed_words: List<Text> = ["f", "fail", "failed", "failure", "dead"]

pub const survived_words: List<Text> = [
  "s", "survived", "survivor", "suspended", "suspension", "censored", "working", "running", "ok",
  "pass", "passed",
]

// What the text as a whole says about how to read each of its lines.
pub data Style { heading: Heading?, needs_endings: Bool, acceleration: Acceleration }

// A line gets just one message, so where it has several faults, the order of these refusals picks
// it. Each comes before those that it would make misleading.
pub fn read_record(line: Line, style: Style) -> Record {
  spec second = line.fields.get(1)
  claim if succeeds and marks_survivor(line.text) { result.ending == :survived }

  // Parts have failed only if the line says so, or is a lone age where that's allowed.
  claim if succeeds {
    (result.ending == :failed)
      == if second is some(field) {
        says(field, style, :failed)
      } else {
        not style.needs_endings and not line.fields[0].text.ends_with("+")
      }
  }

  // A record has the ages of its line's first field, and a range is always a failure.
  claim if succeeds {
    read_ages(line.fields[0].text.trim_suffix("+"), style.acceleration) returns ages
      and result.age == ages.age
      and result.since == ages.since
      and (ages.since is none or result.ending == :failed)
  }

  // A line is one part unless it gives their number, and a heading has to say that it's that.
  claim if succeeds { line.fields.size <= 3 }
  claim if succeeds {
    if count_field(line.fields, style) is some(field) {
      parsed_int(field.text.trim_prefix("x")) == result.parts
        and (style.heading?.counts_parts(field.column) else true)
    } else {
      result.parts == 1
    }
  }

  // A reader that refused everything would meet the claims above.
  claim if style.heading is none and is_plain(line, style) {
    succeeds and (result.ending == :failed) == (line.fields[1].text == "f")
  }

  // With either of these, the fields may not be the ones that were meant.
  if line.text.has('#') { fail Fault.stray_hash }
  if line.has_cut_number() { fail Fault.decimal_comma }

  // If the first column isn't hours, there's no use in mending the number that's in it.
  fields = line.fields
  first = fields[0]
  if style.heading is some(heading) {
    if heading.has_other_unit(first.column) { fail Fault.not_hours }
    if heading.has_parts_for_ages(first.column) { fail Fault.column_order }
  }

  Ages { since, age } = read_ages(first.text.trim_suffix("+"), style.acceleration)

  // These say what the line seems to be, where the checks below would blame just one field.
  if style.heading is some(heading) and may_be_readout(line, heading) { fail Fault.readout }
  if has_spaced_range(line) { fail Fault.not_a_range }
  if since is not none and not is_marked_failed(line, style) { fail Fault.unfailed_range }

  // The rest of the fields are read from left to right.
  if first.text.ends_with("+") { return read_survivor(age, fields[1..], style) }
  record = match fields[1..] {
    [] if style.needs_endings => fail Fault.missing_ending
    [] => Record { age, ending: :failed }
    [field, ..] => Record {
      age,
      ending: read_ending(field, style),
      parts: read_count(fields[2..], style),
      since,
    }
  }

  // To a number a + is only a sign, but whoever wrote it may have meant a survivor. This comes
  // last, since a + does no harm on a survivor's line.
  if record.ending == :failed and has_plus_mark(line.text) { fail Fault.stray_plus }
  record
}

// A table of readouts gives the failures that each one found, and the parts that were on test.
fn may_be_readout(line: Line, heading: Heading) -> Bool {
  [_, failed, parts] = line.fields else return false
  failed.text is "1" | "0"
    and heading.may_count_failures(failed.column)
    and heading.counts_parts(parts.column)
}

fn has_spaced_range(line: Line) -> Bool {
  line.fields.size > 2
    and line.fields[1].text is "-" | "–"
    and line.text.contains(" {line.fields[1].text} ")
}

fn is_marked_failed(line: Line, style: Style) -> Bool {
  not line.fields[0].text.ends_with("+")
    and line.fields.get(1) is some(field)
    and read_ending(field, style) == :failed
}

fn has_plus_mark(line: Str) -> Bool {
  claim result == marks_with_plus(line)

  for at, byte in line.bytes {
    if byte == '+' and (at == 0 or line[at - 1].lower_ascii() != 'e') { return true }
  }

  false
}

// After a +, an S is allowed but isn't needed.
fn read_survivor(age: Age, rest: [Field], style: Style) -> Record {
  ending = rest.first().map(field => ending_named(field, style)) else none
  if ending == :failed { fail Fault.failed_survivor }
  parts = read_count(rest[if ending is none { 0 } else { 1 }..], style)
  Record { age, ending: :survived, parts }
}

fn ending_named(field: Field, style: Style) -> Ending? {
  reads_digits = style.heading?.has_one_for_failed(field.column) else false
  match field.text {
    "1" if reads_digits => :failed
    "0" if reads_digits => :survived
    word if failed_words.has(word) => :failed
    word if word == "+" or survived_words.has(word) => :survived
    else => none
  }
}

fn read_ending(field: Field, style: Style) -> Ending {
  claim if succeeds and result == :failed { not field.text.bytes.has('s') }

  if ending_named(field, style) is some(ending) { return ending }
  fail if field.text is "1" | "0" { Fault.unclear_digit } else { Fault.unknown_ending }
}

fn read_count(fields: [Field], style: Style) -> PartCount {
  claim if succeeds {
    every field in fields { not field.text.bytes.has('s') }
  }

  field = fields.first() else return 1
  if style.heading is some(heading) and not heading.counts_parts(field.column) {
    fail Fault.column_order
  }

  if fields.size > 1 { fail Fault.extra_fields }
  count = field.text.trim_prefix("x").to_int() else fail Fault.not_a_count
  PartCount.of(count) else fail Fault.not_a_count
}
