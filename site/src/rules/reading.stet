// Reads pasted test records. Each line has an age in hours, and may go on with how the test ended
// and how many parts ended that way: "120", "120 F", "5000+" or "5000, S, 40". Failures may have a
// range in place of an age: "24-168 F 2". If the test ran hot, the records have its hours
// multiplied up.
//
// A line that could mean two things is a problem and not a guess, since a wrong guess could count a
// surviving part as a failure.
import ./heat { Acceleration, hours_of_use }
import ./reading/columns { Heading }
import ./reading/lines { Field, Line, filled_lines, with_plain_breaks, without_remark }
import ./reading/text_spec { marks_survivor, marks_with_plus, record_lines }
import ./records { Age, Ending, Hours, PartCount, Record }
import ./thousands { without_thousands_commas }

pub table Fault   | explanation: Str {
  not_an_age      | "Begin the line with an age in hours, such as 1200 or 0.5."
  missing_age     | "This looks like a part with no age. Give its age in hours, or if it's a heading, take it out. For a part that was dead on arrival, give the time of the first check."
  age_range       | "An age has to be from 0.001 to 100,000,000 hours. For a part that was dead on arrival, give the time of the first check."
  heated_too_far  | "Multiplied by the test's factor, this age passes 100,000,000 hours."
  not_a_range     | "A range is two ages joined by a hyphen, with no spaces, as in 24-168."
  range_order     | "A range's first age has to be less than its second, as in 0-24."
  unfailed_range  | "A range is for parts that failed in it, so write F after it. For parts that were still working, give just the age at which their test ended."
  not_hours       | "Ages have to be in hours. Convert them, and change the heading to Hours."
  unheaded_ages   | "The ages' column has to be headed Hours. If this line is a part and not a heading, give its age."
  unknown_ending  | "After the age, write F for failed or S for still working."
  unclear_digit   | "A 1 or a 0 could mean either thing here. Write F for failed or S for still working."
  readout         | "This 1 or 0 could be how many of these parts failed. List each part once, with F or S: 24 F 1 for one that failed, and 500 S 229 for those still working at the end."
  missing_ending  | "A blank could mean either thing here. Write F for failed or S for still working."
  failed_survivor | "A + means still working, so this part can't also have failed."
  stray_plus      | "A + means still working, and goes after the age, as in 5000+. Move it, or take it out."
  stray_hash      | "A # here could hide a part or a heading. To write a remark, put a space after the #. Otherwise take it out."
  decimal_comma   | "A comma in a number could mean either thing here. Write 1.5 or 1500."
  not_a_count     | "The number of parts has to be a whole number from 1 to 1,000,000,000."
  extra_fields    | "A line has at most an age, F or S, and a number of parts."
  column_order    | "The heading doesn't fit this line. The columns have to be put in this order: the age in hours, F or S, and the number of parts, headed Parts."
}

// Lines count from 1.
pub data Problem { key line: Size, fault: Fault }

pub type Reading {
  pub readonly records: List<Record> = [],
  pub readonly problems: List<Problem> = [],
}
  // No figure can come from only the readable part of a text.
  claim @problems.is_empty() or @records.is_empty()

const failed_words: List<Text> = ["f", "fail", "failed", "failure", "dead"]

const survived_words: List<Text> = [
  "s", "survived", "survivor", "suspended", "suspension", "censored", "working", "running", "ok",
  "pass", "passed",
]

// What's written where a part's age isn't known.
const no_age: List<Text> = ["doa", "dead on arrival", "n/a", "na", "nan", "-", "?", "unknown"]

// What a line's first field gives. Only a range has `since`.
data Ages { since: Hours? = none, age: Age }

// What the text as a whole says about how to read each of its lines.
data Style { heading: Heading?, needs_endings: Bool, acceleration: Acceleration }

pub fn read_records(text: Str, acceleration: Acceleration = 1.0) -> Reading {
  spec written = record_lines(text)

  // Unless a line is pointed out, each line gives one record.
  claim if result.problems.is_empty() { result.records.size == written.size }

  // A line that's marked S or + never gives a failure.
  claim every i, record in result.records {
    i < written.size and (record.ending == :survived or not marks_survivor(written[i]))
  }

  lines = filled_lines(text)
  has_remark = with_plain_breaks(text).split('\n').list().any(line => without_remark(line) != line)
  if lines.is_empty() or not is_heading(lines[0]) {
    return read_lines(lines, style_of(lines, none, has_remark, acceleration))
  }

  (top, rest) = (lines[0], lines[1..])
  if is_part_without_age(top) {
    problems = read_lines(rest, style_of(rest, none, has_remark, acceleration)).problems
    return Reading { problems: [Problem { line: top.number, fault: :missing_age }] + problems }
  }

  // With nothing under it, a heading is judged by its own first title.
  heading = Heading(top.text)
  is_headed = heads_ages(heading, if rest.is_empty() { lines[..1] } else { rest })
  reading = read_lines(rest, style_of(rest, heading, has_remark, acceleration))

  // The lines' own faults come first, since a new title wouldn't mend days, or a wrong order.
  if reading.problems.is_empty() and not is_headed {
    return Reading { problems: [Problem { line: top.number, fault: :unheaded_ages }] }
  }

  reading
}

// Whether each line's first field is under a title for ages.
fn heads_ages(heading: Heading, lines: [Line]) -> Bool {
  Set.of(lines.map(line => line.fields[0].column)).all(column => heading.has_ages(column))
}

// A remark may be all that says that a part survived, on its own line or on any other.
fn style_of(
  lines: [Line],
  take heading: Heading?,
  has_remark: Bool,
  acceleration: Acceleration,
) -> Style {
  Style { needs_endings: has_remark or needs_endings(lines, heading), heading, acceleration }
}

// Whether anything in a text suggests that an age by itself might not be a failure's. Ages that are
// set apart in two columns are of two kinds, whatever the columns are called.
fn needs_endings(lines: [Line], heading: Heading?) -> Bool {
  if lines.any(line => marks_failure(line)) { return true }

  columns = lines.filter_map(line => lone_age_column(line))
  column = columns.first() else return false
  columns.any(other => other != column)
    or (heading is some(it) and (it.names_survivors() or it.has_failures_beside(column)))
}

fn read_lines(lines: [Line], style: Style) -> Reading {
  // The lines that are pointed out are just those that can't be read, each once and in order.
  claim result.problems.map(problem => problem.line)
    == lines.filter(line => read_record(line, style) fails _).map(line => line.number)

  claim if result.problems.is_empty() {
    result.records.size == lines.size
      and every i, line in lines { result.records[i] == read_record(line, style) }
  }

  claim every i, record in result.records {
    i < lines.size and (record.ending == :survived or not marks_survivor(lines[i].text))
  }

  var records = List<Record>(), problems = List<Problem>()
  for line in lines {
    record = read_record(line, style) catch fault {
      problems.push(Problem { line: line.number, fault })
      continue
    }

    records.push(record)
  }

  if problems.is_empty() { Reading { records } } else { Reading { problems } }
}

fn is_heading(line: Line) -> Bool {
  not line.text.bytes.any(byte => byte.is_digit() or byte == '#')
}

// Whether a line with no digits is a record and not a heading, as "DOA,F" is. "F,S" is two titles,
// and an F by itself is one.
fn is_part_without_age(line: Line) -> Bool {
  words = line.fields.map(field => field.text)
  (before, last) = (words[..words.size - 1], words[words.size - 1])
  is_marked =
    last is "f" | "s" and line.fields[before.size].column > 0 and not before.any(is_ending)
  is_marked or no_age.has((if is_ending(last) { before } else { words[..] }).join(" "))
}

fn is_ending(word: Text) -> Bool { failed_words.has(word) or survived_words.has(word) }

fn marks_failure(line: Line) -> Bool {
  line.fields.get(1) is some(field) and (field.text == "1" or failed_words.has(field.text))
}

fn lone_age_column(line: Line) -> Size? {
  [field] = line.fields else return none
  if field.text.ends_with("+") { none } else { field.column }
}

// A table of readouts gives the failures that each one found, and the parts that were on test.
fn may_be_readout(line: Line, heading: Heading) -> Bool {
  [_, failed, parts] = line.fields else return false
  failed.text is "1" | "0"
    and heading.may_count_failures(failed.column)
    and heading.counts_parts(parts.column)
}

// Whether a field says that its parts ended this way. A 1 or a 0 needs a title to explain it.
spec fn says(field: Field, style: Style, ending: Ending) -> Bool {
  has_title = style.heading is some(heading) and heading.has_one_for_failed(field.column)
  match ending {
    :failed => failed_words.has(field.text) or (has_title and field.text == "1")
    :survived =>
      survived_words.has(field.text) or field.text == "+" or (has_title and field.text == "0")
  }
}

// The number of parts comes last, after the age and any F or S.
spec fn count_field(fields: [Field], style: Style) -> Field? {
  match fields {
    [_, second] if not (says(second, style, :failed) or says(second, style, :survived)) => second
    [_, _, third] => third
    else => none
  }
}

// A line as the help shows it: an age and F or S, or a range and F, and perhaps a number of parts.
spec fn is_plain(line: Line, style: Style) -> Bool {
  fields = line.fields
  2 <= fields.size <= 3
    and not line.text.has('+')
    and not line.text.has('#')
    and not line.has_cut_number()
    and not fields[0].text.ends_with("+")
    and read_ages(fields[0].text, style.acceleration) returns ages
    and (fields[1].text == "f" or (fields[1].text == "s" and ages.since is none))
    and (fields.size == 2
      or (parsed_int(fields[2].text) is some(parts) and 1 <= parts <= 1_000_000_000))
}

fn read_record(line: Line, style: Style) -> Record {
  spec second = line.fields.get(1)
  claim if succeeds and marks_survivor(line.text) { result.ending == :survived }

  // Parts have failed only if the line says so, or is a lone age where that's allowed.
  claim if succeeds {
    (result.ending == :failed)
      == if second is some(field) {
        says(field, style, :failed)
      } else {
        not style.needs_endings and not line.fields[0].text.ends_with("+")
      }
  }

  // A record has the ages of its line's first field, and a range is always a failure.
  claim if succeeds {
    read_ages(line.fields[0].text.trim_suffix("+"), style.acceleration) returns ages
      and result.age == ages.age
      and result.since == ages.since
      and (ages.since is none or result.ending == :failed)
  }

  // A line is one part unless it gives their number, and a heading has to say that it's that.
  claim if succeeds { line.fields.size <= 3 }
  claim if succeeds {
    if count_field(line.fields, style) is some(field) {
      parsed_int(field.text.trim_prefix("x")) == result.parts
        and (style.heading?.counts_parts(field.column) else true)
    } else {
      result.parts == 1
    }
  }

  // A reader that refused everything would meet the claims above.
  claim if style.heading is none and is_plain(line, style) {
    succeeds and (result.ending == :failed) == (line.fields[1].text == "f")
  }

  if line.text.has('#') { fail Fault.stray_hash }
  if line.has_cut_number() { fail Fault.decimal_comma }

  fields = line.fields
  first = fields[0]
  if style.heading is some(heading) {
    if heading.has_other_unit(first.column) { fail Fault.not_hours }
    if heading.has_parts_for_ages(first.column) { fail Fault.column_order }
  }

  Ages { since, age } = read_ages(first.text.trim_suffix("+"), style.acceleration)
  if style.heading is some(heading) and may_be_readout(line, heading) { fail Fault.readout }
  if has_spaced_range(line) { fail Fault.not_a_range }
  if since is not none and not is_marked_failed(line, style) { fail Fault.unfailed_range }
  if first.text.ends_with("+") { return read_survivor(age, fields[1..], style) }
  record = match fields[1..] {
    [] if style.needs_endings => fail Fault.missing_ending
    [] => Record { age, ending: :failed }
    [field, ..] => Record {
      age,
      ending: read_ending(field, style),
      parts: read_count(fields[2..], style),
      since,
    }
  }

  // To a number a + is only a sign, but whoever wrote it may have meant a survivor.
  if record.ending == :failed and has_plus_mark(line.text) { fail Fault.stray_plus }
  record
}

fn has_spaced_range(line: Line) -> Bool {
  line.fields.size > 2
    and line.fields[1].text is "-" | "–"
    and line.text.contains(" {line.fields[1].text} ")
}

fn is_marked_failed(line: Line, style: Style) -> Bool {
  not line.fields[0].text.ends_with("+")
    and line.fields.get(1) is some(field)
    and read_ending(field, style) == :failed
}

fn has_plus_mark(line: Str) -> Bool {
  claim result == marks_with_plus(line)

  for at, byte in line.bytes {
    if byte == '+' and (at == 0 or line[at - 1].lower_ascii() != 'e') { return true }
  }

  false
}

// After a +, an S is allowed but isn't needed.
fn read_survivor(age: Age, rest: [Field], style: Style) -> Record {
  ending = rest.first().map(field => ending_named(field, style)) else none
  if ending == :failed { fail Fault.failed_survivor }
  parts = read_count(rest[if ending is none { 0 } else { 1 }..], style)
  Record { age, ending: :survived, parts }
}

fn read_ages(field: Str, acceleration: Acceleration) -> Ages {
  claim if succeeds { not field.has('s') }

  // to_float refuses an S too, but the prover can't reliably show that.
  if field.has('s') { fail Fault.not_an_age }
  if field.to_float() is some(hours) { return Ages { age: age_of(hours, acceleration) } }

  (first, second) = cut_range(field) else fail Fault.not_an_age
  start = without_thousands_commas(first).to_float() else fail Fault.not_an_age
  end = without_thousands_commas(second).to_float() else fail Fault.not_a_range
  (since, age) = (in_use(start, acceleration), age_of(end, acceleration))
  if start < 0.0 { fail Fault.age_range }
  if since >= age { fail Fault.range_order }
  Ages { since, age }
}

// A hyphen that follows an E is an exponent's, as in 1e-3.
fn cut_range(field: Str) -> (Str, Str)? {
  if field.cut_text("–") is (first, some(second)) { return (first, second) }
  for at in 1..field.size {
    if field[at] == '-' and field[at - 1] != 'e' { return (field[..at], field[at + 1..]) }
  }

  none
}

fn age_of(hours: F64, acceleration: Acceleration) -> Age {
  used = in_use(hours, acceleration)
  if used > 100_000_000 and acceleration > 1.0 { fail Fault.heated_too_far }
  Age.of(used) else fail Fault.age_range
}

// The hours are only rounded once they've been multiplied.
fn in_use(hours: F64, acceleration: Acceleration) -> Hours {
  thousandths = (hours_of_use(hours, acceleration) * 1000.0).round()
  Hours.units(thousandths.to_int() else fail Fault.age_range)
}

fn ending_named(field: Field, style: Style) -> Ending? {
  reads_digits = style.heading?.has_one_for_failed(field.column) else false
  match field.text {
    "1" if reads_digits => :failed
    "0" if reads_digits => :survived
    word if failed_words.has(word) => :failed
    word if word == "+" or survived_words.has(word) => :survived
    else => none
  }
}

fn read_ending(field: Field, style: Style) -> Ending {
  claim if succeeds and result == :failed { not field.text.bytes.has('s') }

  if ending_named(field, style) is some(ending) { return ending }
  fail if field.text is "1" | "0" { Fault.unclear_digit } else { Fault.unknown_ending }
}

fn read_count(fields: [Field], style: Style) -> PartCount {
  claim if succeeds {
    every field in fields { not field.text.bytes.has('s') }
  }

  field = fields.first() else return 1
  if style.heading is some(heading) and not heading.counts_parts(field.column) {
    fail Fault.column_order
  }

  if fields.size > 1 { fail Fault.extra_fields }
  count = field.text.trim_prefix("x").to_int() else fail Fault.not_a_count
  PartCount.of(count) else fail Fault.not_a_count
}
