// Reads pasted test records. Each line has an age in hours, and may go on with how the test ended
// and how many parts ended that way: "120", "120 F", "5000+" or "5000, S, 40". Failures may have a
// range in place of an age: "24-168 F 2". If the test ran hot, the records have its hours
// multiplied up.
//
// A line that could mean two things is a problem and not a guess, since a wrong guess could count a
// surviving part as a failure.
import ./columns { Heading, cells_of, is_separator }
import ./heat { Acceleration, hours_of_use }
import ./proofs/bytes
import ./records { Age, Ending, Hours, PartCount, Record }
import ./thousands { without_thousands_commas }

pub table Fault   | explanation: Str {
  not_an_age      | "Begin the line with an age in hours, such as 1200 or 0.5."
  missing_age     | "This looks like a part with no age. Give its age in hours, or if it's a heading, take it out. For a part that was dead on arrival, give the time of the first check."
  age_range       | "An age has to be from 0.001 to 100,000,000 hours. For a part that was dead on arrival, give the time of the first check."
  heated_too_far  | "Multiplied by the test's factor, this age passes 100,000,000 hours."
  not_a_range     | "A range is two ages joined by a hyphen, with no spaces, as in 24-168."
  range_order     | "A range's first age has to be less than its second, as in 0-24."
  unfailed_range  | "A range is for parts that failed in it, so write F after it. For parts that were still working, give just the age at which their test ended."
  not_hours       | "Ages have to be in hours. Convert them, and change the heading to Hours."
  unheaded_ages   | "The ages' column has to be headed Hours. If this line is a part and not a heading, give its age."
  unknown_ending  | "After the age, write F for failed or S for still working."
  unclear_digit   | "A 1 or a 0 could mean either thing here. Write F for failed or S for still working."
  readout         | "This 1 or 0 could be how many of these parts failed. List each part once, with F or S: 24 F 1 for one that failed, and 500 S 229 for those still working at the end."
  missing_ending  | "A blank could mean either thing here. Write F for failed or S for still working."
  failed_survivor | "A + means still working, so this part can't also have failed."
  stray_plus      | "A + means still working, and goes after the age, as in 5000+. Move it, or take it out."
  stray_hash      | "A # here could hide a part or a heading. To write a remark, put a space after the #. Otherwise take it out."
  decimal_comma   | "A comma in a number could mean either thing here. Write 1.5 or 1500."
  not_a_count     | "The number of parts has to be a whole number from 1 to 1,000,000,000."
  extra_fields    | "A line has at most an age, F or S, and a number of parts."
  column_order    | "The heading doesn't fit this line. The columns have to be put in this order: the age in hours, F or S, and the number of parts, headed Parts."
}

// Lines count from 1.
pub data Problem { key line: Size, fault: Fault }

pub type Reading {
  pub readonly records: List<Record> = [],
  pub readonly problems: List<Problem> = [],
}
  // No figure can come from only the readable part of a text.
  claim @problems.is_empty() or @records.is_empty()

const failed_words: List<Text> = ["f", "fail", "failed", "failure", "dead"]

const survived_words: List<Text> = [
  "s", "survived", "survivor", "suspended", "suspension", "censored", "working", "running", "ok",
  "pass", "passed",
]

// What's written where a part's age isn't known.
const no_age: List<Text> = ["doa", "dead on arrival", "n/a", "na", "nan", "-", "?", "unknown"]

// Columns count from 0.
data Field { text: Text, column: Size }

type Line { number: Size, text: Text, fields: List<Field> }
  claim loses_nothing_of(@text, @fields)

// What a line's first field gives. Only a range has `since`.
data Ages { since: Hours? = none, age: Age }

// What the text as a whole says about how to read each of its lines.
data Style { heading: Heading?, needs_endings: Bool, acceleration: Acceleration }

// A line with only these on it is blank.
const separators = ascii_set(" \t\n\r\u{c},;\"")

spec fn is_filled(line: [u8]) -> Bool { line.any(byte => not is_separator(byte)) }

// A line's first # begins a remark if a space follows it, or nothing does.
spec fn outside_remark(line: [u8]) -> [u8] {
  at = line.find('#') else return line
  if at + 1 == line.size or line[at + 1] == ' ' { line[..at] } else { line }
}

// Every line of a text, without its remark.
spec fn written_lines(text: Str) -> List<List<u8>> {
  plain = text.bytes.replace("\u{feff}", "").replace("\r\n", "\n").replace("\r", "\n")
  plain.parts('\n').map(line => outside_remark(line))
}

// The lines that each have to give a record. A first line with no digits and no # is a heading.
spec fn record_lines(text: Str) -> List<List<u8>> {
  filled = written_lines(text).filter(is_filled)
  if filled.size > 0 and not filled[0].any(byte => byte is '0'..='9' | '#') {
    filled[1..]
  } else {
    filled
  }
}

// Whether a line has an S anywhere on it, or a + that isn't an exponent's, as in 1.2E+03.
spec fn marks_survivor(line: [u8]) -> Bool {
  line.has('s') or line.has('S') or marks_with_plus(line)
}

spec fn marks_with_plus(line: [u8]) -> Bool {
  any at in 0..line.size {
    line[at] == '+' and (at == 0 or line[at - 1] is not 'e' | 'E')
  }
}

pub fn read_records(text: Str, acceleration: Acceleration = 1.0) -> Reading {
  spec written = record_lines(text)

  // Unless a line is pointed out, each line gives one record.
  claim if result.problems.is_empty() { result.records.size == written.size }

  // A line that's marked S or + never gives a failure.
  claim every i, record in result.records {
    i < written.size and (record.ending == :survived or not marks_survivor(written[i]))
  }

  lines = filled_lines(text)
  has_remark = with_plain_breaks(text).split('\n').list().any(line => without_remark(line) != line)
  if lines.is_empty() or not lines[0].is_heading() {
    return read_lines(lines, style_of(lines, none, has_remark, acceleration))
  }

  (top, rest) = (lines[0], lines[1..])
  if top.is_part_without_age() {
    problems = read_lines(rest, style_of(rest, none, has_remark, acceleration)).problems
    return Reading { problems: [Problem { line: top.number, fault: :missing_age }] + problems }
  }

  // With nothing under it, a heading is judged by its own first title.
  heading = Heading(top.text)
  is_headed = heads_ages(heading, if rest.is_empty() { lines[..1] } else { rest })
  reading = read_lines(rest, style_of(rest, heading, has_remark, acceleration))

  // The lines' own faults come first, since a new title wouldn't mend days, or a wrong order.
  if reading.problems.is_empty() and not is_headed {
    return Reading { problems: [Problem { line: top.number, fault: :unheaded_ages }] }
  }

  reading
}

// Whether each line's first field is under a title for ages.
fn heads_ages(heading: Heading, lines: [Line]) -> Bool {
  Set.of(lines.map(line => line.fields[0].column)).all(column => heading.has_ages(column))
}

// A remark may be all that says that a part survived, on its own line or on any other.
fn style_of(
  lines: [Line],
  take heading: Heading?,
  has_remark: Bool,
  acceleration: Acceleration,
) -> Style {
  Style { needs_endings: has_remark or needs_endings(lines, heading), heading, acceleration }
}

// Whether anything in a text suggests that an age by itself might not be a failure's. Ages that are
// set apart in two columns are of two kinds, whatever the columns are called.
fn needs_endings(lines: [Line], heading: Heading?) -> Bool {
  if lines.any(line => line.marks_failure()) { return true }

  columns = lines.filter_map(line => line.lone_age_column())
  column = columns.first() else return false
  columns.any(other => other != column)
    or (heading is some(it) and (it.names_survivors() or it.has_failures_beside(column)))
}

fn read_lines(lines: [Line], style: Style) -> Reading {
  // The lines that are pointed out are just those that can't be read, each once and in order.
  claim result.problems.map(problem => problem.line)
    == lines.filter(line => read_record(line, style) fails _).map(line => line.number)

  claim if result.problems.is_empty() {
    result.records.size == lines.size
      and every i, line in lines { result.records[i] == read_record(line, style) }
  }

  claim every i, record in result.records {
    i < lines.size and (record.ending == :survived or not marks_survivor(lines[i].text))
  }

  var records = List<Record>(), problems = List<Problem>()
  for line in lines {
    record = read_record(line, style) catch fault {
      problems.push(Problem { line: line.number, fault })
      continue
    }

    records.push(record)
  }

  if problems.is_empty() { Reading { records } } else { Reading { problems } }
}

fn filled_lines(text: Str) -> List<Line> {
  claim result.map(line => line.text.bytes) == written_lines(text).filter(is_filled)
  claim every line in result {
    1 <= line.number <= written_lines(text).size
      and line.text == written_lines(text)[line.number - 1]
  }

  plain = with_plain_breaks(text)
  var lines = List<Line>()
  for index, line in plain.split('\n').list() {
    invariant lines.map(it => it.text.bytes) == written_lines(text)[..index].filter(is_filled)

    written = without_remark(line)
    prove written == written_lines(text)[index]
    if written.bytes.any(byte => not separators.has(byte)) {
      lines.push(Line { number: index + 1, text: written, fields: fields_of(written) })
    }
  }

  lines
}

fn with_plain_breaks(text: Str) -> Text {
  text.replace("\u{feff}", "").replace("\r\n", "\n").replace("\r", "\n")
}

// Any other # stays on its line, which is then pointed out.
fn without_remark(line: Str) -> Str {
  claim result == outside_remark(line)

  (before, some(after)) = line.cut('#') else return line
  if after.is_empty() or after.starts_with(" ") { before } else { line }
}

// A spreadsheet puts tabs between its cells, and only there can a comma be part of a number.
fn fields_of(line: Str) -> List<Field> {
  claim loses_nothing_of(line, result)

  has_tabs = line.has('\t')
  cells = cells_of(line.lower_ascii())
  var fields = List<Field>()
  for column, cell in cells {
    invariant every done in cells[..column] {
      every byte in done.bytes { is_separator(byte) or is_in_fields(byte, fields) }
    }

    spaced = if has_tabs { cell } else { cell.replace(",", " ") }
    proof bytes.words_keep(spaced)
    for word in spaced.words() {
      invariant every byte in cell.bytes {
        is_separator(byte)
          or is_in_fields(byte, fields)
          or _rest.remaining().any(it => it.has(byte))
      }

      text = if has_tabs { without_thousands_commas(word) } else { Text(word) }
      fields.push(Field { text, column })
    }
  }

  fields
}

spec fn loses_nothing_of(line: [u8], fields: [Field]) -> Bool {
  every byte in line {
    is_separator(byte) or is_in_fields(byte.lower_ascii(), fields)
  }
}

spec fn is_in_fields(byte: u8, fields: [Field]) -> Bool {
  fields.any(field => field.text.bytes.has(byte))
}

// With no tabs, a line is cut at its commas. Between semicolons, even "1,500" may be a fraction.
fn Line.has_cut_number(self) -> Bool {
  if @text.has('\t') or not @text.has(';') { return false }
  for at in 2..@text.size {
    if @text[at - 2].is_digit() and @text[at - 1] == ',' and @text[at].is_digit() { return true }
  }

  false
}

fn Line.is_heading(self) -> Bool { not @text.bytes.any(byte => byte.is_digit() or byte == '#') }

// Whether a line with no digits is a record and not a heading, as "DOA,F" is. "F,S" is two titles,
// and an F by itself is one.
fn Line.is_part_without_age(self) -> Bool {
  words = @fields.map(field => field.text)
  (before, last) = (words[..words.size - 1], words[words.size - 1])
  is_marked = last is "f" | "s" and @fields[before.size].column > 0 and not before.any(is_ending)
  is_marked or no_age.has((if is_ending(last) { before } else { words[..] }).join(" "))
}

fn is_ending(word: Text) -> Bool { failed_words.has(word) or survived_words.has(word) }

fn Line.marks_failure(self) -> Bool {
  @fields.get(1) is some(field) and (field.text == "1" or failed_words.has(field.text))
}

fn Line.lone_age_column(self) -> Size? {
  [field] = @fields else return none
  if field.text.ends_with("+") { none } else { field.column }
}

// A table of readouts gives the failures that each one found, and the parts that were on test.
fn Line.may_be_readout(self, heading: Heading) -> Bool {
  [_, failed, parts] = @fields else return false
  failed.text is "1" | "0"
    and heading.may_count_failures(failed.column)
    and heading.counts_parts(parts.column)
}

// Whether a field says that its parts ended this way. A 1 or a 0 needs a title to explain it.
spec fn says(field: Field, style: Style, ending: Ending) -> Bool {
  has_title = style.heading is some(heading) and heading.has_one_for_failed(field.column)
  match ending {
    :failed => failed_words.has(field.text) or (has_title and field.text == "1")
    :survived =>
      survived_words.has(field.text) or field.text == "+" or (has_title and field.text == "0")
  }
}

// The number of parts comes last, after the age and any F or S.
spec fn count_field(fields: [Field], style: Style) -> Field? {
  match fields {
    [_, second] if not (says(second, style, :failed) or says(second, style, :survived)) => second
    [_, _, third] => third
    else => none
  }
}

// A line as the help shows it: an age and F or S, or a range and F, and perhaps a number of parts.
spec fn is_plain(line: Line, style: Style) -> Bool {
  fields = line.fields
  2 <= fields.size <= 3
    and not line.text.has('+')
    and not line.text.has('#')
    and not line.has_cut_number()
    and not fields[0].text.ends_with("+")
    and read_ages(fields[0].text, style.acceleration) returns ages
    and (fields[1].text == "f" or (fields[1].text == "s" and ages.since is none))
    and (fields.size == 2
      or (parsed_int(fields[2].text) is some(parts) and 1 <= parts <= 1_000_000_000))
}

fn read_record(line: Line, style: Style) -> Record {
  spec second = line.fields.get(1)
  claim if succeeds and marks_survivor(line.text) { result.ending == :survived }

  // Parts have failed only if the line says so, or is a lone age where that's allowed.
  claim if succeeds {
    (result.ending == :failed)
      == if second is some(field) {
        says(field, style, :failed)
      } else {
        not style.needs_endings and not line.fields[0].text.ends_with("+")
      }
  }

  // A record has the ages of its line's first field, and a range is always a failure.
  claim if succeeds {
    read_ages(line.fields[0].text.trim_suffix("+"), style.acceleration) returns ages
      and result.age == ages.age
      and result.since == ages.since
      and (ages.since is none or result.ending == :failed)
  }

  // A line is one part unless it gives their number, and a heading has to say that it's that.
  claim if succeeds { line.fields.size <= 3 }
  claim if succeeds {
    if count_field(line.fields, style) is some(field) {
      parsed_int(field.text.trim_prefix("x")) == result.parts
        and (style.heading?.counts_parts(field.column) else true)
    } else {
      result.parts == 1
    }
  }

  // A reader that refused everything would meet the claims above.
  claim if style.heading is none and is_plain(line, style) {
    succeeds and (result.ending == :failed) == (line.fields[1].text == "f")
  }

  if line.text.has('#') { fail Fault.stray_hash }
  if line.has_cut_number() { fail Fault.decimal_comma }

  fields = line.fields
  first = fields[0]
  if style.heading is some(heading) {
    if heading.has_other_unit(first.column) { fail Fault.not_hours }
    if heading.has_parts_for_ages(first.column) { fail Fault.column_order }
  }

  Ages { since, age } = read_ages(first.text.trim_suffix("+"), style.acceleration)
  if style.heading is some(heading) and line.may_be_readout(heading) { fail Fault.readout }
  if line.has_spaced_range() { fail Fault.not_a_range }
  if since is not none and not line.is_marked_failed(style) { fail Fault.unfailed_range }
  if first.text.ends_with("+") { return read_survivor(age, fields[1..], style) }
  record = match fields[1..] {
    [] if style.needs_endings => fail Fault.missing_ending
    [] => Record { age, ending: :failed }
    [field, ..] => Record {
      age,
      ending: read_ending(field, style),
      parts: read_count(fields[2..], style),
      since,
    }
  }

  // To a number a + is only a sign, but whoever wrote it may have meant a survivor.
  if record.ending == :failed and has_plus_mark(line.text) { fail Fault.stray_plus }
  record
}

fn Line.has_spaced_range(self) -> Bool {
  @fields.size > 2 and @fields[1].text is "-" | "–" and @text.contains(" {@fields[1].text} ")
}

fn Line.is_marked_failed(self, style: Style) -> Bool {
  not @fields[0].text.ends_with("+")
    and @fields.get(1) is some(field)
    and read_ending(field, style) == :failed
}

fn has_plus_mark(line: Str) -> Bool {
  claim result == marks_with_plus(line)

  for at, byte in line.bytes {
    if byte == '+' and (at == 0 or line[at - 1].lower_ascii() != 'e') { return true }
  }

  false
}

// After a +, an S is allowed but isn't needed.
fn read_survivor(age: Age, rest: [Field], style: Style) -> Record {
  ending = rest.first().map(field => ending_named(field, style)) else none
  if ending == :failed { fail Fault.failed_survivor }
  parts = read_count(rest[if ending is none { 0 } else { 1 }..], style)
  Record { age, ending: :survived, parts }
}

fn read_ages(field: Str, acceleration: Acceleration) -> Ages {
  claim if succeeds { not field.has('s') }

  // to_float refuses an S too, but the prover can't reliably show that.
  if field.has('s') { fail Fault.not_an_age }
  if field.to_float() is some(hours) { return Ages { age: age_of(hours, acceleration) } }

  (first, second) = cut_range(field) else fail Fault.not_an_age
  start = without_thousands_commas(first).to_float() else fail Fault.not_an_age
  end = without_thousands_commas(second).to_float() else fail Fault.not_a_range
  (since, age) = (in_use(start, acceleration), age_of(end, acceleration))
  if start < 0.0 { fail Fault.age_range }
  if since >= age { fail Fault.range_order }
  Ages { since, age }
}

// A hyphen that follows an E is an exponent's, as in 1e-3.
fn cut_range(field: Str) -> (Str, Str)? {
  if field.cut_text("–") is (first, some(second)) { return (first, second) }
  for at in 1..field.size {
    if field[at] == '-' and field[at - 1] != 'e' { return (field[..at], field[at + 1..]) }
  }

  none
}

fn age_of(hours: F64, acceleration: Acceleration) -> Age {
  used = in_use(hours, acceleration)
  if used > 100_000_000 and acceleration > 1.0 { fail Fault.heated_too_far }
  Age.of(used) else fail Fault.age_range
}

// The hours are only rounded once they've been multiplied.
fn in_use(hours: F64, acceleration: Acceleration) -> Hours {
  thousandths = (hours_of_use(hours, acceleration) * 1000.0).round()
  Hours.units(thousandths.to_int() else fail Fault.age_range)
}

fn ending_named(field: Field, style: Style) -> Ending? {
  reads_digits = style.heading?.has_one_for_failed(field.column) else false
  match field.text {
    "1" if reads_digits => :failed
    "0" if reads_digits => :survived
    word if failed_words.has(word) => :failed
    word if word == "+" or survived_words.has(word) => :survived
    else => none
  }
}

fn read_ending(field: Field, style: Style) -> Ending {
  claim if succeeds and result == :failed { not field.text.bytes.has('s') }

  if ending_named(field, style) is some(ending) { return ending }
  fail if field.text is "1" | "0" { Fault.unclear_digit } else { Fault.unknown_ending }
}

fn read_count(fields: [Field], style: Style) -> PartCount {
  claim if succeeds {
    every field in fields { not field.text.bytes.has('s') }
  }

  field = fields.first() else return 1
  if style.heading is some(heading) and not heading.counts_parts(field.column) {
    fail Fault.column_order
  }

  if fields.size > 1 { fail Fault.extra_fields }
  count = field.text.trim_prefix("x").to_int() else fail Fault.not_a_count
  PartCount.of(count) else fail Fault.not_a_count
}
