// Reads pasted test records. Each line has an age in hours, and may go on with how the test ended
// and how many parts ended that way: "120", "120 F", "5000+" or "5000, S, 40". Failures may have a
// range in place of an age: "24-168 F 2". If the test ran hot, the records have its hours
// multiplied up.
//
// A line that could mean two things is a problem and not a guess, since a wrong guess could count a
// surviving part as a failure.
//
// This file has what depends on the text as a whole. The steps below it are in reading/.
import ./heat { Acceleration }
import ./reading/columns { Heading }
import ./reading/faults { Fault }
import ./reading/lines { Line, Paste, cut_up }
import ./reading/one_line { Style, failed_words, read_record, survived_words }
import ./reading/text_spec { marks_survivor, record_lines }
import ./records { Record }

// Lines count from 1.
pub data Problem { key line: Size, fault: Fault }

pub type Reading {
  pub readonly records: List<Record> = [],
  pub readonly problems: List<Problem> = [],
}
  // No figure can come from only the readable part of a text.
  claim @problems.is_empty() or @records.is_empty()

// What's written where a part's age isn't known.
const no_age: List<Text> = ["doa", "dead on arrival", "n/a", "na", "nan", "-", "?", "unknown"]

pub fn read_records(text: Str, acceleration: Acceleration = 1.0) -> Reading {
  spec written = record_lines(text)

  // Unless a line is pointed out, each line gives one record.
  claim if result.problems.is_empty() { result.records.size == written.size }

  // A line that's marked S or + never gives a failure.
  claim every i, record in result.records {
    i < written.size and (record.ending == :survived or not marks_survivor(written[i]))
  }

  Paste { lines, has_remark } = cut_up(text)

  // A top line with no digits gives no record. It's the heading, unless it's a part with no age.
  has_top = not lines.is_empty() and has_only_words(lines[0])
  body = lines[if has_top { 1 } else { 0 }..]
  heading = if has_top and not is_part_without_age(lines[0]) {
    Heading(lines[0].text)
  } else {
    none
  }

  // A remark may be all that says that a part survived, on its own line or on any other.
  style = Style { needs_endings: has_remark or needs_endings(body, heading), heading, acceleration }
  reading = read_lines(body, style)
  if has_top and top_fault(lines, style.heading, reading) is some(fault) {
    return Reading { problems: [Problem { line: lines[0].number, fault }] + reading.problems }
  }

  reading
}

// What's wrong with a top line that gives no record, once the lines below it have been read.
fn top_fault(lines: [Line], heading: Heading?, below: Reading) -> Fault? {
  titles = heading else return :missing_age

  // The lines' own faults come first, since a new title wouldn't mend days, or a wrong order.
  if not below.problems.is_empty() { return none }

  // With nothing under it, a heading is judged by its own first title.
  if heads_ages(titles, if lines.size == 1 { lines } else { lines[1..] }) {
    none
  } else {
    :unheaded_ages
  }
}

// Whether each line's first field is under a title for ages.
fn heads_ages(heading: Heading, lines: [Line]) -> Bool {
  Set.of(lines.map(line => line.fields[0].column)).all(column => heading.has_ages(column))
}

// Whether anything in a text suggests that an age by itself might not be a failure's. Ages that are
// set apart in two columns are of two kinds, whatever the columns are called.
fn needs_endings(lines: [Line], heading: Heading?) -> Bool {
  if lines.any(line => marks_failure(line)) { return true }

  columns = lines.filter_map(line => lone_age_column(line))
  column = columns.first() else return false
  columns.any(other => other != column)
    or (heading is some(it) and (it.names_survivors() or it.has_failures_beside(column)))
}

fn read_lines(lines: [Line], style: Style) -> Reading {
  // The lines that are pointed out are just those that can't be read, each once and in order.
  claim result.problems.map(problem => problem.line)
    == lines.filter(line => read_record(line, style) fails _).map(line => line.number)

  claim if result.problems.is_empty() {
    result.records.size == lines.size
      and every i, line in lines { result.records[i] == read_record(line, style) }
  }

  claim every i, record in result.records {
    i < lines.size and (record.ending == :survived or not marks_survivor(lines[i].text))
  }

  var records = List<Record>(), problems = List<Problem>()
  for line in lines {
    record = read_record(line, style) catch fault {
      problems.push(Problem { line: line.number, fault })
      continue
    }

    records.push(record)
  }

  if problems.is_empty() { Reading { records } } else { Reading { problems } }
}

// A # that's left on a line could hide a part, so that line is read, and then refused.
fn has_only_words(line: Line) -> Bool {
  not line.text.bytes.any(byte => byte.is_digit() or byte == '#')
}

// Whether a line with no digits is a record and not a heading, as "DOA,F" is. "F,S" is two titles,
// and an F by itself is one.
fn is_part_without_age(line: Line) -> Bool {
  words = line.fields.map(field => field.text)
  (before, last) = (words[..words.size - 1], words[words.size - 1])
  is_marked =
    last is "f" | "s" and line.fields[before.size].column > 0 and not before.any(is_ending)
  is_marked or no_age.has((if is_ending(last) { before } else { words[..] }).join(" "))
}

fn is_ending(word: Text) -> Bool { failed_words.has(word) or survived_words.has(word) }

fn marks_failure(line: Line) -> Bool {
  line.fields.get(1) is some(field) and (field.text == "1" or failed_words.has(field.text))
}

fn lone_age_column(line: Line) -> Size? {
  [field] = line.fields else return none
  if field.text.ends_with("+") { none } else { field.column }
}
