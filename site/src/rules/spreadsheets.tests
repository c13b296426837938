// Pastes every small spreadsheet that can be made from some cells, and compares what's read with
// what a person would take those cells to say.
import ./reading { read_records }
import ./records { Ending, Record, Tally, tally }

type Meaning =
  | nothing
  | hours
  | survivors_hours
  | days
  | ending(Ending)
  | parts(Int)
  | something_else

data Cell { title: Text, text: Text, meaning: Meaning }

fn cell(title: Str, text: Str, meaning: Meaning) -> Cell { Cell { title, text, meaning } }

const cells: List<Cell> = [
  cell("Hours", "120", :hours),
  cell("Running hours", "120+", :survivors_hours),
  cell("Age in days", "5", :days),
  cell("State", "F", :ending(:failed)),
  cell("State F or S", "S", :ending(:survived)),
  cell("Failed", "1", :ending(:failed)),
  cell("Event", "0", :ending(:survived)),
  cell("Censored status", "1", :something_else),
  cell("No failure", "0", :something_else),
  cell("Number of parts", "3", :parts(3)),
  cell("Temperature", "125", :something_else),
  cell(`"Number, serial"`, "7", :something_else),
  cell("", "9", :something_else),
  cell("Count", "", :nothing),
  cell("Failure", "", :nothing),
  cell("Week", "", :nothing),
  cell("", "", :nothing),
]

// Each choice of up to four cells, in each order, that has an age in it.
fn rows() -> List<List<Cell>> {
  var all = List<List<Cell>>(), latest: List<List<Cell>> = [[]]
  for _ in 0..4 {
    latest = latest.flat_map(row => cells.filter(it => not row.has(it)).map(it => row + [it]))
    all.extend(latest)
  }

  all.filter(row => row.any(it => it.meaning is :hours | :survivors_hours | :days))
}

fn pasted(row: [Cell], gap: Str) -> Text {
  "{row.map(it => it.title).join(gap)}\n{row.map(it => it.text).join(gap)}"
}

fn Cell.agrees_with(self, record: Record) -> Bool {
  match @meaning {
    :nothing => true
    :hours => record.age == 120
    :survivors_hours => record.age == 120 and record.ending == :survived
    :ending(ending) => record.ending == ending
    :parts(parts) => record.parts == parts
    :days | :something_else => false
  }
}

fn is_misread(row: [Cell], gap: Str) -> Bool {
  reading = read_records(pasted(row, gap))
  [record] = reading.records else return reading.problems.is_empty()
  has_count = row.any(it => it.meaning is :parts(_))
  not (row.all(it => it.agrees_with(record)) and (has_count or record.parts == 1))
}

fn is_in_order(row: [Cell]) -> Bool {
  row.map(it => it.meaning).filter(it => it != :nothing) is [:hours, :ending(_)]
    | [:hours, :ending(_), :parts(_)]
    | [:survivors_hours]
    | [:survivors_hours, :parts(_)]
    | [:survivors_hours, :ending(:survived)]
    | [:survivors_hours, :ending(:survived), :parts(_)]
}

test "a spreadsheet is either refused or read as its cells and its heading say" {
  gap = each("\t", ",", " ; ")
  expect rows().first_where(row => is_misread(row, gap)).map(row => pasted(row, gap)) == none
}

// Each row has the failures that a readout found, and the parts that were on test for it.
test "a table of readouts is either refused or counted as the parts that were tested" (
  found: List<Bool>,
) {
  gap = each(" ", "\t", ",", " ; ")
  titles = ["Hours", each("Failed", "FAILURE", "Failures"), each("Number", "Parts", "N")]
  mark = each("", "+")
  var lines: List<Text> = [titles.join(gap)], on_test = 100_000
  for index, has_failure in found + [false, false] {
    failed = if has_failure { 1 } else { 0 }
    lines.push("{24 * (index + 1)}{mark}{gap}{failed}{gap}{on_test}")
    on_test -= failed
  }

  reading = read_records(lines.join("\n"))
  expect not reading.problems.is_empty()
    or tally(reading.records) == Tally { failed: 100_000 - on_test, survived: on_test }
}

test "with no heading, a 1 or a 0 after an age is never read" {
  digit = each("0", "1")
  gap = each(" ", "\t", ",", " ; ")
  for rest in ["", "F", "S", "1", "40"] {
    expect not read_records("120{gap}{digit}{gap}{rest}").problems.is_empty()
  }
}

test "no other unit is read as hours, however the age's title is put" {
  unit = each(
    "second",
    "Minute",
    "day",
    "WEEK",
    "month",
    "Year",
    "sec",
    "min",
    "wk",
    "mo",
    "yr",
    "millisecond",
    "cycle",
    "mile",
    "km",
    "kh",
    "kilohour",
    "thousand",
  ) + each("", "s")
  for title in [
    unit,
    "Time ({unit})",
    "Age in {unit}",
    "age_{unit}",
    `"Time, ` + unit + `"`,
    "{unit}/h",
  ] {
    expect not read_records("{title}\n5\n40+").problems.is_empty()
    for gap in [" ", "\t", ",", ";"] {
      expect not read_records("{title}{gap}State\n5{gap}F").problems.is_empty()
    }
  }
}

test "a unit's symbol in brackets is refused, unless it's the hour's" {
  (open, close) = each(("(", ")"), ("[", "]"))
  gap = each(" ", "\t", ",", ";")
  for symbol in ["s", "ms", "d", "y", "h", "hr", "hrs"] {
    reading = read_records("Time {open}{symbol}{close}{gap}State\n5{gap}F")
    expect reading.problems.is_empty() == symbol.starts_with("h")
  }

  expect read_records("Hour{open}s{close}{gap}State\n5{gap}F").problems.is_empty()
}

fn may_be_readout(row: [Cell]) -> Bool {
  row.any(it => it.title == "Failed") and row.any(it => it.meaning is :parts(_))
}

test "a spreadsheet in the page's order is only refused if it may be a table of readouts" {
  gap = each("\t", ",", " ; ")
  ordered = rows().filter(is_in_order)
  expect ordered.size > 100
  for row in ordered {
    expect read_records(pasted(row, gap)).records.size == if may_be_readout(row) { 0 } else { 1 }
  }
}

// A word that the reader can't have on any list. It has the letters a to f, and z.
fn any_word(number: u16) -> Text {
  number.hex(4).chars.map(c => if c.is_digit() { "z" } else { "{c}" }).join("")
}

test "ages in two columns are never all failures, whatever their titles" (first: u16, second: u16) {
  gap = each("\t", ",", ";")
  titles = [first, second].map(any_word)
  for heading in ["", titles.join(gap), titles.map(title => "{title} (h)").join(gap)] {
    expect not read_records("{heading}\n120{gap}\n{gap}5000").problems.is_empty()
  }
}

test "an age isn't a failure if its part's cell under a title for failures is blank" {
  gap = each("\t", ",", ";")
  title = each("F", "Failed", "Failure", "Event", "Failed?", "Failed at (h)", "Dead", "Failures")
  for row in rows().filter(row => row.size < 3 and row.all(it => it.meaning is :hours | :nothing)) {
    blank = cell(title, "", :nothing)
    for sheet in [row + [blank], [blank] + row] {
      expect not read_records(pasted(sheet, gap)).problems.is_empty()
    }
  }
}

test "a plain list is failures or is refused, as its title says" {
  unit = each("", " (h)", " hours")
  for title in [
    "Not failed", "No failure", "Without failure", "Non-failures", "Unfailed", "Failure-free",
    "Didn't fail", "Alive", "OK", "Pass", "Intact", "Runout", "Removed", "Withdrawn",
  ] {
    expect not read_records("{title}{unit}\n500").problems.is_empty()
  }

  for title in [
    "Failed", "Time to failure", "Failed at", "Life", "Running time", "Time in service",
  ] {
    // Where only spaces part the titles, the first of "Time to failure" is just Time.
    is_read = not unit.is_empty() or title.starts_with("Time ")
    expect read_records("{title}{unit}\n500").records
      == if is_read { [Record { age: 500, ending: :failed }] } else { [] }
  }
}

test "a part with no age is pointed out, wherever it comes in the list" {
  gap = each(" ", "\t", ",", ";")
  marked = ["", "DOA", "?", "lost", "see note", "∞"].flat_map(
    age => ["F", "s"].map(mark => "{age}{gap}{mark}")
  )
  worded = ["DOA", "Dead on arrival", "N/A", "NA", "NaN", "-", "?", "unknown"].flat_map(age => {
    ["", "Failed", "OK"].map(word => "{age}{gap}{word}")
  })

  // An F or an S with only spaces before it may be the title of a plain list.
  for line in (marked + worded).filter(line => line is not " F" | " s") {
    for at in 0..3 {
      var lines: List<Text> = ["120{gap}F", "500{gap}S"]
      lines.insert(at, line)
      expect read_records(lines.join("\n")).problems.map(it => it.line) == [at + 1]
    }
  }
}

test "numbers are ages only if their own title speaks of hours" (number: u16) {
  word = any_word(number)
  gap = each("\t", ",", ";")
  for unit in ["hours", "Hour", "HRS", "hr", "h"] {
    for title in [Text(unit), "{word} ({unit})", "{unit}_{word}", "{word}\u{a0}{unit}"] {
      expect read_records("{title}{gap}State\n120{gap}F").problems.is_empty()
      expect not read_records("{word}{gap}{title}\n120{gap}F").problems.is_empty()
      expect not read_records("{title}{gap}{word}\n{gap}120+").problems.is_empty()
    }

    expect read_records("{word} in {unit} State\n120 F").problems.is_empty()
    for title in [word, "{word}{unit}", "{unit}{word}", "{unit}ö", "Time {word}", "{word} age"] {
      expect not read_records("{title}{gap}State\n120{gap}F").problems.is_empty()
    }
  }
}

test "a first part isn't taken for a heading, whatever word stands for its age" (number: u16) {
  gap = each(" ", "\t", ",", ";")
  for ending in ["", "Failed", "Survived"] {
    for rest in ["", "120{gap}F\n500{gap}S"] {
      reading = read_records("{any_word(number)}{gap}{ending}\n{rest}")
      expect reading.problems.map(it => it.line) == [1]
    }
  }
}
