// Finds the columns in a pasted line, and what a heading says that each one holds.
import unicode
import ../proofs/bytes
import ./text_spec { is_separator, loses_nothing }

const count_titles: List<Text> = [
  "parts", "count", "qty", "quantity", "number", "number of parts", "n",
]

// Some tools write 1 for a failure and others for a survivor. Only these titles say which.
const failure_titles: List<Text> = ["failed", "failure", "event"]

const hour_words: List<Text> = ["hours", "hour", "hrs", "hr", "h"]

const other_units: List<Text> = [
  "second", "minute", "day", "week", "month", "year", "sec", "min", "wk", "mo", "yr", "millisecond",
  "cycle", "mile", "km", "kh", "kilohour", "thousand",
]

// These are units only in brackets of their own, as in "Time (s)" and not in "Hour(s)".
const unit_symbols: List<(Text, Text)> = [
  ("s", "second"), ("ms", "millisecond"), ("d", "day"), ("y", "year"),
]

// Under a heading with one of these in it, an age by itself might be a survivor's.
const survivor_stems: List<Text> = [
  "surviv", "suspen", "censor", "still", "working", "passed", "alive", "intact", "runout",
  "removed", "withdraw", "unfail",
]

// These say the same, but only as a whole word.
const survivor_words: List<Text> = ["ok", "pass"]

// With one of these, a heading that speaks of failures may mean the parts that had none.
const denials: List<Text> = ["no", "not", "non", "never", "without", "free", "didn"]

const not_letters = ascii_set_where(c => c is not 'a'..='z')

// A blank cell is kept, so that those after it stay under their own titles. Quotes around a whole
// line don't make it one cell.
pub fn cells_of(line: Str) -> List<Text> {
  claim loses_nothing(line, result)

  gap = if line.has('\t') { "\t" } else { "," }
  filled = line.trim_end().replace(";", gap)
  cells = split_outside_quotes(filled, gap)
  if cells.size > 1 { return cells }

  words = split_outside_quotes(filled, " ").filter(word => not word.is_empty())
  proof bytes.replace_keeps(line, "\"", "")
  if words.size == 1 and filled.has('"') { cells_of(line.replace("\"", "")) } else { words }
}

// The quotes themselves are dropped.
fn split_outside_quotes(line: Str, gap: Str) -> List<Text> {
  claim if gap.bytes.all(is_separator) { loses_nothing(line, result) }

  proof bytes.text_parts_keep(line, gap)
  if not line.has('"') { return line.split_text(gap).map(cell => Text(cell)) }

  var marked = ""
  pieces = line.split('"').list()
  for index, piece in pieces {
    invariant every done in pieces[..index] {
      every byte in done.bytes { gap.bytes.has(byte) or marked.bytes.has(byte) }
    }

    proof bytes.replace_keeps(piece, gap, "\n")
    marked.add(if index % 2 == 0 { piece.replace(gap, "\n") } else { Text(piece) })
  }

  proof bytes.parts_keep(line, '"')
  split_outside_quotes(marked, "\n")
}

// `lead` has the words that may belong to the first title. A title can have spaces in it, as in
// "Time in days", and so a heading that has only spaces doesn't show where that one ends.
pub type Heading { titles: List<Text>, lead: List<Text>, has_only_spaces: Bool }

pub fn Heading.new(line: Str) -> Heading {
  plain = line.trim_end().lower_ascii()
  widest_gap = ["\t", ";"].first_where(gap => plain.contains(gap)) else ","
  lead = split_outside_quotes(plain, widest_gap).first_where(it => not it.is_blank()) else ""
  Heading {
    titles: cells_of(plain).map(bare_title),
    lead: words_in(lead),
    has_only_spaces: not plain.bytes.any(byte => byte is '\t' | ',' | ';'),
  }
}

fn bare_title(cell: Str) -> Text {
  var title = Text(cell)
  for quote in ["'", "‘", "’", "“", "”"] { title = title.replace(quote, " ") }
  unicode.trim(title).words().list().join(" ")
}

fn words_in(text: Str) -> List<Text> {
  var spelled = Text(text)
  for (symbol, unit) in unit_symbols {
    spelled = spelled.replace(" ({symbol})", " {unit}").replace(" [{symbol}]", " {unit}")
  }

  spelled.split_in(not_letters).filter(word => not word.is_empty()).map(word => Text(word))
}

// A column past the end of the heading has a blank title.
fn Heading.title(self, column: Size) -> Text { @titles.get(column) else "" }

pub fn Heading.counts_parts(self, column: Size) -> Bool { count_titles.has(@title(column)) }

pub fn Heading.has_one_for_failed(self, column: Size) -> Bool { failure_titles.has(@title(column)) }

// Beside a number of parts, a 1 under Failed may be how many of them failed. One under Event can't.
pub fn Heading.may_count_failures(self, column: Size) -> Bool {
  @title(column) is "failed" | "failure"
}

// Under any other title, a number might be a serial number.
pub fn Heading.has_ages(self, column: Size) -> Bool {
  title = @title(column)
  title is "time" | "age"
    or if @has_only_spaces { @titles.any(names_hours) } else { names_hours(title) }
}

fn names_hours(title: Text) -> Bool {
  words_in(title.replace("\u{a0}", " ")).any(word => hour_words.has(word))
}

// Whether a column that's read as ages is said to hold numbers of parts. One that's headed "Number
// of hours" isn't, though its first title is "number".
pub fn Heading.has_parts_for_ages(self, column: Size) -> Bool {
  @counts_parts(column) and not @lead.has("hours")
}

// Whether a column that's read as ages is said to be in some unit other than hours.
pub fn Heading.has_other_unit(self, column: Size) -> Bool {
  own = words_in(@title(column))
  own.any(is_other_unit) or (@lead.any(is_other_unit) and not (@lead + own).has("hours"))
}

fn is_other_unit(word: Text) -> Bool { other_units.has(word.trim_suffix("s")) }

// "Running" by itself is a title for survivors, but not in "Running time".
pub fn Heading.names_survivors(self) -> Bool {
  words = @titles.flat_map(title => words_in(title))
  words.any(word => survivor_stems.any(stem => word.contains(stem)) or survivor_words.has(word))
    or (words.any(is_about_failure) and words.any(word => denials.has(word)))
    or @titles.has("s")
    or (@titles.has("running") and not (@lead.size > 1 and @lead.has("running")))
}

// Whether failures have a column besides this one. "Time to failure" is one title and not three.
pub fn Heading.has_failures_beside(self, column: Size) -> Bool {
  if @has_only_spaces { return false }
  for other, title in @titles {
    if other != column and words_in(title).any(is_about_failure) { return true }
  }

  false
}

fn is_about_failure(word: Text) -> Bool {
  word.starts_with("fail") or word is "f" | "dead" | "event"
}
