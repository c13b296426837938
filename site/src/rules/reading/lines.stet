// Cuts a pasted text into lines, and each line into fields, without yet asking what they mean.
import ../proofs/bytes
import ../thousands { without_thousands_commas }
import ./columns { cells_of }
import ./text_spec {
  is_filled, is_in_fields, is_separator, loses_nothing_of, outside_remark, written_lines,
}

// A line with only these on it is blank.
const separators = ascii_set(" \t\n\r\u{c},;\"")

// Columns count from 0.
pub data Field { text: Text, column: Size }

// Lines count from 1. The text leaves out any remark, and the fields are in lower case.
pub type Line {
  pub readonly number: Size,
  pub readonly text: Text,
  pub readonly fields: List<Field>,
}
  claim loses_nothing_of(@text, @fields)

// `lines` leaves out those that are blank or have only a remark.
pub data Paste { lines: List<Line>, has_remark: Bool }

pub fn cut_up(text: Str) -> Paste {
  claim result.lines.map(line => line.text.bytes) == written_lines(text).filter(is_filled)
  claim every line in result.lines {
    1 <= line.number <= written_lines(text).size
      and line.text == written_lines(text)[line.number - 1]
  }

  plain = with_plain_breaks(text)
  var lines = List<Line>(), has_remark = false
  for index, line in plain.split('\n').list() {
    invariant lines.map(it => it.text.bytes) == written_lines(text)[..index].filter(is_filled)

    written = without_remark(line)
    if written.size < line.size { has_remark = true }
    if written.bytes.any(byte => not separators.has(byte)) {
      lines.push(Line { number: index + 1, text: written, fields: fields_of(written) })
    }
  }

  Paste { lines, has_remark }
}

fn with_plain_breaks(text: Str) -> Text {
  text.replace("\u{feff}", "").replace("\r\n", "\n").replace("\r", "\n")
}

// Any other # stays on its line, which is then pointed out.
fn without_remark(line: Str) -> Str {
  claim result == outside_remark(line)

  (before, some(after)) = line.cut('#') else return line
  if after.is_empty() or after.starts_with(" ") { before } else { line }
}

// A spreadsheet puts tabs between its cells, and only there can a comma be part of a number.
fn fields_of(line: Str) -> List<Field> {
  claim loses_nothing_of(line, result)

  has_tabs = line.has('\t')
  cells = cells_of(line.lower_ascii())
  var fields = List<Field>()
  for column, cell in cells {
    invariant every done in cells[..column] {
      every byte in done.bytes { is_separator(byte) or is_in_fields(byte, fields) }
    }

    spaced = if has_tabs { cell } else { cell.replace(",", " ") }
    proof bytes.words_keep(spaced)
    for word in spaced.words() {
      invariant every byte in cell.bytes {
        is_separator(byte)
          or is_in_fields(byte, fields)
          or _rest.remaining().any(it => it.has(byte))
      }

      text = if has_tabs { without_thousands_commas(word) } else { Text(word) }
      fields.push(Field { text, column })
    }
  }

  fields
}

// With no tabs, a line is cut at its commas. Between semicolons, even "1,500" may be a fraction.
pub fn Line.has_cut_number(self) -> Bool {
  if @text.has('\t') or not @text.has(';') { return false }
  for at in 2..@text.size {
    if @text[at - 2].is_digit() and @text[at - 1] == ',' and @text[at].is_digit() { return true }
  }

  false
}
