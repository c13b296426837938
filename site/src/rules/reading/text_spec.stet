// What a pasted text says, line by line, for the reader's claims. This is never run, and shares no
// code with the reader, so that one slip can't change both.
import ./lines { Field }

pub spec fn is_separator(byte: u8) -> Bool {
  byte is ' ' | '\t' | '\n' | '\r' | 0x0c | ',' | ';' | '"'
}

pub spec fn is_filled(line: [u8]) -> Bool { line.any(byte => not is_separator(byte)) }

// A line's first # begins a remark if a space follows it, or nothing does.
pub spec fn outside_remark(line: [u8]) -> [u8] {
  at = line.find('#') else return line
  if at + 1 == line.size or line[at + 1] == ' ' { line[..at] } else { line }
}

// Every line of a text, without its remark.
pub spec fn written_lines(text: Str) -> List<List<u8>> {
  plain = text.bytes.replace("\u{feff}", "").replace("\r\n", "\n").replace("\r", "\n")
  plain.parts('\n').map(line => outside_remark(line))
}

// The lines that each have to give a record. A first line with no digits and no # is a heading.
pub spec fn record_lines(text: Str) -> List<List<u8>> {
  filled = written_lines(text).filter(is_filled)
  if filled.size > 0 and not filled[0].any(byte => byte is '0'..='9' | '#') {
    filled[1..]
  } else {
    filled
  }
}

// Whether a line has an S anywhere on it, or a + that isn't an exponent's, as in 1.2E+03.
pub spec fn marks_survivor(line: [u8]) -> Bool {
  line.has('s') or line.has('S') or marks_with_plus(line)
}

pub spec fn marks_with_plus(line: [u8]) -> Bool {
  any at in 0..line.size {
    line[at] == '+' and (at == 0 or line[at - 1] is not 'e' | 'E')
  }
}

// Whether all that's written on a line is in one of these cells.
pub spec fn loses_nothing(line: [u8], cells: [Text]) -> Bool {
  every byte in line {
    is_separator(byte) or cells.any(cell => cell.bytes.has(byte))
  }
}

// Whether all that's written on a line is in one of these fields.
pub spec fn loses_nothing_of(line: [u8], fields: [Field]) -> Bool {
  every byte in line {
    is_separator(byte) or is_in_fields(byte.lower_ascii(), fields)
  }
}

pub spec fn is_in_fields(byte: u8, fields: [Field]) -> Bool {
  fields.any(field => field.text.bytes.has(byte))
}
