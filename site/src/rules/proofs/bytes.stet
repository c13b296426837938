// Cutting a text up, or putting it together, loses only the bytes that it's cut at.

pub proof fn replace_keeps(text: [u8], part: [u8], by: [u8]) {
  claim every byte in text { part.has(byte) or text.replace(part, by).has(byte) }

  if text.find_bytes(part) is some(at) and part.size > 0 {
    replace_keeps(text[at + part.size..], part, by)
  }
}

pub proof fn text_parts_keep(text: [u8], gap: [u8]) {
  claim every byte in text {
    gap.has(byte) or text.text_parts(gap).any(it => it.has(byte))
  }
}

pub proof fn parts_keep(text: [u8], gap: u8) {
  claim every byte in text { byte == gap or text.parts(gap).any(it => it.has(byte)) }
}

pub proof fn words_keep(text: [u8]) {
  claim every byte in text { byte.is_space() or text.word_list().any(it => it.has(byte)) }
}

pub proof fn join_keeps(pieces: [[u8]], gap: [u8]) {
  claim every piece in pieces {
    every byte in piece { pieces.join(gap).has(byte) }
  }
}
