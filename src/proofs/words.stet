// Lemmas about splitting text at its spaces, which is how the table's columns are read.
part of report

spec fn is_word(text: [u8]) -> Bool {
  text.size > 0 and every c in text { c > ' ' }
}

proof fn a_word_is_not_split(text: [u8]) {
  require is_word(text)
  claim text.word_list() == [text]
}

// Two spaces keep the words on either side apart.
proof fn gap_separates(before: [u8], after: [u8]) {
  claim (before + "  " + after).word_list() == before.word_list() + after.word_list()

  prove repeated_byte(' ', 2) == "  "

  spaces_separate(before, 2, after)
}

proof fn padding_adds_no_word(text: [u8], width: Int) {
  claim text.pad_start(width, ' ').word_list() == text.word_list()
  claim text.pad_end(width, ' ').word_list() == text.word_list()

  gap = width - text.char_count()
  blank_is_skipped(repeated_byte(' ', gap), text)
  if gap >= 1 { spaces_separate(text, gap, []) }
}

proof fn spaces_separate(before: [u8], gap: Int, after: [u8]) {
  require gap >= 1
  decreases before.size
  claim (before + repeated_byte(' ', gap) + after).word_list()
    == before.word_list() + after.word_list()

  whole = before + repeated_byte(' ', gap) + after
  start = before.word_start(0)
  if start == before.size {
    blank_is_skipped(before + repeated_byte(' ', gap), after)
  } else {
    end = before.word_end(start + 1)
    prove whole.word_start(0) == start
    prove whole.word_end(start + 1) == end
    prove whole[start..end] == before[start..end]
    prove whole[end..] == before[end..] + repeated_byte(' ', gap) + after
    spaces_separate(before[end..], gap, after)
  }
}

proof fn blank_is_skipped(blank: [u8], text: [u8]) {
  require every c in blank { c.is_space() }
  claim (blank + text).word_list() == text.word_list()

  whole = blank + text
  start = text.word_start(0)
  prove whole.word_start(0) == blank.size + start
  if start < text.size {
    end = text.word_end(start + 1)
    prove whole.word_end(blank.size + start + 1) == blank.size + end
    prove whole[blank.size + start..blank.size + end] == text[start..end]
    prove whole[blank.size + end..] == text[end..]
  }
}

proof fn a_number_is_a_word(units: Int, places: Int) {
  claim fixed_point_text(units, places).word_list() == [fixed_point_text(units, places)]

  a_word_is_not_split(fixed_point_text(units, places))
}

proof fn columns_stay_apart(a: [u8], b: [u8], c: [u8], d: [u8], e: [u8], f: [u8]) {
  spec numbers = b.pad_start(11, ' ') + "  " + c.pad_start(13, ' ') + "  " + d.pad_start(6, ' ')
  spec front = a.pad_end(25, ' ') + "  " + numbers
  claim (front + "  " + e.pad_end(12, ' ') + "  " + f).word_list()
    == a.word_list() + b.word_list() + c.word_list() + d.word_list() + e.word_list() + f.word_list()

  padding_adds_no_word(a, 25)
  padding_adds_no_word(b, 11)
  padding_adds_no_word(c, 13)
  padding_adds_no_word(d, 6)
  padding_adds_no_word(e, 12)
  gap_separates(b.pad_start(11, ' '), c.pad_start(13, ' '))
  gap_separates(b.pad_start(11, ' ') + "  " + c.pad_start(13, ' '), d.pad_start(6, ' '))
  gap_separates(a.pad_end(25, ' '), numbers)
  gap_separates(front, e.pad_end(12, ' '))
  gap_separates(front + "  " + e.pad_end(12, ' '), f)
}
