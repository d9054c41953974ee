// Lemmas about splitting text at its spaces, which is how the table's columns are read.
part of report

spec fn is_word(text: [u8]) -> Bool {
  text.size > 0 and every c in text { c > ' ' }
}

spec fn is_one_line(text: [u8]) -> Bool {
  every c in text { c != '\n' and c != '\r' }
}

proof fn a_word_is_not_split(text: [u8]) {
  require is_word(text)
  claim text.word_list() == [text]
}

// Two spaces keep the words on either side apart.
proof fn gap_separates(before: [u8], after: [u8]) {
  claim (before + "  " + after).word_list() == before.word_list() + after.word_list()
}

proof fn padding_adds_no_word(text: [u8], width: Int) {
  claim text.pad_start(width, ' ').word_list() == text.word_list()
  claim text.pad_end(width, ' ').word_list() == text.word_list()
}

proof fn a_number_is_a_word(units: Int, places: Int) {
  claim fixed_point_text(units, places).word_list() == [fixed_point_text(units, places)]
  claim is_one_line(fixed_point_text(units, places))
}

proof fn columns_stay_apart(a: [u8], b: [u8], c: [u8], d: [u8], e: [u8], f: [u8]) {
  spec numbers = b.pad_start(11, ' ') + "  " + c.pad_start(13, ' ') + "  " + d.pad_start(6, ' ')
  spec front = a.pad_end(25, ' ') + "  " + numbers
  claim (front + "  " + e.pad_end(12, ' ') + "  " + f).word_list()
    == a.word_list() + b.word_list() + c.word_list() + d.word_list() + e.word_list() + f.word_list()

  padding_adds_no_word(a, 25)
  padding_adds_no_word(b, 11)
  padding_adds_no_word(c, 13)
  padding_adds_no_word(d, 6)
  padding_adds_no_word(e, 12)
  gap_separates(b.pad_start(11, ' '), c.pad_start(13, ' '))
  gap_separates(front, e.pad_end(12, ' '))
}

proof fn first_columns_stay_apart(a: [u8], b: [u8], c: [u8], d: [u8]) {
  spec numbers = b.pad_start(11, ' ') + "  " + c.pad_start(13, ' ')
  claim (a.pad_end(25, ' ') + "  " + numbers + "  " + d.pad_end(12, ' ')).word_list()
    == a.word_list() + b.word_list() + c.word_list() + d.word_list()

  padding_adds_no_word(a, 25)
  padding_adds_no_word(b, 11)
  padding_adds_no_word(c, 13)
  padding_adds_no_word(d, 12)
}

proof fn another_column(before: [u8], cell: [u8], width: Int) {
  spec joined = before + "  " + cell.pad_start(width, ' ')
  claim joined.word_list() == before.word_list() + cell.word_list()
  claim if is_one_line(before) and is_one_line(cell) { is_one_line(joined) }

  padding_adds_no_word(cell, width)
}
