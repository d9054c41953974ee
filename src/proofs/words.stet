// Lemmas about splitting text at its spaces, which is how the table's columns are read.
part of report

spec fn is_word(text: [u8]) -> Bool {
  text.size > 0 and every c in text { c > ' ' }
}

spec fn is_one_line(text: [u8]) -> Bool {
  every c in text { c != '\n' and c != '\r' }
}

spec fn are_unbroken(cells: [Text]) -> Bool {
  every cell in cells { is_one_line(cell) }
}

spec fn words_in(cells: [Text]) -> [[u8]] { cells.flat_map(cell => cell.bytes.word_list()) }

proof fn a_word_is_not_split(text: [u8]) {
  require is_word(text)
  claim text.word_list() == [text]
}

// The spaces between columns keep the words on either side apart.
proof fn spaces_separate_words(before: [u8], after: [u8]) {
  claim (before + separator + after).word_list() == before.word_list() + after.word_list()
}

proof fn padding_adds_no_word(text: [u8], width: Int) {
  claim text.pad_start(width, ' ').word_list() == text.word_list()
  claim text.pad_end(width, ' ').word_list() == text.word_list()
}

proof fn a_number_is_a_word(units: Int, places: Int) {
  claim fixed_point_text(units, places).word_list() == [fixed_point_text(units, places)]
  claim is_one_line(fixed_point_text(units, places))
}
