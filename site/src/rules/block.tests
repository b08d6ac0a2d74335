import ../helpers { spaces }

// Each of these takes `tenths` to say, wherever it stands in a sentence.
table Piece    | written: Str | tenths: Int | needs_spaces: Bool {
  chinese      | "农药"       | 4           | false
  rare_chinese | "𠮷"         | 2           | false
  bopomofo     | "ㄅㄆㄇ"     | 6           | false
  hiragana     | "ください"   | 8           | false
  katakana     | "スプレー"   | 8           | false
  half_width   | "ｽﾌﾟﾚｰ"      | 10          | false
  thai         | "ถุงมือ"       | 6           | false
  lao          | "ຖົງມື"        | 5           | false
  khmer        | "ស្រោមដៃ"     | 7           | false
  burmese      | "လက်အိတ်"       | 7           | false
  english      | "don’t"      | 4           | true
  number       | "1,500"      | 4           | true
  korean       | "장갑을"     | 4           | true
  hindi        | "दस्ताने"      | 4           | true
}

test "a sentence takes as long as its pieces, in any mix of scripts" (pieces: List<(Piece, Bool)>) {
  var sentence = "", was_word = false
  for (piece, has_space) in pieces {
    if has_space or (was_word and piece.needs_spaces) { sentence.add(" ") }
    sentence.add(piece.written)
    was_word = piece.needs_spaces
  }

  expect speaking_time(sentence) == pieces.sum(((piece, _)) => piece.tenths).clamp(1, 3000)
}

test "punctuation among characters isn't a word, but between spaces it is" {
  expect speaking_time("「玉米」，请按1。") == 4 * 2 + 4
  expect speaking_time("ស្រោម\u{200b}ដៃ") == 7
  expect speaking_time("Maize — press #") == 4 * 4
}

test "an estimate is always a length that a block can have" {
  expect speaking_time(each("", " \n")) == 1
  expect speaking_time(each("药", "ม", "spray ").repeat(3001)) == 3000
}

test "every kind of space parts words as an ordinary one does" {
  for space in spaces.chars {
    expect speaking_time("Always wear gloves and a mask to spray.".replace(" ", "{space}")) == 32
    expect speaking_time("{space}Maize{space}— {space}农药{space}1,500{space}") == 4 * 4
  }
}
