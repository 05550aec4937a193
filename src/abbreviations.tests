test "a word is found in any case, and keeps its capitals and its comma" {
  expect of_word("Yayınları") == "Yay." and of_word("YAYINLARI") == "YAY."
  expect of_word("ÜNİVERSİTESİ,") == "ÜNİV.,"
  expect of_word("Enstitüsü'nün") == "Enstitüsü'nün" and of_word(")") == ")"
}

test "every abbreviation is shorter than its word, and can be found" {
  for word, short in short_forms {
    expect short.size < word.size and short.char_count() < word.char_count()
    expect of_word(word, is_in_label: true) == short
    expect of_word(word) == if ["C.", "Tk.", "Bs."].has(short) { word } else { short }
  }
}

test is_contraction {
  "Bs.", "baskı"          => true
  "İmp.", "imparatorluğu" => true
  "Imp.", "imparatorluğu" => false
  "Bas", "baskı"          => false
  "Ask.", "baskı"         => false
  "Bks.", "baskı"         => false
  ".", "baskı"            => false
}
