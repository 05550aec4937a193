test "a word is found in any case, and keeps its capitals and its comma" {
  expect of_word("Yayınları") == "Yay." and of_word("YAYINLARI") == "YAY."
  expect of_word("ÜNİVERSİTESİ,") == "ÜNİV.,"
  expect of_word("Enstitüsü'nün") == "Enstitüsü'nün" and of_word(")") == ")"
}

test "given names become initials" {
  expect of_name("İhsan Irmak Anar").map(forms => forms.1) == ["İ.", "I.", "Anar"]
  expect of_name("J.R.R. von Berg").map(forms => forms.1) == ["J.R.R.", "von", "Berg"]
  expect of_name("Fuzuli").map(forms => forms.1) == ["Fuzuli"]
}

test "every abbreviation is shorter than its word, and can be found" {
  for word, short in short_forms {
    expect short.size < word.size and short.char_count() < word.char_count()
    expect of_word(word) == short
  }
}

test is_contraction {
  "Bs.", "baskı"          => true
  "İmp.", "imparatorluğu" => true
  "Imp.", "imparatorluğu" => false
  "Bas", "baskı"          => false
  "Ask.", "baskı"         => false
  "Bks.", "baskı"         => false
  ".", "baskı"            => false
}
