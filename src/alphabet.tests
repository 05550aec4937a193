import ./helpers { chars_with }

fn is_ascending(texts: [Str]) -> Bool {
  every i in 1..texts.size { sort_key(texts[i - 1]) < sort_key(texts[i]) }
}

test "the 29 letters are in order, small or capital" {
  expect is_ascending("a b c ç d e f g ğ h ı i j k l m n o ö p r s ş t u ü v y z".words().list())
  expect is_ascending("A B C Ç D E F G Ğ H I İ J K L M N O Ö P R S Ş T U Ü V Y Z".words().list())
}

test "a letter's cedilla or dots outweigh the letters after it" {
  expect is_ascending([
    "Cüce", "Çalıkuşu", "Işık", "İbrahim", "Oyun", "Ölüm", "Su", "Şair", "Zaman",
  ])
}

test "titles go word by word, after numbers and before other scripts" {
  expect is_ascending([
    "", "9. Koğuş", "72. Koğuş", "1984", "Al Yazma", "Alaca", "Quo", "Zor", "Война",
  ])
  expect is_ascending(["Tarih", "Tarih 2", "Tarih 10", "Tarih-i Cevdet", "Tarihçe"])
}

test "case, circumflexes and punctuation make no difference" {
  expect sort_key("KÂĞIT") == sort_key("kağıt")
  expect sort_key("MİLLÎ") == sort_key("milli")
  expect sort_key("“İzmir’in  Émile'i!”") == sort_key("izmirin emilei")
  expect sort_key("Ajan 007") == sort_key("Ajan 7")
}

test "headings" {
  expect ["ılık", "İnce", "Âşık", "“Çile”", "1984", "?", "Война"].map(title => heading(title))
    == ["I", "İ", "A", "Ç", "#", "#", "#"]
}

test "any text has a place" (text: Text) {
  expect sort_key(text) == sort_key(turkish.lower(text))
  expect heading(text).char_count() == 1
}

test "every letter of Europe's Latin alphabets is filed under a letter" {
  for c in chars_with("Letter").filter(c => c is 'À'..='ſ') { expect heading("{c}") != "#" }
}

test "every digit is filed by its value" {
  for c in chars_with("Nd") {
    value = unicode.digit_value(c) else panic("a digit has a value")
    expect sort_key("1{c}") == sort_key("1{value}")
  }
}
