import ./helpers { banning, chars_with }

test "a word is a whole run of letters and digits" {
  banned = banning(["kargo", "0532"])
  expect first_in(each("Kargo'ya", "Kargo’ya", "Kargoʼya", "(Kargo)", "a_Kargo"), banned) == "Kargo"
  expect first_in(each("kargo", "kargo/posta", "posta-kargo, 0532"), banned) == "kargo"
  expect first_in("Tel: 0532-111", banned) == "0532"
  expect first_in(each("", "kargosu", "ekargo", "kargo2", "kargoş", "kar go", "05321"), banned)
    is none
}

test "words match in any case, by Turkish rules" {
  banned = banning([each("indirim", "İNDİRİM"), each("pazarlık", "PAZARLIK"), "λόγος"])
  word = each("İNDİRİM", "İndirim", "indirim", "PAZARLIK", "Pazarlık", "ΛΌΓΟΣ")
  expect first_in(word, banned) == word
  expect first_in("INDIRIM Indirim ındırım PAZARLİK pazarlik", banned) is none
}

test "words match however their accents were typed, but not without them" {
  forms: List<Str> = each(
    ["ödeme", "o\u{308}deme", "O\u{308}DEME"],
    ["iş", "I\u{307}S\u{327}", "i\u{307}s\u{327}"],
    ["millî", "MİLLÎ", "MİLLI\u{302}"],
    ["ẖat", "h\u{331}at", "H\u{331}AT"],
  )
  banned = banning([each(forms)])
  expect first_in(each(forms), banned) is not none
  expect first_in("odeme is milli hat", banned) is none
}

test "an accent that has no composed form stays in its word" {
  word = each("كِتاب", "es\u{331}er")
  expect first_in("({word})", banning([word])) == word
  expect first_in(word, banning(["ك", "تاب", "es", "er"])) is none
}

test "an emoji, a stray accent or an invisible character doesn't hide the word beside it" {
  text = each("✔\u{fe0f}kargo", "1\u{fe0f}\u{20e3}kargo", "a \u{301}kargo", "kargo\u{200b}bedava")
  expect first_in(text, banning(["kargo"])) == "kargo"
}

test "an entry is exactly one word" {
  expect Word.read(each("", " ", "kapıda ödeme", "kargo ", "kargo'ya", "e-posta", "!", "\u{301}"))
    is none
}

test "a word that's found in any text can be banned, and is then found again" (text: Text) {
  for word in words_in(text) { expect first_in(text, banning([word])) is not none }
}

test "every letter matches its capital and its small form" {
  for c in chars_with("Cased_Letter") {
    expect fold("{turkish.upper_char(c)}") == fold("{c}")
    expect fold("{turkish.lower_char(c)}") == fold("{c}")
  }
}
