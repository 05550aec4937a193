// The short forms of words and names that are usual in the Turkish book trade.
import unicode
import ./turkish

const short_forms: Map<Text, Text> = Map.of_pairs([
  ("ansiklopedisi", "Ans."),
  ("araştırmaları", "Araşt."),
  ("bakanlığı", "Bak."),
  ("basımevi", "Bas."),
  ("baskı", "Bs."),
  ("cilt", "C."),
  ("cumhuriyeti", "Cumh."),
  ("dergisi", "Derg."),
  ("edebiyatı", "Edeb."),
  ("enstitüsü", "Enst."),
  ("fakültesi", "Fak."),
  ("imparatorluğu", "İmp."),
  ("kitabevi", "Kit."),
  ("matbaası", "Mat."),
  ("mecmuası", "Mecm."),
  ("sözlüğü", "Söz."),
  ("takım", "Tk."),
  ("üniversitesi", "Üniv."),
  ("yayıncılık", "Yay."),
  ("yayınevi", "Yay."),
  ("yayınları", "Yay."),
  ("yüzyıl", "Yy."),
])

// Returns the word itself if it has no abbreviation. One with a suffix, as in "Enstitüsü'nün", has
// none.
pub fn of_word(word: Str) -> Text {
  stem = word.trim_end_chars(punctuation)
  short = short_forms.get(turkish.lower(stem)) else return word
  cased = if stem == turkish.upper(stem) { turkish.upper(short) } else { short }
  cased + word[stem.size..]
}

const punctuation = ascii_set(",;:)")

// Returns each word of a person's name beside its short form, which for all but the last is its
// initial.
pub fn of_name(name: Str) -> List<(Text, Text)> {
  words = name.words().list()
  var forms = List<(Text, Text)>()
  for at, word in words {
    forms.push((word, if at == words.size - 1 { word } else { initial(word) }))
  }

  forms
}

// Particles such as "de" and "von", numerals such as "II." and initials stay as they are.
fn initial(word: Str) -> Text {
  letters = word.char_list()
  if letters.size > 2 and unicode.is_upper(letters[0]) and not word.has('.') {
    "{letters[0]}."
  } else {
    word
  }
}
