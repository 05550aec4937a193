// The short forms of words that are usual in the Turkish book trade.
import ./turkish

const short_forms: Map<Text, Text> = Map.of_pairs([
  ("ansiklopedisi", "Ans."),
  ("araştırmaları", "Araşt."),
  ("bakanlığı", "Bak."),
  ("basımevi", "Bas."),
  ("baskı", "Bs."),
  ("cilt", "C."),
  ("cumhuriyeti", "Cumh."),
  ("dergisi", "Derg."),
  ("edebiyatı", "Edeb."),
  ("enstitüsü", "Enst."),
  ("fakültesi", "Fak."),
  ("imparatorluğu", "İmp."),
  ("kitabevi", "Kit."),
  ("matbaası", "Mat."),
  ("mecmuası", "Mecm."),
  ("sözlüğü", "Söz."),
  ("takım", "Tk."),
  ("üniversitesi", "Üniv."),
  ("yayıncılık", "Yay."),
  ("yayınevi", "Yay."),
  ("yayınları", "Yay."),
  ("yüzyıl", "Yy."),
])

// These are only shortened in a label, which is the volume or the printing that the program adds.
// In a seller's text they may mean something else, as "Cilt Bakımı" means skin care.
const label_words: List<Text> = ["baskı", "cilt", "takım"]

// Each short form has its word's first letter, some of the others in order, and a period. Letters
// are compared by Turkish rules, so "Imp." won't do for "imparatorluğu".
const are_all_contractions = short_forms.all((word, short) => is_contraction(short, word))

claim are_all_contractions

fn is_contraction(short: Str, word: Str) -> Bool {
  letters = turkish.lower(short.strip_suffix(".") else return false).char_list()
  whole = word.char_list()
  var matched = 0
  for letter in whole {
    if letters.get(matched) == letter { matched += 1 }
  }

  matched == letters.size and letters.first() == whole.first()
}

// The text is the word, or else its entry in `short_forms` and any punctuation that followed it.
pub spec fn stands_for(text: [u8], word: [u8]) -> Bool {
  stem = word.trim_end_chars(punctuation)
  text == word or any entry, short in short_forms {
    turkish.is_lowered(stem, entry) and any cased: Text {
      turkish.is_recased(short, cased) and text == cased + word[stem.size..]
    }
  }
}

// Returns the word itself if it has no abbreviation. One with a suffix, as in "Enstitüsü'nün", has
// none.
pub fn of_word(word: Str, is_in_label: Bool = false) -> Text {
  claim stands_for(result, word)

  stem = word.trim_end_chars(punctuation)
  entry = turkish.lower(stem)
  short = short_forms.get(entry) else return word
  if label_words.has(entry) and not is_in_label { return word }

  cased = if stem == turkish.upper(stem) { turkish.upper(short) } else { short }
  cased + word[stem.size..]
}

const punctuation = ascii_set(",;:)")
