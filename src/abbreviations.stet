// The short forms of words and names that are usual in the Turkish book trade.
import unicode
import ./turkish

const short_forms: Map<Text, Text> = Map.of_pairs([
  ("ansiklopedisi", "Ans."),
  ("araştırmaları", "Araşt."),
  ("bakanlığı", "Bak."),
  ("basımevi", "Bas."),
  ("baskı", "Bs."),
  ("cilt", "C."),
  ("cumhuriyeti", "Cumh."),
  ("dergisi", "Derg."),
  ("edebiyatı", "Edeb."),
  ("enstitüsü", "Enst."),
  ("fakültesi", "Fak."),
  ("imparatorluğu", "İmp."),
  ("kitabevi", "Kit."),
  ("matbaası", "Mat."),
  ("mecmuası", "Mecm."),
  ("sözlüğü", "Söz."),
  ("takım", "Tk."),
  ("üniversitesi", "Üniv."),
  ("yayıncılık", "Yay."),
  ("yayınevi", "Yay."),
  ("yayınları", "Yay."),
  ("yüzyıl", "Yy."),
])

// These are only shortened in a label, which is the volume or the printing that the program adds.
// In a seller's text they may mean something else, as "Cilt Bakımı" means skin care.
const label_words: List<Text> = ["baskı", "cilt", "takım"]

// Each short form has its word's first letter, some of the others in order, and a period. Letters
// are compared by Turkish rules, so "Imp." won't do for "imparatorluğu".
const are_all_contractions = short_forms.all((word, short) => is_contraction(short, word))

claim are_all_contractions

fn is_contraction(short: Str, word: Str) -> Bool {
  letters = turkish.lower(short.strip_suffix(".") else return false).char_list()
  whole = word.char_list()
  var matched = 0
  for letter in whole {
    if letters.get(matched) == letter { matched += 1 }
  }

  matched == letters.size and letters.first() == whole.first()
}

// The text is the word, or else its entry in `short_forms` and any punctuation that followed it.
pub spec fn stands_for(text: [u8], word: [u8]) -> Bool {
  stem = word.trim_end_chars(punctuation)
  text == word or any entry, short in short_forms {
    turkish.is_lowered(stem, entry) and any cased: Text {
      turkish.is_recased(short, cased) and text == cased + word[stem.size..]
    }
  }
}

pub spec fn is_initial_of(text: [u8], word: [u8]) -> Bool {
  utf8_chars(word).first() is some(letter) and text == utf8_of(letter) + "."
}

// Returns the word itself if it has no abbreviation. One with a suffix, as in "Enstitüsü'nün", has
// none.
pub fn of_word(word: Str, is_in_label: Bool = false) -> Text {
  claim stands_for(result, word)

  stem = word.trim_end_chars(punctuation)
  entry = turkish.lower(stem)
  short = short_forms.get(entry) else return word
  if label_words.has(entry) and not is_in_label { return word }

  cased = if stem == turkish.upper(stem) { turkish.upper(short) } else { short }
  cased + word[stem.size..]
}

const punctuation = ascii_set(",;:)")

// Returns each word of a name beside its short form, which for a given name is its initial. The
// text may name several people. An institution has no given names.
pub fn of_name(name: Str) -> List<(Text, Text)> {
  claim every (word, short) in result {
    name.word_list().has(word) and (short == word or is_initial_of(short, word))
  }

  claim if result.last() is some((surname, short)) { short == surname }

  words = name.words().list()
  is_institution = words.last() is some(last) and ends_institution(last)
  is_before_surname = before_surnames(words)
  var forms = List<(Text, Text)>()
  for at, word in words {
    is_given_name = not is_institution
      and words.get(at + 1) is some(next)
      and continues_name(next)
      and is_before_surname[at]
    forms.push((word, if is_given_name { initial(word) } else { word }))
  }

  forms
}

const institution_endings: List<Text> = [
  "kurumu", "bakanlığı", "başkanlığı", "müdürlüğü", "üniversitesi", "enstitüsü", "belediyesi",
  "vakfı", "derneği",
]

fn ends_institution(word: Str) -> Bool { institution_endings.has(bare_form(word)) }

// Punctuation around it is ignored, since in a title a comma follows each author but the last.
fn bare_form(word: Str) -> Text {
  turkish.lower(unicode.trim_where(word, c => not unicode.is_letter(c)))
}

const words_after_surnames: List<Text> = ["ve", "ile", "and", "et", "und", "vd", "jr", "sr"]

// A word such as "ve", "&", "(haz.)" or "VIII" shows that the one before it ends a name.
fn continues_name(word: Str) -> Bool {
  (letters, rest) = unicode.split_prefix_where(word, c => unicode.is_letter(c))

  // A ruler's number needs no L, which in a name is likelier to be an initial or part of "LIV".
  is_numeral = letters.chars.all(c => c is 'I' | 'V' | 'X') and not rest.starts_with(".")
  not (letters.is_empty() or is_numeral or words_after_surnames.has(turkish.lower(letters)))
}

// Says for each word whether a later word of the same person could be their surname.
fn before_surnames(words: [Str]) -> List<Bool> {
  var is_before = List.filled(words.size, false)
  for at in reverse 1..words.size {
    word = words[at]
    if not continues_name(word) and not is_initial(word) { continue }

    (own, rest) = unicode.split_prefix_where(word, c => not ends_person(c, word))
    is_before[at - 1] = (rest.is_empty() and is_before[at]) or can_be_surname(own)
  }

  is_before
}

// A person may end inside a word, as in "K.,Azra" or "fils-Azra", but not in "J.-M.".
fn ends_person(c: Char, word: Str) -> Bool {
  c is ',' | ';' | '/' | '&' or (is_dash(c) and not is_initial(word))
}

fn is_dash(c: Char) -> Bool { c is '-' | '\u{2010}'..='\u{2015}' }

// It's one letter, as "V" and "K." are, or several that are hyphenated.
fn is_initial(word: Str) -> Bool {
  unicode.split_where(word, c => is_dash(c)).all(piece => bare_form(piece).char_count() == 1)
}

const generations: List<Text> = ["fils", "père"]

fn can_be_surname(word: Str) -> Bool {
  bare = bare_form(word)
  not word.contains(".") and bare.char_count() > 1 and not generations.has(bare)
}

// Particles such as "de" and "von" and numerals stay as they are. So does a word with punctuation,
// which may be initials or hold a surname, as "Eyüboğlu," and "Eyüboğlu-Vedat" do.
fn initial(word: Str) -> Text {
  claim result == word or is_initial_of(result, word)

  letters = word.char_list()
  is_plain_name = continues_name(word) and letters.all(c => unicode.is_letter(c))
  if is_plain_name and letters.size > 2 and unicode.is_upper(letters[0]) {
    "{letters[0]}."
  } else {
    word
  }
}
