// Shortens an author's or a translator's given names to initials. A text may name several people.
import unicode
import ./turkish

pub spec fn is_initial_of(text: [u8], word: [u8]) -> Bool {
  utf8_chars(word).first() is some(letter) and text == utf8_of(letter) + "."
}

// Returns each word beside its short form, which is its initial if it's a given name.
pub fn short_forms(text: Str) -> List<(Text, Text)> {
  claim every (word, short) in result {
    text.word_list().has(word) and (short == word or is_initial_of(short, word))
  }

  claim if result.last() is some((last_word, short)) { short == last_word }

  words = text.words().list()
  is_given_name = find_given_names(words)
  var forms = List<(Text, Text)>()
  for at, word in words {
    forms.push((word, if is_given_name[at] { shorten(word) } else { word }))
  }

  forms
}

fn shorten(given_name: Str) -> Text {
  claim is_initial_of(result, given_name)

  letter = given_name.chars.first() else panic("a given name has letters")
  "{letter}."
}

// Says for each word whether it's a given name. An institution has none. Otherwise a word is one
// if:
// - it's a plain name,
// - the next word starts as a name does, unlike the "V" of "Henry V", and
// - the next word that isn't an addition is a surname.
fn find_given_names(words: [Str]) -> List<Bool> {
  claim result.size == words.size and result.last() != true

  var is_given_name = List.filled(words.size, false)
  if words.last() is some(last) and institution_endings.has(bare_form(last)) {
    return is_given_name
  }

  var is_surname_ahead = false
  for at in reverse 1..words.size {
    (word, next) = (words[at - 1], words[at])
    is_next_like_name = starts_as_name(next)
    is_surname_ahead = match role_of(next, is_next_like_name) {
      :surname => true
      :addition => is_surname_ahead
      :boundary => false
    }

    is_given_name[at - 1] = is_surname_ahead and is_next_like_name and is_plain_name(word)
  }

  is_given_name
}

const institution_endings: List<Text> = [
  "kurumu", "bakanlığı", "başkanlığı", "müdürlüğü", "üniversitesi", "enstitüsü", "belediyesi",
  "vakfı", "derneği",
]

// What a word is to the words before it.
type Role =
  | surname   // It could be their surname.
  | addition  // It's part of the same name, but no surname, as "H.", "haz." and "fils" are.
  | boundary  // Their name ends here, as it does at "ve", "&", "(haz.)", "VIII" or "K.,".

// The words that would pass for a surname, but follow one. A boundary is never a name itself. An
// addition may be a given name elsewhere, as in "Père Goriot", so it doesn't end a name.
table listed_role(small_word: Str) -> Role? {
  "ve" or "ile" or "and" or "et" or "und" or "vd" or "jr" or "sr" => :boundary
  "fils" or "père" => :addition
  else             => none
}

fn role_of(word: Str, is_like_name: Bool) -> Role {
  if not is_like_name and not has_only_single_letters(word) { return :boundary }

  (own, rest) = unicode.split_prefix_where(word, c => not separates_people(c, word))
  bare = bare_form(own)
  if not own.contains(".") and bare.char_count() > 1 and listed_role(bare) != :addition {
    return :surname
  }

  if rest.is_empty() { :addition } else { :boundary }
}

// Particles such as "de" and "von" aren't plain. Nor is a word with punctuation, which may be
// initials or hold a surname, as "Eyüboğlu," and "Eyüboğlu-Vedat" do.
fn is_plain_name(word: Str) -> Bool {
  word.char_count() > 2
    and word.chars.first() is some(first)
    and unicode.is_upper(first)
    and word.chars.all(c => unicode.is_letter(c))
    and starts_as_name(word)
}

// It starts with letters, which are neither a numeral nor a word such as "ve".
fn starts_as_name(word: Str) -> Bool {
  (letters, rest) = unicode.split_prefix_where(word, c => unicode.is_letter(c))

  // A ruler's number needs no L, which in a name is likelier to be an initial or part of "LIV".
  is_numeral = letters.chars.all(c => c is 'I' | 'V' | 'X') and not rest.starts_with(".")
  not letters.is_empty() and not is_numeral and listed_role(turkish.lower(letters)) != :boundary
}

// It's one letter, as "V" and "K." are, or several that are hyphenated, as "J.-M." is.
fn has_only_single_letters(word: Str) -> Bool {
  unicode.split_where(word, c => is_dash(c)).all(piece => bare_form(piece).char_count() == 1)
}

// A person may end inside a word, as in "K.,Azra" or "fils-Azra", but not in "J.-M.".
fn separates_people(c: Char, word: Str) -> Bool {
  c is ',' | ';' | '/' | '&' or (is_dash(c) and not has_only_single_letters(word))
}

fn is_dash(c: Char) -> Bool { c is '-' | '\u{2010}'..='\u{2015}' }

// Punctuation around it is ignored, since in a title a comma follows each author but the last.
fn bare_form(word: Str) -> Text {
  turkish.lower(unicode.trim_where(word, c => not unicode.is_letter(c)))
}
