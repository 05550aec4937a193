// Changes of case by Turkish rules, in which i pairs with İ, and ı with I.
import unicode

// The letter case in which an outlet wants its titles.
pub type Case = as_written | upper | title

spec fn is_dotted_i(c: Char) -> Bool { c is 'i' | 'İ' }
spec fn is_dotless_i(c: Char) -> Bool { c is 'ı' | 'I' }

spec fn keeps_dot(was: Char, now: Char) -> Bool {
  (not is_dotted_i(was) or is_dotted_i(now)) and (not is_dotless_i(was) or is_dotless_i(now))
}

pub fn upper_char(c: Char) -> Char {
  claim keeps_dot(c, result)
  claim if is_dotted_i(c) or is_dotless_i(c) { result is 'İ' | 'I' }

  match c {
    'i' | 'İ' => 'İ'
    'ı' | 'I' => 'I'
    else => unicode.upper_char(c)
  }
}

pub fn lower_char(c: Char) -> Char {
  claim keeps_dot(c, result)
  claim if is_dotted_i(c) or is_dotless_i(c) { result is 'i' | 'ı' }

  match c {
    'i' | 'İ' => 'i'
    'ı' | 'I' => 'ı'
    else => unicode.lower_char(c)
  }
}

pub fn upper(text: Str) -> Text {
  var changed = ""
  for c in text.chars { changed.push_char(upper_char(c)) }
  changed
}

pub fn lower(text: Str) -> Text {
  var changed = ""
  for c in text.chars { changed.push_char(lower_char(c)) }
  changed
}

pub fn Case.apply(self, text: Str) -> Text {
  match self {
    :as_written => text
    :upper => upper(text)
    :title => title_case(text)
  }
}

// Conjunctions and particles, which Turkish titles leave in small letters.
const small_words: List<Text> = [
  "ve", "ile", "veya", "ya", "yahut", "ki", "da", "de", "mı", "mi", "mu", "mü",
]

// Capitals are only lowered if the whole text is in them. Elsewhere they're deliberate, as in "TBMM
// Zabıtları".
fn title_case(text: Str) -> Text {
  is_all_capitals = not text.chars.any(c => unicode.is_lower(c))
  var words = List<Text>()
  for word in text.split(' ') {
    small = lower(word)
    if not words.is_empty() and small_words.has(small.trim_end_chars("?")) {
      words.push(small)
    } else if is_all_capitals and not is_roman_numeral(word) and not is_acronym(small) {
      words.push(capitalize(small))
    } else {
      words.push(capitalize(word))
    }
  }

  words.join(" ")
}

// A word without a vowel is read letter by letter, as the publishers YKY and TDK are.
fn is_acronym(small: Str) -> Bool {
  not small.chars.any(c => "aâeıiîoöuûü".chars.any(vowel => vowel == c))
}

// Only I, V and X count, since they cover sultans and centuries, and spell no Turkish word.
fn is_roman_numeral(word: Str) -> Bool {
  word.chars.all(c => c is 'I' | 'V' | 'X' or not unicode.is_letter(c))
}

// A suffix after an apostrophe or a number stays small, as in "İzmir'in" and "1950'ler".
fn capitalize(word: Str) -> Text {
  var changed = "", is_at_start = true
  for c in word.chars {
    changed.push_char(if is_at_start { upper_char(c) } else { c })
    if unicode.is_letter(c) or c.is_digit() { is_at_start = false }
    if c == '.' { is_at_start = true }
  }

  changed
}
