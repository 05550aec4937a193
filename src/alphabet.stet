// Turkish alphabetical order, as a catalog uses it: word by word, with numbers first and by value.
import unicode
import ./turkish

// Q, W and X aren't Turkish letters, but have their usual places.
const letters: List<Char> = "abcçdefgğhıijklmnoöpqrsştuüvwxyz".char_list()

// The weights in a sort key, from lowest to highest.
const word_break = 0
const number_start = 1
const first_letter = 2
const first_foreign_letter = 100

// Texts are in alphabetical order when their keys are in order. Case makes no difference.
pub fn sort_key(text: Str) -> List<Int> {
  var key = List<Int>()
  for run in runs(text) {
    if run[0].is_digit() {
      // Of two numbers, the one with fewer digits is the smaller.
      digits = run[run.find_where(c => c != '0') else run.size..]
      key.append([number_start, digits.size] + digits.map(c => Int(c)))
    } else {
      key.append(run.map(c => letter_weight(c)))
    }

    key.push(word_break)
  }

  key
}

// The capital letter under which a text is filed, or "#" if it doesn't start with a Latin letter.
pub fn heading(text: Str) -> Text {
  if runs(text).first() is some(run) and letters.has(run[0]) {
    "{turkish.upper_char(run[0])}"
  } else {
    "#"
  }
}

// Splits a text into words and numbers, of small letters without foreign accents. None is empty.
fn runs(text: Str) -> List<List<Char>> {
  typed = text.char_list()
  var filed = List<Char>()
  for at, c in typed {
    if is_silent(c) or is_thousands_mark(typed, at) { continue }
    base = base_letter(c)
    if spelling(base) is some(plain) { filed.append(plain.char_list()) } else { filed.push(base) }
  }

  filed
    .chunks_by(c => (c.is_digit(), unicode.is_letter(c)))
    .filter(run => run[0].is_digit() or unicode.is_letter(run[0]))
    .map(run => copy run)
}

// Apostrophes, the ayn and hamza of Ottoman titles, loose accents and soft hyphens are part of a
// word, but don't affect its place.
fn is_silent(c: Char) -> Bool {
  turkish.is_apostrophe(c)
    or c is 'ʿ' | 'ʾ' | '\u{300}'..='\u{36f}'
    or unicode.is_default_ignorable(c)
}

// The period in "20.000", but not the one in "3.14".
fn is_thousands_mark(text: [Char], at: Int) -> Bool {
  if text[at] != '.' or at == 0 or not unicode.is_digit(text[at - 1]) { return false }
  after = text[at + 1..]
  (after.find_where(c => not unicode.is_digit(c)) else after.size) == 3
}

// Ç and Ö are letters of their own, but Â and É are filed as A and E, and the Ottoman ٣ as 3.
fn base_letter(c: Char) -> Char {
  if unicode.digit_value(c) is some(value) { return Char("0123456789"[value]) }
  small = turkish.lower_char(c)
  if letters.has(small) { small } else { unicode.nfd("{small}").char_list()[0] }
}

// The Latin letters that Unicode doesn't split into a plain letter and an accent.
table spelling(letter: Char) -> Str? {
  'æ'        => "ae"
  'ð' or 'đ' => "d"
  'ħ'        => "h"
  'ĳ'        => "ij"
  'ĸ'        => "k"
  'ł' or 'ŀ' => "l"
  'ŉ' or 'ŋ' => "n"
  'ø'        => "o"
  'œ'        => "oe"
  'ſ'        => "s"
  'ß'        => "ss"
  'ŧ'        => "t"
  'þ'        => "th"
  else       => none
}

fn letter_weight(c: Char) -> Int {
  if letters.find(c) is some(position) {
    first_letter + position
  } else {
    first_foreign_letter + Int(c)
  }
}
