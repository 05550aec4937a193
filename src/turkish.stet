// Changes of case by Turkish rules, in which i pairs with İ, and ı with I.
import unicode

// The letter case in which an outlet wants its titles.
pub type Case = as_written | upper | title

spec fn is_dotted_i(c: Char) -> Bool { c is 'i' | 'İ' }
spec fn is_dotless_i(c: Char) -> Bool { c is 'ı' | 'I' }

spec fn keeps_dot(was: Char, now: Char) -> Bool {
  (not is_dotted_i(was) or is_dotted_i(now)) and (not is_dotless_i(was) or is_dotless_i(now))
}

// Proofs about a text's characters go by their code points.
spec fn capital_of(code: Int) -> Int {
  if char_of(code) is some(c) { Int(upper_char(c)) } else { code }
}

spec fn small_of(code: Int) -> Int {
  if char_of(code) is some(c) { Int(lower_char(c)) } else { code }
}

pub spec fn char_of(code: Int) -> Char? {
  if 0 <= code <= 0x10_ffff { Char.of(u32(code)) } else { none }
}

// The texts have the same letters in the same places, and differ at most in case.
pub spec fn is_recased(was: [u8], now: [u8]) -> Bool {
  before = utf8_chars(was)
  after = utf8_chars(now)
  is_utf8(was)
    and is_utf8(now)
    and after.size == before.size
    and every at, code in before { is_same_letter(code, after[at]) }
}

pub spec fn is_lowered(was: [u8], now: [u8]) -> Bool {
  utf8_chars(now) == utf8_chars(was).map(small_of)
}

spec fn is_same_letter(was: Int, now: Int) -> Bool {
  now == was or now == capital_of(was) or now == small_of(was) or now == capital_of(small_of(was))
}

// So no change of case gives an I a dot, or takes one away.
pub proof fn every_dot_survives(was: [u8], now: [u8]) {
  require is_recased(was, now)
  claim every at, code in utf8_chars(was) {
    if char_of(code) is some(c) {
      char_of(utf8_chars(now)[at]) is some(changed) and keeps_dot(c, changed)
    }
  }
}

pub fn upper_char(c: Char) -> Char {
  claim is_dotted_i(c) or is_dotless_i(c) or result == unicode.upper_char(c)
  claim keeps_dot(c, result)
  claim if is_dotted_i(c) or is_dotless_i(c) { result is 'İ' | 'I' }

  match c {
    'i' | 'İ' => 'İ'
    'ı' | 'I' => 'I'
    else => unicode.upper_char(c)
  }
}

pub fn lower_char(c: Char) -> Char {
  claim is_dotted_i(c) or is_dotless_i(c) or result == unicode.lower_char(c)
  claim keeps_dot(c, result)
  claim if is_dotted_i(c) or is_dotless_i(c) { result is 'i' | 'ı' }

  match c {
    'i' | 'İ' => 'i'
    'ı' | 'I' => 'ı'
    else => unicode.lower_char(c)
  }
}

pub fn upper(text: Str) -> Text {
  claim utf8_chars(result) == utf8_chars(text).map(capital_of)

  var changed = ""
  for c in text.chars {
    invariant utf8_chars(changed) + utf8_chars(_rest).map(capital_of)
      == utf8_chars(text).map(capital_of)

    proof utf8_push(changed, Int(upper_char(c)))
    changed.push_char(upper_char(c))
  }

  changed
}

pub fn lower(text: Str) -> Text {
  claim is_lowered(text, result)

  var changed = ""
  for c in text.chars {
    invariant utf8_chars(changed) + utf8_chars(_rest).map(small_of)
      == utf8_chars(text).map(small_of)

    proof utf8_push(changed, Int(lower_char(c)))
    changed.push_char(lower_char(c))
  }

  changed
}

pub fn Case.apply(self, text: Str) -> Text {
  claim is_recased(text, result)

  match self {
    :as_written => text
    :upper => upper(text)
    :title => title_case(text)
  }
}

// Conjunctions and particles, which Turkish titles leave in small letters.
const small_words: List<Text> = [
  "ve", "ile", "veya", "ya", "yahut", "ki", "da", "de", "mı", "mi", "mu", "mü",
]

// Capitals are only lowered if the whole text is in them. Elsewhere they're deliberate, as in "TBMM
// Zabıtları".
fn title_case(text: Str) -> Text {
  claim is_recased(text, result)

  spec parts = text.parts(' ')
  is_all_capitals = not text.chars.any(c => unicode.is_lower(c))
  var words = List<Text>()
  for word in text.split(' ') {
    invariant words.size <= parts.size and parts[words.size..] == _rest.remaining()

    // Word by word, the result differs only in case.
    invariant every at, done in words { is_recased(parts[at], done) }

    small = lower(word)
    if not words.is_empty() and small_words.has(small.trim_end_chars("?")) {
      words.push(small)
    } else if is_all_capitals {
      words.push(capitalize(lower_except(word, kept_capitals(word))))
    } else {
      words.push(capitalize(word))
    }
  }

  proof joins_are_recased(parts, words)
  words.join(" ")
}

proof fn joins_are_recased(was: [[u8]], now: [[u8]]) {
  require was.size == now.size, every at, word in now { is_recased(was[at], word) }
  claim is_recased(was.join(" "), now.join(" "))

  last = was.size - 1
  if last > 0 { joins_are_recased(was[..last], now[..last]) }
}

fn lower_except(word: Str, is_kept: [Bool]) -> Text {
  claim utf8_chars(result).size == utf8_chars(word).size
  claim every at, code in utf8_chars(result) {
    code == utf8_chars(word)[at] or code == small_of(utf8_chars(word)[at])
  }

  var changed = "", done = 0
  for c in word.chars {
    invariant utf8_chars(word)[utf8_chars(changed).size..] == utf8_chars(_rest)

    proof utf8_push(changed, Int(lower_char(c)))
    proof utf8_push(changed, Int(c))
    changed.push_char(if is_kept[done] { c } else { lower_char(c) })
    done += 1
  }

  changed
}

// Says for each character whether it starts a word after a hyphen, or is in a numeral or an
// acronym. Those may have a suffix, and punctuation may join a numeral to a word, as in
// "II.ABDÜLHAMİD".
fn kept_capitals(word: Str) -> List<Bool> {
  pieces = word.char_list()
    .chunks_by(c => unicode.is_punctuation_or_symbol(c))
    .map(piece => Text.from_chars(piece))

  var kept = List<Bool>()
  for at, piece in pieces {
    // The last I of "1990'I" or "DİVAN-I" is a suffix, and not a numeral.
    is_suffix = at >= 2
      and (pieces[at - 1].chars.any(c => is_apostrophe(c))
        or piece == "I" and pieces[at - 1] == "-" and not is_roman_numeral(pieces[at - 2]))
    is_kept = not is_suffix and (is_roman_numeral(piece) or is_acronym(lower(piece)))
    kept.push(is_kept or at >= 1 and is_hyphenated_word(pieces[at - 1], piece))
    kept.grow_by(piece.char_count() - 1, is_kept)
  }

  kept
}

// Fewer than three letters after a hyphen are a suffix or an article, as in "Kitab-ül Hiyel".
fn is_hyphenated_word(before: Str, piece: Str) -> Bool {
  if not ["-", "\u{2010}", "\u{2011}"].any(hyphen => before.ends_with(hyphen)) { return false }

  (letters, _) =
    unicode.split_prefix_where(piece, c => unicode.is_letter(c) and not is_apostrophe(c))
  letters.char_count() >= 3
}

// Keyboards and old texts give it many shapes.
pub fn is_apostrophe(c: Char) -> Bool { c is '\'' | '’' | '‘' | 'ʼ' | '´' | '`' }

const honorifics: List<Text> = ["dr", "hz", "mr", "mrs", "st"]

// Any other word without a vowel is read letter by letter, as the publishers YKY and TDK are.
fn is_acronym(small: Str) -> Bool {
  not honorifics.has(small)
    and not small.chars.any(c => "aâeıiîoöuûü".chars.any(vowel => vowel == c))
}

// C, D and M don't count, since with them a word such as "ILIM" would pass for a numeral.
fn is_roman_numeral(word: Str) -> Bool {
  word.chars.all(c => c is 'I' | 'V' | 'X' | 'L' or not unicode.is_letter(c))
}

// A suffix after an apostrophe or a number stays small, as in "İzmir'in" and "1950'ler".
fn capitalize(word: Str) -> Text {
  claim utf8_chars(result).size == utf8_chars(word).size
  claim every at, code in utf8_chars(result) {
    code == utf8_chars(word)[at] or code == capital_of(utf8_chars(word)[at])
  }

  var changed = "", is_at_start = true
  for c in word.chars {
    invariant utf8_chars(word)[utf8_chars(changed).size..] == utf8_chars(_rest)

    proof utf8_push(changed, Int(upper_char(c)))
    proof utf8_push(changed, Int(c))
    if is_apostrophe(c) and changed.ends_with(".") { is_at_start = false }
    changed.push_char(if is_at_start { upper_char(c) } else { c })
    if unicode.is_letter(c) or c.is_digit() { is_at_start = false }
    if c == '.' { is_at_start = true }
  }

  changed
}
