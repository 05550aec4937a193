// The words that an outlet bans, and how they're found in a text.
part proofs/bans

import unicode
import ./turkish

// Two are equal if they differ only in case, or in how their accents were typed.
pub type Word { folded: Text }

pub Word is Equal

pub Word is Shown {
  fn text(self) -> Text { @folded }
}

pub Word is FromText {
  misfit = "has to be exactly one word, of letters and digits"

  fn read(text: Str) -> Word? {
    if words_in(text) == [text] { fold(text) } else { none }
  }
}

pub data Banned { words: Set<Word> = Set() }

// It's read from a list, since reading a Set would refuse a repeated word.
pub Banned is StandIn {
  fn stand_in(self) -> List<Word> { @words.keys() }
  fn from_stand_in(take entries: List<Word>) -> Banned? { Banned { words: Set.of(entries) } }
}

pub spec fn Banned.are_in(self, text: [u8]) -> Bool {
  any word: Text {
    has_word(utf8_chars(text), utf8_chars(word)) and @words.has(fold(word))
  }
}

spec fn has_word(codes: [Int], word: [Int]) -> Bool {
  any end in 0..=codes.size { word_ends_at(codes, word, end) }
}

spec fn word_ends_at(codes: [Int], word: [Int], end: Int) -> Bool {
  is_whole_run(codes, end - word.size, end) and codes[end - word.size..end] == word
}

spec fn is_whole_run(codes: [Int], start: Int, end: Int) -> Bool {
  0 <= start < end <= codes.size
    and not is_in_word(codes, start - 1)
    and not is_in_word(codes, end)
    and every at in start..end { is_in_word(codes, at) }
}

spec fn is_in_word(codes: [Int], at: Int) -> Bool {
  0 <= at < codes.size
    and turkish.char_of(codes[at]) is some(c)
    and (is_letter_or_digit(c) or is_accent(c) and is_in_word(codes, at - 1))
}

// Returns the first banned word, as the text has it.
pub fn first_in(text: Str, banned: Banned) -> Text? {
  claim (result is not none) == banned.are_in(text)

  if banned.words.is_empty() { return none }  // This only saves time.
  words_in(text).first_where(word => banned.words.has(fold(word)))
}

fn words_in(text: Str) -> List<Text> {
  claim every word: Text {
    result.has(word) == has_word(utf8_chars(text), utf8_chars(word))
  }

  spec codes = utf8_chars(text)
  chars = text.char_list()
  var words = List<Text>(), start = 0
  for at, c in chars {
    // The word that's being read began at `start`, and `words` has all those before it.
    invariant is_open_run(codes, start, at) and has_words_before(words, codes, at)

    if is_letter_or_digit(c) or at > start and is_accent(c) { continue }
    spec before = words
    if at > start { words.push(Text.from_chars(chars[start..at])) }
    proof run_ends(before, words, codes, start, at)
    start = at + 1
  }

  spec before = words
  if start < chars.size { words.push(Text.from_chars(chars[start..])) }
  proof run_ends(before, words, codes, start, chars.size)
  words
}

// Unicode counts one of the apostrophes as a letter.
fn is_letter_or_digit(c: Char) -> Bool {
  unicode.is_letter(c) and not turkish.is_apostrophe(c) or unicode.is_digit(c)
}

// The invisible mark that makes a character an emoji isn't an accent.
fn is_accent(c: Char) -> Bool {
  unicode.category(c) is :nonspacing_mark | :spacing_mark and not unicode.is_default_ignorable(c)
}

fn fold(word: Str) -> Word {
  // As in a Line, an i loses the second dot that other software gives it.
  small = turkish.lower(unicode.nfc(word)).replace("i\u{307}", "i")

  // Some small letters have two forms, as σ and ς, and some compose where their capitals don't.
  Word { folded: unicode.nfc(unicode.fold_simple(small)) }
}
