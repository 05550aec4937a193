// Why the search finds every word, and why joining texts with a space neither makes nor hides one.
part of bans

// The word that's being read began at `start`, and may go on past `end`. It may still be empty.
spec fn is_open_run(codes: [Int], start: Int, end: Int) -> Bool {
  0 <= start <= end <= codes.size
    and not is_in_word(codes, start - 1)
    and every at in start..end { is_in_word(codes, at) }
}

spec fn has_words_before(words: [Text], codes: [Int], limit: Int) -> Bool {
  every word: Text {
    words.has(word) == any end in 0..limit { word_ends_at(codes, utf8_chars(word), end) }
  }
}

proof fn run_ends(before: [Text], after: [Text], codes: [Int], start: Int, end: Int) {
  require has_words_before(before, codes, end),
    is_open_run(codes, start, end),
    not is_in_word(codes, end)
  require if start == end {
    after == before
  } else {
    after.size == before.size + 1
      and after == before + [after[before.size]]
      and utf8_chars(after[before.size]) == codes[start..end]
  }

  claim has_words_before(after, codes, end + 1)

  prove every word: Text {
    after.has(word) == (before.has(word) or word_ends_at(codes, utf8_chars(word), end))
  } by {
    unicode.utf8_round_trips_text(word)
  }
}

pub proof fn space_keeps_words_apart(left: [u8], right: [u8], banned: Banned) {
  require is_utf8(left)
  claim banned.are_in(left + " " + right) == (banned.are_in(left) or banned.are_in(right))

  prove every word: Text {
    has_word(utf8_chars(left + " " + right), utf8_chars(word))
      == (has_word(utf8_chars(left), utf8_chars(word))
        or has_word(utf8_chars(right), utf8_chars(word)))
  } by {
    same_words(utf8_chars(left), utf8_chars(right), utf8_chars(word))
  }
}

spec fn spaced(left: [Int], right: [Int]) -> [Int] { left + [Int(' ')] + right }

proof fn same_words(left: [Int], right: [Int], word: [Int]) {
  claim has_word(spaced(left, right), word) == (has_word(left, word) or has_word(right, word))

  prove every end in 0..=left.size {
    word_ends_at(spaced(left, right), word, end) == word_ends_at(left, word, end)
  } by {
    same_run(left, right, end - word.size, end)
  }

  // Any other word ends after the space, and is one of the right text's.
  shift = left.size + 1
  prove every end in 0..=right.size {
    word_ends_at(spaced(left, right), word, end + shift) == word_ends_at(right, word, end)
  } by {
    same_run(left, right, end + shift - word.size, end + shift)
  }
}

proof fn same_run(left: [Int], right: [Int], start: Int, end: Int) {
  claim is_whole_run(spaced(left, right), start, end)
    == (is_whole_run(left, start, end)
      or is_whole_run(right, start - left.size - 1, end - left.size - 1))

  both = spaced(left, right)
  shift = left.size + 1
  prove every at: Int {
    is_in_word(both, at) == (is_in_word(left, at) or is_in_word(right, at - shift))
  } by {
    same_letter(left, right, at)
  }

  prove every at in 0..right.size { is_in_word(right, at) == is_in_word(both, at + shift) }
}

proof fn same_letter(left: [Int], right: [Int], at: Int) {
  claim is_in_word(spaced(left, right), at)
    == (is_in_word(left, at) or is_in_word(right, at - left.size - 1))

  prove not is_letter_or_digit(' ') and not is_accent(' ')

  if at >= 0 { same_letter(left, right, at - 1) }
}
