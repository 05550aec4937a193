// Why leaving out sentences keeps banned words out of a description, and changes no other.
part of descriptions

proof fn filling_adds_no_banned_word(text: Str, sentences: [Text], limit: Limit?, banned: Banned) {
  claim banned.are_in(filled(text, sentences, limit, banned)) == banned.are_in(text)

  if sentences.last() is some(last) {
    earlier = sentences[..sentences.size - 1]
    filling_adds_no_banned_word(text, earlier, limit, banned)
    bans.space_keeps_words_apart(filled(text, earlier, limit, banned), last, banned)
  }
}

proof fn filling_is_the_same(text: Str, sentences: [Text], limit: Limit?, banned: Banned) {
  claim if not banned.are_in(filled(text, sentences, limit, Banned {})) {
    not banned.are_in(text)
      and filled(text, sentences, limit, banned) == filled(text, sentences, limit, Banned {})
  }

  if sentences.last() is some(last) {
    earlier = sentences[..sentences.size - 1]
    filling_is_the_same(text, earlier, limit, banned)
    bans.space_keeps_words_apart(filled(text, earlier, limit, Banned {}), last, banned)
  }
}
