// What a draft has to have, and why fitting such a draft gives a title of its offer.
part of title_words

spec fn are_whole(phrase: [Word], offer: Offer) -> Bool {
  every word in phrase {
    is_whole_word(word.full, offer) and is_whole_word(word.short, offer)
  }
}

spec fn are_words_of(phrase: [Word], part: Part, text: [u8]) -> Bool {
  phrase.size == text.word_list().size and every at, word in phrase {
    word.part == part
      and word.full == text.word_list()[at]
      and abbreviations.stands_for(word.short, word.full)
  }
}

spec fn is_from_name(word: Word, names: [u8]) -> Bool {
  is_name_in(word.full, names) and is_name_in(word.short, names)
}

spec fn is_drafted_from(phrase: [Word], part: Part, text: [u8]) -> Bool {
  any cased: Text {
    turkish.is_recased(text, cased) and are_words_of(phrase, part, cased)
  }
}

spec fn has_volume(rest: [Word], offer: Offer) -> Bool {
  any from in 0..=rest.size {
    any to in from..=rest.size {
      is_drafted_from(rest[from..to], :volume, due_volume_label(offer))
    }
  }
}

proof fn fitted_draft_is_title(offer: Offer, full: Draft, title: titles.Title) {
  require are_whole(full.name, offer), are_whole(full.rest, offer)
  require is_drafted_from(full.name, :name, offer.title.value), has_volume(full.rest, offer)
  require titles.keeps_essentials(title, full)
  require every word in title.words { titles.is_whole_word(word, full) }
  claim every word in title.words { word == "…" or is_whole_word(word, offer) }
  claim starts_with_first_word(title.words, offer.title.value)
  claim has_phrase(title.words, due_volume_label(offer))
}
