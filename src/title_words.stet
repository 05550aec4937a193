// Chooses all that an offer's title would say if there were room.
part proofs/title_words

import ./abbreviations
import ./given_names
import ./lengths { Limit, is_within }
import ./offers { Offer }
import ./titles { Draft, Part, Word }
import ./turkish { Case }

// The title has only whole words, starts with the book's own first word, gives the volume, and ends
// with any warning that's due.
pub spec fn is_title_of(text: [u8], offer: Offer) -> Bool {
  any texts: List<Text> {
    text == texts.join(" ") + due_warning(offer)
      and (every word in texts { word == "…" or is_whole_word(word, offer) })
      and starts_with_first_word(texts, offer.title.value)
      and has_phrase(texts, due_volume_label(offer))
  }
}

spec fn is_whole_word(text: [u8], offer: Offer) -> Bool {
  known = offer.details
  text == "-"
    or is_word_of(text, offer.title.value)
    or (known.subtitle is some(subtitle) and is_word_of(text, subtitle.value))
    or is_word_of(text, due_volume_label(offer))
    or (known.authors is some(authors) and any author in authors { is_name_of(text, author.value) })
    or (is_signed_by_author(offer) and is_word_of(text, "İmzalı"))
    or (known.printing == 1 and is_word_of(text, "1. Baskı"))
    or (known.publisher is some(publisher) and is_word_of(text, publisher.value))
    or (known.year is some(year) and is_word_of(text, signed_decimal(year)))
}

spec fn is_signed_by_author(offer: Offer) -> Bool {
  any book in offer.books {
    any signature in book.signatures { signature.by is :author }
  }
}

// The text is one of the phrase's words or its abbreviation, in any case.
spec fn is_word_of(text: [u8], phrase: [u8]) -> Bool {
  any cased: Text {
    turkish.is_recased(phrase, cased)
      and any word in cased.word_list() { abbreviations.stands_for(text, word) }
  }
}

// The text is one of the person's names or its initial, in any case. A comma may follow the last.
spec fn is_name_of(text: [u8], person: [u8]) -> Bool {
  any cased: Text {
    turkish.is_recased(person, cased) and (is_name_in(text, cased) or is_name_in(text, cased + ","))
  }
}

spec fn is_name_in(text: [u8], names: [u8]) -> Bool {
  any name in names.word_list() { text == name or given_names.is_initial_of(text, name) }
}

spec fn starts_with_first_word(texts: [Text], phrase: [u8]) -> Bool {
  any cased: Text {
    turkish.is_recased(phrase, cased)
      and if cased.word_list().first() is some(word) {
        texts.size > 0 and abbreviations.stands_for(texts[0], word)
      }
  }
}

// All of the phrase's words are there, one after another.
spec fn has_phrase(texts: [Text], phrase: [u8]) -> Bool {
  any cased: Text {
    turkish.is_recased(phrase, cased)
      and any start in 0..=texts.size { stand_at(texts, start, cased.word_list()) }
  }
}

spec fn stand_at(texts: [Text], start: Int, phrase: [[u8]]) -> Bool {
  0 <= start <= texts.size - phrase.size
    and every at, word in phrase { abbreviations.stands_for(texts[start + at], word) }
}

fn draft(offer: Offer, case: Case) -> Draft {
  claim result.warning == due_warning(offer)
  claim are_whole(result.name, offer) and are_whole(result.rest, offer)
  claim is_drafted_from(result.name, :name, offer.title.value)
  claim has_volume(result.rest, offer)

  known = offer.details
  var rest = List<Word>()
  if known.subtitle is some(subtitle) {
    rest += after_dash(:subtitle, words(:subtitle, case.apply(subtitle.value)))
  }

  spec from = rest.size
  rest += words(:volume, case.apply(volume_label(offer)))
  spec to = rest.size
  prove is_drafted_from(rest[from..to], :volume, due_volume_label(offer))
  if known.authors is some(authors) {
    rest += after_dash(:author, author_words(authors.map(author => case.apply(author.value))))
  }

  // To a collector, a plain "signed" means by the author.
  if offer.books.any(book => book.signatures.any(signature => signature.by is :author)) {
    rest += after_dash(:signed, words(:signed, case.apply("İmzalı")))
  }

  if known.printing == 1 {
    rest += after_dash(:first_printing, words(:first_printing, case.apply("1. Baskı")))
  }

  if known.publisher is some(publisher) {
    rest += after_dash(:publisher, words(:publisher, case.apply(publisher.value)))
  }

  if known.year is some(year) { rest += after_dash(:year, words(:year, "{year}")) }

  Draft { name: words(:name, case.apply(offer.title.value)), rest, warning: warning(offer) }
}

// Returns none if there's no room even for the first word, the volume and the warning.
pub fn fit(offer: Offer, case: Case, limit: Limit) -> Text? {
  claim if result is some(text) { is_within(text, limit) and is_title_of(text, offer) }

  full = draft(offer, case)
  title = try titles.fit(full, limit)
  proof fitted_draft_is_title(offer, full, title)
  title.text()
}

pub spec fn due_warning(offer: Offer) -> [u8] {
  if offer.is_short_of_pages() {
    if offer.is_short_of_volumes() { " (EKSİK SAYFA VE CİLT)" } else { " (EKSİK SAYFA)" }
  } else {
    if offer.is_short_of_volumes() { " (EKSİK CİLT)" } else { "" }
  }
}

// This is in capitals at every outlet, so that it stands out.
fn warning(offer: Offer) -> Text {
  claim result == due_warning(offer)
  claim result.contains("EKSİK SAYFA") == offer.is_short_of_pages()
  claim (result.contains("EKSİK") and result.contains("CİLT")) == offer.is_short_of_volumes()

  match (offer.lacks_pages(), not offer.missing_volumes().is_empty()) {
    (true, true) => " (EKSİK SAYFA VE CİLT)"
    (true, false) => " (EKSİK SAYFA)"
    (false, true) => " (EKSİK CİLT)"
    (false, false) => ""
  }
}

// "Takım" means a complete set.
spec fn due_volume_label(offer: Offer) -> [u8] {
  present = offer.books.flat_map(book => book.volumes)
  count = signed_decimal(offer.volume_count)
  if offer.volume_count == 1 { return "" }
  if present.size == 1 { return signed_decimal(present[0]) + ". Cilt" }
  if offer.is_short_of_volumes() { return signed_decimal(present.size) + "/" + count + " Cilt" }
  count + " Cilt Takım"
}

pub fn volume_label(offer: Offer) -> Text {
  claim result == due_volume_label(offer)

  present = offer.volumes()
  if offer.volume_count == 1 { return "" }
  if present is [volume] { return "{volume}. Cilt" }
  if offer.missing_volumes().is_empty() { return "{offer.volume_count} Cilt Takım" }
  "{present.size}/{offer.volume_count} Cilt"
}

fn words(part: Part, text: Str) -> List<Word> {
  claim are_words_of(result, part, text)

  is_in_label = part is :volume | :first_printing
  text.words()
    .map(word => Word { part, full: word, short: abbreviations.of_word(word, is_in_label) })
}

fn author_words(authors: [Text]) -> List<Word> {
  claim every word in result {
    any author in authors {
      is_from_name(word, author) or is_from_name(word, author + ",")
    }
  }

  var names = List<Word>()
  for at, author in authors {
    for (full, short) in given_names.short_forms(
      if at < authors.size - 1 { "{author}," } else { author }
    ) {
      names.push(Word { part: :author, full, short })
    }
  }

  names
}

// The dash belongs to the part after it, so that they're dropped together.
fn after_dash(part: Part, phrase: [Word]) -> List<Word> {
  if phrase.is_empty() { [] } else { [Word { part, full: "-", short: "-" }] + phrase }
}
