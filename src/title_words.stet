// Chooses all that an offer's title would say if there were room.
import ./abbreviations
import ./offers { Offer }
import ./titles { Draft, Part, Word }
import ./turkish { Case }

pub fn draft(offer: Offer, case: Case) -> Draft {
  claim result.warning == due_warning(offer)

  known = offer.details
  var rest = List<Word>()
  if known.subtitle is some(subtitle) {
    rest += after_dash(:subtitle, words(:subtitle, case.apply(subtitle.value)))
  }

  rest += words(:volume, case.apply(volume_label(offer)))
  if known.authors is some(authors) {
    rest += after_dash(:author, author_words(authors.map(author => case.apply(author.value))))
  }

  // To a collector, a plain "signed" means by the author.
  if offer.books.any(book => book.signatures.any(signature => signature.by is :author)) {
    rest += after_dash(:signed, words(:signed, case.apply("İmzalı")))
  }

  if known.printing == 1 {
    rest += after_dash(:first_printing, words(:first_printing, case.apply("1. Baskı")))
  }

  if known.publisher is some(publisher) {
    rest += after_dash(:publisher, words(:publisher, case.apply(publisher.value)))
  }

  if known.year is some(year) { rest += after_dash(:year, words(:year, "{year}")) }

  Draft { name: words(:name, case.apply(offer.title.value)), rest, warning: warning(offer) }
}

pub spec fn due_warning(offer: Offer) -> [u8] {
  if offer.is_short_of_pages() {
    if offer.is_short_of_volumes() { " (EKSİK SAYFA VE CİLT)" } else { " (EKSİK SAYFA)" }
  } else {
    if offer.is_short_of_volumes() { " (EKSİK CİLT)" } else { "" }
  }
}

// This is in capitals at every outlet, so that it stands out.
fn warning(offer: Offer) -> Text {
  claim result == due_warning(offer)
  claim result.contains("EKSİK SAYFA") == offer.is_short_of_pages()
  claim (result.contains("EKSİK") and result.contains("CİLT")) == offer.is_short_of_volumes()

  match (offer.lacks_pages(), not offer.missing_volumes().is_empty()) {
    (true, true) => " (EKSİK SAYFA VE CİLT)"
    (true, false) => " (EKSİK SAYFA)"
    (false, true) => " (EKSİK CİLT)"
    (false, false) => ""
  }
}

pub fn volume_label(offer: Offer) -> Text {
  present = offer.volumes()
  if offer.volume_count == 1 { return "" }
  if present is [volume] { return "{volume}. Cilt" }
  if offer.missing_volumes().is_empty() { return "{offer.volume_count} Cilt Takım" }
  "{present.size}/{offer.volume_count} Cilt"
}

fn words(part: Part, text: Str) -> List<Word> {
  text.words().map(word => Word { part, full: word, short: abbreviations.of_word(word) })
}

fn author_words(authors: [Text]) -> List<Word> {
  var names = List<Word>()
  for at, author in authors {
    for (full, short) in abbreviations.of_name(
      if at < authors.size - 1 { "{author}," } else { author }
    ) {
      names.push(Word { part: :author, full, short })
    }
  }

  names
}

// The dash belongs to the part after it, so that they're dropped together.
fn after_dash(part: Part, phrase: [Word]) -> List<Word> {
  if phrase.is_empty() { [] } else { [Word { part, full: "-", short: "-" }] + phrase }
}
