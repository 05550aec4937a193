// A listing's description: first every fault, and then as much else as there's room for.
import ./lengths { Limit, is_within }
import ./offers { Offer }
import ./stock { Book, Defect }
import ./volumes

// Returns none if there's no room for all of the faults.
pub fn fit(offer: Offer, limit: Limit?) -> Text? {
  claim (result is none) == (limit is some(given) and not is_within(disclosure(offer), given))
  claim if result is some(text) { text.starts_with(disclosure(offer)) }
  claim if result is some(text) and limit is some(given) { is_within(text, given) }

  var text = disclosure(offer)
  if limit is some(given) and not given.allows(text) { return none }

  for extra in signatures(offer) + facts(offer) + notes(offer) {
    longer = if text.is_empty() { extra } else { text + " " + extra }
    if limit is none or limit is some(given) and given.allows(longer) { text = longer }
  }

  text
}

pub fn disclosure(offer: Offer) -> Text { faults(offer).join(" ") }

// A sentence for each fault, with whatever is missing first.
pub fn faults(offer: Offer) -> List<Text> {
  claim if not offer.missing_volumes().is_empty() { result.has(missing_volumes_sentence(offer)) }
  claim every book in offer.books {
    every defect in book.defects { result.has(defect_sentence(offer, book, defect)) }
  }

  var sentences = List<Text>()
  if not offer.missing_volumes().is_empty() { sentences.push(missing_volumes_sentence(offer)) }
  sentences
    + defect_sentences(offer, of_missing_pages: true)
    + defect_sentences(offer, of_missing_pages: false)
}

fn defect_sentences(offer: Offer, of_missing_pages: Bool) -> List<Text> {
  claim every book in offer.books {
    every defect in book.defects {
      if (defect.kind is :missing_pages) == of_missing_pages {
        result.has(defect_sentence(offer, book, defect))
      }
    }
  }

  var sentences = List<Text>()
  for book in offer.books {
    for defect in book.defects {
      if (defect.kind is :missing_pages) == of_missing_pages {
        sentences.push(defect_sentence(offer, book, defect))
      }
    }
  }

  sentences
}

fn missing_volumes_sentence(offer: Offer) -> Text {
  "Eksik cilt: {volumes.describe(offer.missing_volumes())} (tamamı {offer.volume_count} cilt)."
}

fn defect_sentence(offer: Offer, book: Book, defect: Defect) -> Text {
  claim result.starts_with(defect.kind.label)

  detail = if defect.detail is some(given) { ": {given}" } else { "" }
  sentence("{defect.kind.label}{which_volume(offer, book)}{detail}")
}

pub fn signatures(offer: Offer) -> List<Text> {
  offer.books.flat_map(book => book.signatures.map(signature => {
    dedication = if signature.to is some(name) { ", {name} adına ithaflı" } else { "" }
    sentence("{signature.by.label}{which_volume(offer, book)}{dedication}")
  }))
}

pub fn notes(offer: Offer) -> List<Text> {
  offer.books.filter_map(
    book => sentence("Satıcı notu{which_volume(offer, book)}: {try book.note}")
  )
}

// The title comes first, since the listing's own may have been shortened.
fn facts(offer: Offer) -> List<Text> {
  names = [full_title(offer), authors(offer)].filter(name => not name.is_empty())
  names.map(name => sentence(name)) + edition_facts(offer)
}

pub fn authors(offer: Offer) -> Text {
  (offer.details.authors else []).map(author => author.value).join(", ")
}

pub fn full_title(offer: Offer) -> Text {
  if offer.details.subtitle is some(subtitle) {
    "{offer.title}: {subtitle}"
  } else {
    offer.title.value
  }
}

pub fn edition_facts(offer: Offer) -> List<Text> {
  known = offer.details
  stated: List<Text?> = [
    known.translator.map(name => "Çeviren: {name}"),
    known.publisher.map(name => name.value),
    known.year.map(year => "{year}"),
    known.printing.map(number => "{number}. baskı"),
    known.binding.map(binding => binding.value),
    known.pages.map(count => "{count} sayfa"),
    known.language.map(language => "Dili: {language}"),
    known.isbn.map(isbn => "ISBN {isbn}"),
  ]
  stated.filter_map(fact => sentence(try fact))
}

// In a set, a buyer needs to know which volume a sentence is about.
fn which_volume(offer: Offer, book: Book) -> Text {
  if offer.books.size == 1 {
    ""
  } else {
    " ({volumes.describe(volumes.runs_of(book.volumes))}. cilt)"
  }
}

fn sentence(text: Str) -> Text {
  if [".", "!", "?", "…"].any(mark => text.ends_with(mark)) { text } else { "{text}." }
}
