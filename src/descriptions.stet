// A listing's description: first every fault, and then as much else as there's room for.
part proofs/descriptions

import ./bans { Banned }
import ./lengths { Limit, is_within }
import ./offers { Offer }
import ./stock { Book, Defect }
import ./volumes { Run }

// The text starts with a sentence for the missing volumes, and one for each defect and mismatch.
// None of the code that writes a description has a part in this rule.
pub spec fn discloses(text: [u8], offer: Offer) -> Bool {
  any sentences: List<Text> {
    text.starts_with(sentences.join(" ")) and tell_all(sentences, offer)
  }
}

spec fn tell_all(sentences: [Text], offer: Offer) -> Bool {
  (if offer.is_short_of_volumes() {
    any text in sentences { tells_missing_volumes(text, offer) }
  })
    and (every mismatch in offer.mismatches {
      any text in sentences { text == mismatch.sentence }
    })
    and every book in offer.books {
      every defect in book.defects {
        any text in sentences { tells_defect(text, offer, book, defect) }
      }
    }
}

spec fn tells_missing_volumes(text: [u8], offer: Offer) -> Bool {
  any runs: List<Run> {
    text
        == "Eksik cilt: "
          + volumes.spelled(runs)
          + " (tamamı "
          + signed_decimal(offer.volume_count)
          + " cilt)."
      and every volume: Int { volumes.includes(runs, volume) == offer.is_without(volume) }
  }
}

// The sentence has the defect's kind, the volume that has it, and all of the seller's detail.
spec fn tells_defect(text: [u8], offer: Offer, book: Book, defect: Defect) -> Bool {
  detail: [u8] = if defect.detail is some(given) { ": " + given.value } else { "" }
  any place: Text {
    text.starts_with(defect.kind.label + place + detail) and points_to(place, offer, book)
  }
}

spec fn points_to(place: [u8], offer: Offer, book: Book) -> Bool {
  if offer.books.size == 1 { return place == "" }
  any runs: List<Run> {
    place == " (" + volumes.spelled(runs) + ". cilt)" and every volume: Int {
      volumes.includes(runs, volume) == (volume >= 1 and book.volumes.has(volume))
    }
  }
}

// The text, followed in order by each sentence that has no banned word and still fits.
spec fn filled(text: Str, sentences: [Text], limit: Limit?, banned: Banned) -> [u8] {
  claim is_utf8(result)

  last = sentences.last() else return text
  before = filled(text, sentences[..sentences.size - 1], limit, banned)
  longer: [u8] = if before.is_empty() { last } else { before + " " + last }
  if banned.are_in(last) or limit is some(given) and not is_within(longer, given) {
    before
  } else {
    longer
  }
}

// Returns none if the faults have a banned word, or there's no room for all of them. Any other
// sentence can be left out.
pub fn fit(offer: Offer, limit: Limit?, banned: Banned = Banned {}) -> Text? {
  claim (result is none)
    == (banned.are_in(disclosure(offer))
      or limit is some(given) and not is_within(disclosure(offer), given))
  claim if result is some(text) { text.starts_with(disclosure(offer)) }
  claim if result is some(text) { discloses(text, offer) }
  claim if result is some(text) and limit is some(given) { is_within(text, given) }
  claim if result is some(text) {
    text == filled(disclosure(offer), extras(offer), limit, banned)
  }

  claim if result is some(text) { not banned.are_in(text) } by {
    filling_adds_no_banned_word(disclosure(offer), extras(offer), limit, banned)
  }

  var text = disclosure(offer)
  if limit is some(given) and not given.allows(text) { return none }
  if bans.first_in(text, banned) is not none { return none }

  for at, extra in extras(offer) {
    invariant text == filled(disclosure(offer), extras(offer)[..at], limit, banned)

    if bans.first_in(extra, banned) is not none { continue }
    longer = if text.is_empty() { extra } else { text + " " + extra }
    if limit is none or limit is some(given) and given.allows(longer) { text = longer }
  }

  text
}

// A description that had no banned word stays exactly as it was.
pub proof fn ban_spares_the_rest(offer: Offer, limit: Limit?, banned: Banned) {
  claim if fit(offer, limit) returns some(usual) and fit(offer, limit, banned) returns now {
    banned.are_in(usual) or now == usual
  } by {
    filling_is_the_same(disclosure(offer), extras(offer), limit, banned)
  }
}

fn extras(offer: Offer) -> List<Text> { signatures(offer) + facts(offer) + notes(offer) }

pub fn disclosure(offer: Offer) -> Text {
  claim discloses(result, offer)

  faults(offer).join(" ")
}

// A sentence for each fault, with whatever is missing first and a set's mismatches last.
pub fn faults(offer: Offer) -> List<Text> {
  claim tell_all(result, offer)

  var sentences = List<Text>()
  if not offer.missing_volumes().is_empty() { sentences.push(missing_volumes_sentence(offer)) }
  sentences
    + defect_sentences(offer, of_missing_pages: true)
    + defect_sentences(offer, of_missing_pages: false)
    + offer.mismatches.map(mismatch => "{mismatch.sentence}")
}

fn defect_sentences(offer: Offer, of_missing_pages: Bool) -> List<Text> {
  claim every book in offer.books {
    every defect in book.defects {
      if (defect.kind is :missing_pages) == of_missing_pages {
        any text in result { tells_defect(text, offer, book, defect) }
      }
    }
  }

  var sentences = List<Text>()
  for book in offer.books {
    for defect in book.defects {
      if (defect.kind is :missing_pages) == of_missing_pages {
        sentences.push(defect_sentence(offer, book, defect))
      }
    }
  }

  sentences
}

fn missing_volumes_sentence(offer: Offer) -> Text {
  claim tells_missing_volumes(result, offer)

  "Eksik cilt: {volumes.describe(offer.missing_volumes())} (tamamı {offer.volume_count} cilt)."
}

fn defect_sentence(offer: Offer, book: Book, defect: Defect) -> Text {
  claim tells_defect(result, offer, book, defect)

  detail = if defect.detail is some(given) { ": {given}" } else { "" }
  sentence("{defect.kind.label}{which_volume(offer, book)}{detail}")
}

pub fn signatures(offer: Offer) -> List<Text> {
  offer.books.flat_map(book => book.signatures.map(signature => {
    dedication = if signature.to is some(name) { ", {name} adına ithaflı" } else { "" }
    sentence("{signature.by.label}{which_volume(offer, book)}{dedication}")
  }))
}

pub fn notes(offer: Offer) -> List<Text> {
  offer.books.filter_map(
    book => sentence("Satıcı notu{which_volume(offer, book)}: {try book.note}")
  )
}

// The title comes first, since the listing's own may have been shortened.
fn facts(offer: Offer) -> List<Text> {
  names = [full_title(offer), authors(offer)].filter(name => not name.is_empty())
  names.map(name => sentence(name)) + edition_facts(offer)
}

pub fn authors(offer: Offer) -> Text {
  (offer.details.authors else []).map(author => author.value).join(", ")
}

pub fn full_title(offer: Offer) -> Text {
  if offer.details.subtitle is some(subtitle) {
    "{offer.title}: {subtitle}"
  } else {
    offer.title.value
  }
}

pub fn edition_facts(offer: Offer) -> List<Text> {
  known = offer.details
  stated: List<Text?> = [
    known.translator.map(name => "Çeviren: {name}"),
    known.publisher.map(name => name.value),
    known.year.map(year => "{year}"),
    known.printing.map(number => "{number}. baskı"),
    known.binding.map(binding => binding.value),
    known.pages.map(count => "{count} sayfa"),
    known.language.map(language => "Dili: {language}"),
    known.isbn.map(isbn => "ISBN {isbn}"),
  ]
  stated.filter_map(fact => sentence(try fact))
}

// In a set, a buyer needs to know which volume a sentence is about.
fn which_volume(offer: Offer, book: Book) -> Text {
  claim points_to(result, offer, book)

  if offer.books.size == 1 {
    ""
  } else {
    " ({volumes.describe(volumes.runs_of(book.volumes))}. cilt)"
  }
}

fn sentence(text: Str) -> Text {
  claim result.starts_with(text)

  if [".", "!", "?", "…"].any(mark => text.ends_with(mark)) { text } else { "{text}." }
}
