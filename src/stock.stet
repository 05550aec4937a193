// The stock file, in which sellers describe each copy once.
import format
import json { Json }
import unicode
import ./details { Details, Positive }
import ./grades { Grade }
import ./line { Line }
import ./prices { Price }

// A feed lists a set's copies with spaces between their ids.
pub type Id = Text where is_id(it), "has to be one word"

fn is_id(text: Str) -> Bool {
  not text.is_empty()
    and not text.has_controls()
    and not text.chars.any(c => c.is_space() or unicode.is_default_ignorable(c))
}

// They differ at most in how their accents were typed.
pub spec fn is_same_id(one: [u8], other: [u8]) -> Bool {
  unicode.nfc_spec(one) == unicode.nfc_spec(other)
}

// Some ids, each as its own entry spells it.
pub type Spellings { by_composed: Map<Text, Id> }

pub spec fn Spellings.has(self, typed: [u8]) -> Bool {
  any composed, _ in @by_composed { composed == unicode.nfc_spec(typed) }
}

pub fn Spellings.of(ids: [Id]) -> Spellings {
  claim every id in ids { result.has(id) }
  claim every composed, id in result.by_composed {
    ids.has(id) and composed == unicode.nfc_spec(id)
  }

  var by_composed = Map<Text, Id>()
  for id in ids { by_composed[unicode.nfc(id)] = id }
  Spellings { by_composed }
}

// It doesn't matter how the accents were typed.
pub fn Spellings.find(self, typed: Str) -> Id? {
  claim (result is not none) == @has(typed)

  @by_composed.get(unicode.nfc(typed))
}

pub table DefectKind | label: Str {
  missing_pages      | "Eksik sayfa"
  torn_pages         | "Yırtık sayfa"
  loose_binding      | "Cildi gevşek"
  water_damage       | "Su hasarı"
  stains             | "Leke"
  foxing             | "Sararma"
  underlining        | "Altı çizili satırlar"
  writing            | "El yazısı notlar"
  library_stamp      | "Kütüphane damgası"
  cover_wear         | "Kapakta yıpranma"
  missing_jacket     | "Şömizi eksik"
  other              | "Kusur"
}

pub table Signer | label: Str {
  author         | "Yazarından imzalı"
  translator     | "Çevirmeninden imzalı"
  illustrator    | "Çizerinden imzalı"
}

pub data Defect { kind: DefectKind, detail: Line? = none }
pub data Signature { by: Signer, to: Line? = none }

pub data Edition { id: Id, details: format.Flat<Details> }

// One physical copy. Its own details override its edition's.
pub data Book {
  id: Id,
  seller: Line,
  edition: Id,
  grade: Grade,
  price: Price? = none,
  volumes: List<Positive> = [],
  set: Id? = none,
  defects: List<Defect> = [],
  signatures: List<Signature> = [],
  note: Line? = none,
  details: format.Flat<Details>,
}

// Volumes that are sold together. Its copies name it, so a copy can't be in two.
pub data BookSet { id: Id, price: Price, details: format.Flat<Details> }

pub data Stock is Json { editions: List<Edition>, copies: List<Book>, sets: List<BookSet> = [] }

pub data RepeatedId { id: Text }

RepeatedId is Shown {
  fn text(self) -> LogLine { "the id {@id} is used twice" }
}

pub spec fn Stock.has_distinct_ids(self) -> Bool {
  @editions.all_distinct(edition => edition.id)
    and @copies.all_distinct(book => book.id)
    and @sets.all_distinct(set => set.id)
}

pub spec fn Stock.has_no_shared_id(self) -> Bool {
  every book in @copies {
    every set in @sets { book.id != set.id }
  }
}

// If it's one of these ids, it's spelled as that one is.
spec fn is_exact(typed: Id, ids: [Id]) -> Bool {
  every id in ids {
    if is_same_id(typed, id) { typed == id }
  }
}

// A copy spells its edition's id and its set's as their entries do, so `==` finds those.
spec fn Book.has_exact_references(self, edition_ids: [Id], set_ids: [Id]) -> Bool {
  is_exact(@edition, edition_ids) and if @set is some(id) { is_exact(id, set_ids) }
}

// An unknown field is refused, since a misspelled "defects" would hide a copy's faults.
pub fn read(source: [u8]) -> Stock {
  claim if succeeds { result.has_distinct_ids() and result.has_no_shared_id() }
  claim if succeeds {
    every book in result.copies {
      book.has_exact_references(
        result.editions.map(edition => edition.id),
        result.sets.map(set => set.id),
      )
    }
  }

  var stock = json.decode_strict<Stock>(source)
  edition_ids = stock.editions.map(edition => edition.id)
  set_ids = stock.sets.map(set => set.id)
  check_distinct(edition_ids)

  // Copies and sets are listed side by side in a feed, so they can't share an id either.
  check_distinct(stock.copies.map(book => book.id) + set_ids)

  respell(edit stock.copies, edition_ids, set_ids)
  stock
}

fn respell(edit copies: List<Book>, edition_ids: [Id], set_ids: [Id]) {
  proved require every id in edition_ids { is_exact(id, edition_ids) }
  proved require every id in set_ids { is_exact(id, set_ids) }
  claim copies.size == (old copies).size and every at, book in copies {
    book.id == (old copies)[at].id and book.has_exact_references(edition_ids, set_ids)
  }

  editions = Spellings.of(edition_ids)
  sets = Spellings.of(set_ids)
  for at, edit book in copies {
    invariant every earlier in copies[..at] { earlier.has_exact_references(edition_ids, set_ids) }

    if editions.find(book.edition) is some(id) { book.edition = id }
    if book.set is some(typed) and sets.find(typed) is some(id) { book.set = id }
  }
}

pub fn check_distinct(ids: [Id]) {
  claim if succeeds {
    ids.all_distinct(id => id) and every id in ids { is_exact(id, ids) }
  }

  var seen = Set<Text>()
  for at, id in ids {
    invariant every earlier in ids[..at] {
      is_exact(earlier, ids[..at]) and any known in seen { known == unicode.nfc_spec(earlier) }
    }

    composed = unicode.nfc(id)  // A Ş may have been typed as an S and a cedilla.
    if seen.has(composed) { fail RepeatedId { id } }
    seen.add(composed)
  }
}
