import ./helpers { banning, book, items_of, offer_of }

fn within(max: Int) -> Limit { Limit { max, unit: :characters } }

fn worn_copy() -> Offer {
  fields = `
    "price": 1, "signatures": [{"by": "author", "to": "Adalet Cimcoz"}], "note": "Nadir!",
    "defects": [{"kind": "foxing"}, {"kind": "missing_pages", "detail": "33-48"}]
    `
  offer_of([book("k", "novel", fields)])
}

test "with no limit, everything is said, and missing pages first" {
  expect fit(worn_copy(), none)
    == "Eksik sayfa: 33-48. Sararma. Yazarından imzalı, Adalet Cimcoz adına ithaflı. "
      + "Saatleri Ayarlama Enstitüsü. Ahmet Hamdi Tanpınar. Remzi Kitabevi. 1961. 1. baskı. "
      + "Satıcı notu: Nadir!"
}

test "whole sentences are dropped, but never a fault" {
  expect fit(worn_copy(), within(57)) == "Eksik sayfa: 33-48. Sararma. Saatleri Ayarlama Enstitüsü."
  expect fit(worn_copy(), within(28)) == "Eksik sayfa: 33-48. Sararma."
  expect fit(worn_copy(), within(27)) is none
}

test "a sentence with a banned word goes whole, and the others keep their order" {
  expect fit(worn_copy(), none, banning(["cimcoz", "baskı", "remzi"]))
    == "Eksik sayfa: 33-48. Sararma. Saatleri Ayarlama Enstitüsü. Ahmet Hamdi Tanpınar. 1961. "
      + "Satıcı notu: Nadir!"
}

test "a fault is never dropped for a banned word" {
  expect fit(worn_copy(), none, banning([each("eksik", "48", "sararma")])) is none
}

test "at every limit, a ban changes just the descriptions that had its word" {
  word = each("Cimcoz", "Ayarlama", "Hamdi", "1961", "Nadir", "Kargo")
  offer = worn_copy()
  for max in 28..190 {
    usual = fit(offer, within(max)) else panic("the faults fit")
    changed = fit(offer, within(max), banning([word])) else panic("the faults are allowed")
    expect not changed.contains(word) and (changed == usual) == not usual.contains(word)
  }
}

test "a set says which volumes are missing, and which has each fault" {
  set = offer_of([
    book(
      "a",
      "saga",
      `"set": "s", "volumes": [1, 2], "defects": [{"kind": "other", "detail": "küf kokusu"}]`,
    ),
    book("b", "saga", `"set": "s", "volumes": [4], "defects": [{"kind": "missing_pages"}]`),
  ])
  expect disclosure(set)
    == "Eksik cilt: 3 (tamamı 4 cilt). Eksik sayfa (4. cilt). Kusur (1-2. cilt): küf kokusu."
}

test "every detail of an edition is stated" {
  fields = `
    "price": 1, "title": "Dava", "subtitle": "Roman", "translator": "Ahmet Cemal", "binding": "Ciltli",
    "pages": 224, "language": "Türkçe", "isbn": "9789750719356"
    `
  expect fit(offer_of([book("k", "blank", fields)]), none)
    == "Dava: Roman. Çeviren: Ahmet Cemal. Ciltli. 224 sayfa. Dili: Türkçe. ISBN 9789750719356."
}

// The last two are alike to a reader, but texts are compared exactly.
table Name | text: Str {
  remzi    | "Remzi"
  can      | "Can"
  capitals | "CAN"
}

data Names { publisher: Name?, translator: Name?, language: Name? }
data Volume { of_edition: Names, own: Names, is_stained: Bool }

fn Names.as_fields(self) -> Text {
  [("publisher", @publisher), ("translator", @translator), ("language", @language)]
    .filter_map(((field, name)) => ", \"{field}\": \"{(try name).text}\"")
    .join("")
}

fn are_mixed(names: [Name?]) -> Bool { Set.of(names.filter_map(name => name)).size > 1 }

test "a set's faults end with each way in which its volumes differ, whatever the set says" (
  shelf: [Volume; 3],
  of_set: Names,
  lacks_a_volume: Bool,
) {
  count = if lacks_a_volume { 4 } else { 3 }
  var editions = List<Text>(), copies = List<Text>(), due = List<Text>()
  if lacks_a_volume { due.push("Eksik cilt: 4 (tamamı 4 cilt).") }
  for at, volume in shelf {
    shared = "\"title\": \"T\", \"volume_count\": {count}"
    editions.push("\{\"id\": \"e{at}\", {shared}{volume.of_edition.as_fields()}}")
    var fields = "\"set\": \"s\", \"volumes\": [{at + 1}]{volume.own.as_fields()}"
    if volume.is_stained {
      fields += `, "defects": [{"kind": "stains"}]`
      due.push("Leke ({at + 1}. cilt).")
    }

    copies.push(book("k{at}", "e{at}", fields))
  }

  if are_mixed(shelf.map(volume => volume.own.publisher else volume.of_edition.publisher)) {
    due.push("Ciltlerin yayınevi farklı.")
  }

  if are_mixed(shelf.map(volume => volume.own.translator else volume.of_edition.translator)) {
    due.push("Ciltlerin çevirmeni farklı.")
  }

  if are_mixed(shelf.map(volume => volume.own.language else volume.of_edition.language)) {
    due.push("Ciltlerin dili farklı.")
  }

  found = items_of(copies, of_set.as_fields(), editions.join(", "))
  :ready(set) = found.sets[0].outcome else panic("a mixed set can still be sold")
  expect faults(set) == due

  room = due.join(" ").char_count()
  if room > 0 {
    expect fit(set, within(room)) == due.join(" ") and fit(set, within(room - 1)) is none
  }
}
