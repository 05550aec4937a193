import ./helpers { book, offer_of }

fn within(max: Int) -> Limit { Limit { max, unit: :characters } }

fn worn_copy() -> Offer {
  fields = `
    "price": 1, "signatures": [{"by": "author", "to": "Adalet Cimcoz"}], "note": "Nadir!",
    "defects": [{"kind": "foxing"}, {"kind": "missing_pages", "detail": "33-48"}]
    `
  offer_of([book("k", "novel", fields)])
}

test "with no limit, everything is said, and missing pages first" {
  expect fit(worn_copy(), none)
    == "Eksik sayfa: 33-48. Sararma. Yazarından imzalı, Adalet Cimcoz adına ithaflı. "
      + "Saatleri Ayarlama Enstitüsü. Ahmet Hamdi Tanpınar. Remzi Kitabevi. 1961. 1. baskı. "
      + "Satıcı notu: Nadir!"
}

test "whole sentences are dropped, but never a fault" {
  expect fit(worn_copy(), within(57)) == "Eksik sayfa: 33-48. Sararma. Saatleri Ayarlama Enstitüsü."
  expect fit(worn_copy(), within(28)) == "Eksik sayfa: 33-48. Sararma."
  expect fit(worn_copy(), within(27)) is none
}

test "a set says which volumes are missing, and which has each fault" {
  set = offer_of([
    book(
      "a",
      "saga",
      `"set": "s", "volumes": [1, 2], "defects": [{"kind": "other", "detail": "küf kokusu"}]`,
    ),
    book("b", "saga", `"set": "s", "volumes": [4], "defects": [{"kind": "missing_pages"}]`),
  ])
  expect disclosure(set)
    == "Eksik cilt: 3 (tamamı 4 cilt). Eksik sayfa (4. cilt). Kusur (1-2. cilt): küf kokusu."
}

test "every detail of an edition is stated" {
  fields = `
    "price": 1, "title": "Dava", "subtitle": "Roman", "translator": "Ahmet Cemal", "binding": "Ciltli",
    "pages": 224, "language": "Türkçe", "isbn": "9789750719356"
    `
  expect fit(offer_of([book("k", "blank", fields)]), none)
    == "Dava: Roman. Çeviren: Ahmet Cemal. Ciltli. 224 sayfa. Dili: Türkçe. ISBN 9789750719356."
}
