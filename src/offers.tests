import ./helpers { book, items_after, items_of, line, offer_of, volume }

fn copy_outcome(edition: Str, fields: Str) -> Outcome {
  items_of([book("k", edition, fields)]).copies[0].outcome
}

test "a copy of a one-volume work is complete" {
  offer = offer_of([book("k", "novel", `"price": 50, "year": 1987`)])
  expect offer.title == line("Saatleri Ayarlama Enstitüsü") and offer.details.year == 1987
  expect offer.missing_volumes().is_empty() and not offer.lacks_pages()
}

test "a volume that's sold alone lacks the others" {
  offer = offer_of([book("k", "saga", `"price": 50, "volumes": [2]`)])
  expect volumes.describe(offer.missing_volumes()) == "1, 3-4"
}

test "a badly described copy can't be sold" {
  expect copy_outcome("nope", `"price": 1`) == :flawed(:unknown_edition("nope"))
  expect copy_outcome("novel", `"price": 1, "set": "t"`) == :flawed(:unknown_set("t"))
  expect copy_outcome("blank", `"price": 1`) == :flawed(:no_title)
  expect copy_outcome("novel", `"year": 1`) == :flawed(:no_price)
  expect copy_outcome("saga", `"set": "s", "volumes": [1]`) == :flawed(:only_in_set("s"))
  expect copy_outcome("saga", `"price": 1`) == :flawed(:volumes_unstated)
  expect copy_outcome("saga", `"price": 1, "volumes": [4, 5]`) == :flawed(:no_such_volume(5))
  expect copy_outcome("novel", `"price": 1, "volumes": [2]`) == :flawed(:no_such_volume(2))
  expect copy_outcome("saga", `"price": 1, "volumes": [2, 1, 2]`) == :flawed(:repeated_volume(2))
  expect copy_outcome("novel", `"price": 1, "defects": [{"kind": "other"}]`)
    == :flawed(:unexplained_defect)
}

test "a copy can't hide missing volumes behind a lower volume_count than its edition's" {
  fields = each(`"volumes": [1, 2, 3], "volume_count": 3`, `"volume_count": 1`)
  expect copy_outcome("saga", `"price": 1, ` + fields) == :flawed(:volume_count_too_low(4))
}

test "a volume isn't sold as a whole work when only its set says that there are more" {
  first = book("k", "novel", `"price": 1, "set": "s", "volumes": [1]`)
  expect items_of([first], `, "volume_count": 3`).copies[0].outcome
    == :flawed(:volume_count_too_low(3))
}

test "a first volume isn't sold as a whole work for want of a volume_count" {
  expect copy_outcome("novel", `"price": 1, "volumes": [1]`) == :flawed(:volume_count_unstated)
  expect copy_outcome("novel", `"price": 1, "volumes": [1], "volume_count": 1`) is :ready(_)
}

test "a copy isn't sold alone when another in its set shows that the work is longer" {
  (own, other) = each(
    ("", `"volumes": [3]`),
    ("", `"volumes": [2], "volume_count": 3`),
    (`, "volumes": [1, 2], "volume_count": 2`, `"volumes": [3], "volume_count": 2`),
    (`, "volumes": [1], "volume_count": 2`, `"volumes": [2], "volume_count": 3`),
  )
  found = items_of([
    book("a", "novel", `"set": "s", "price": 1` + own),
    book("b", "novel", `"set": "s", ` + other),
  ])
  expect found.copies[0].outcome == :flawed(:more_volumes_in_set(3))
}

test "whole books that can't be a set are still sold alone" {
  found = items_of([
    book("a", "novel", `"set": "s", "price": 1`),
    book("b", "blank", `"set": "s", "price": 1, "title": "Çile"`),
  ])
  expect found.sets[0].outcome == :flawed(:no_common_volume_count)
  expect found.copies.all(item => item.outcome is :ready(_))
}

test "a copy may repeat or raise its edition's volume_count" {
  (count, missing) = each((4, "4"), (6, "4-6"))
  fields = "\"price\": 1, \"volumes\": [1, 2, 3], \"volume_count\": {count}"
  expect volumes.describe(offer_of([book("k", "saga", fields)]).missing_volumes()) == missing
}

test "a set has its worst volume's grade, and the details that its volumes share" {
  offer = offer_of([
    volume(4, `, "printing": 1`, "new"),
    volume(1, `, "defects": [{"kind": "missing_pages"}]`, "fair"),
    volume(2),
  ])
  expect offer.id == "s" and offer.price.lira == 900 and offer.grade() == :fair
  expect offer.books.map(member => member.id) == ["v1", "v2", "v4"]
  expect offer.details.year == 2004 and offer.details.printing is none
  expect volumes.describe(offer.missing_volumes()) == "3" and offer.lacks_pages()
}

test "a set whose volumes have different titles needs its own" {
  members = [volume(1), volume(2, `, "title": "İkinci Kitap"`)]
  expect items_of(members).sets[0].outcome == :flawed(:no_title)
  expect items_of(members, `, "title": "Dörtleme"`).sets[0].outcome is :ready(offer)
    and offer.title == line("Dörtleme")
}

test "a set that doesn't hold together can't be sold" {
  expect items_of([]).sets[0].outcome == :flawed(:empty_set)
  expect items_of([volume(1), volume(5)]).sets[0].outcome == :flawed(:flawed_copy("v5"))
  expect items_of([volume(1)], `, "volume_count": 2`).sets[0].outcome
    == :flawed(:no_common_volume_count)

  novel = book("k", "novel", `"set": "s"`)
  expect items_of([volume(2), novel]).sets[0].outcome == :flawed(:no_common_volume_count)

  twin = book("k", "saga", `"set": "s", "volumes": [1]`)
  expect items_of([volume(1), twin]).sets[0].outcome == :flawed(:repeated_volume(1))

  neighbors = book("k", "saga", `"set": "s", "volumes": [2]`, seller: "Moda")
  expect items_of([volume(1), neighbors]).sets[0].outcome == :flawed(:several_sellers)
}

test "volumes of different works don't make a whole set, even with a title of its own" {
  (edition, fields) = each(
    ("epic", ""),
    ("island", ""),
    ("epic", `, "title": "İnce Memed"`),
    ("saga", `, "title": "Savaş ve Barış", "authors": ["Tolstoy"]`),
    ("blank", `, "title": "Kimsecik", "authors": ["Yaşar Kemal"], "volume_count": 4`),
  )
  stranger = book("k", edition, `"set": "s", "volumes": [2, 3, 4]` + fields)
  found = items_of([volume(1, `, "price": 5`), stranger], `, "title": "Klasikler"`)
  expect found.sets[0].outcome == :flawed(:different_works("v1", "k"))
  expect found.copies[0].outcome is :ready(alone)
    and volumes.describe(alone.missing_volumes()) == "2-4"
}

test "volumes from two editions of one work make a set" {
  offer = offer_of([volume(1), book("k", "reprint", `"set": "s", "volumes": [2, 3, 4]`)])
  expect offer.id == "s" and offer.missing_volumes().is_empty()
}

test "a set with a year of its own doesn't take its volumes' printing, unless they have no one year" {
  (second_year, set_fields, printing) = each(
    (2004, `, "year": 1987`, 0),
    (2004, `, "year": 1987, "printing": 12`, 12),
    (2004, `, "year": 2004`, 1),
    (2004, "", 1),
    (2005, `, "year": 1987`, 1),
  )
  members = [volume(1, `, "printing": 1`), volume(2, ", \"printing\": 1, \"year\": {second_year}")]
  expect items_of(members, set_fields).sets[0].outcome is :ready(offer)
    and offer.details.printing == Positive.of(printing)
}

test "a sold copy still shows that its set's work has more volumes" {
  items = items_after("b", [
    book("a", "novel", `"set": "s", "price": 5`),
    book("b", "novel", `"set": "s", "volumes": [2]` + each("", `, "volume_count": 2`)),
  ])
  expect items.copies.map(item => item.outcome) == [:flawed(:more_volumes_in_set(2)), :sold]
}
