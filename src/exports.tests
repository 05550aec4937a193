import ./helpers { book, items_of, outlet_with }

fn sample_feed() -> Feed {
  fields = `
    "title": "\"Dava\", Şato", "authors": ["Franz Kafka"], "translator": "Ç", "publisher": "Can", "year": 1999,
    "printing": 2, "isbn": "975", "language": "Türkçe", "binding": "Ciltli", "pages": 224,
    "category": "Edebiyat", "price": 80.5
    `
  items = items_of([
    book("k", "blank", fields),
    book("a", "saga", `"set": "s", "volumes": [1]`),
    book("b", "saga", `"set": "s", "volumes": [2, 3, 4]`),
    book("x", "blank", `"title": "=1+1", "price": 1`),
  ])
  feeds.plan(items, outlet_with(`"title": 18, "description": 12`))
}

test "a CSV feed" {
  expect feed_text(sample_feed(), :csv).lines() == [
    "id,seller,title,author,translator,publisher,year,printing,isbn,language,binding,pages,category,grade,price,description,copies",
    "s,Ada,İnce … 4 C. Tk.,Yaşar Kemal,,,2004,,,,,,10,B,900.00,İnce Memed.,a b",
    `k,Ada,"""Dava"", Şato - Can",Franz Kafka,Ç,Can,1999,2,975,Türkçe,Ciltli,224,10,B,80.50,Franz Kafka.,k`,
  ]
}

test "a JSON feed reads back as the same listings" {
  feed = sample_feed()
  expect json.decode_strict<List<Listing>>(feed_text(feed, :json)) == feed.sets + feed.singles
}

test "the list of what's held back can't run a seller's formula" {
  expect csv.rows(held_back_text([(outlet_with(), sample_feed())]), ';') == [
    ["outlet", "kind", "id", "seller", "title", "reason"],
    ["pazar", "copy", "x", "Ada", "'=1+1", "it has no category"],
  ]
}

test "changes are in the feed's form, after a first field for the action" {
  feed = sample_feed()
  added = changes.between([], feed.listings())
  rows = feed_text(feed, :csv).lines()
  expect changes_text(added, :csv) == "action,{rows[0]}\r\nadd,{rows[1]}\r\nadd,{rows[2]}\r\n"
  expect changes_text(added, :json)
    == feed_text(feed, :json).replace(`"id"`, "\"action\": \"add\",\n    \"id\"")
}

test "if nothing changed, there are no rows" {
  expect changes_text([], :csv).lines().size == 1 and changes_text([], :json) == "[]\n"
}
