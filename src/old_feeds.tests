import ./feeds
import ./helpers { book, items_of, outlet_with }

fn feed_with(text: Str, price: Str = "80.5") -> feeds.Feed {
  quoted = json.quote("x{text}")
  texts = ["title", "translator", "publisher", "isbn", "language", "binding"].map(
    name => "\"{name}\": {json.quote(name + text)}"
  )
  others = `"year": 1999, "printing": 2, "pages": 224, "category": "Edebiyat"`
  items = items_of([
    book("k", "blank", "{texts.join(", ")}, \"authors\": [{quoted}], {others}, \"price\": {price}"),
    book("a", "saga", `"set": "s", "volumes": [1]`),
    book("Ş", "saga", `"set": "s", "volumes": [2, 3, 4]`),
  ])
  feeds.plan(items, outlet_with(`"title": 9999, "description": 4`))
}

fn reads_back(feed: feeds.Feed) -> Bool {
  feed.listings().size == 2
    and Format.all.all(format => read(exports.feed_text(feed, format), format) == feed.listings())
}

test "a feed reads back as the same listings, in either format" (text: Text, kurus: u32) {
  expect reads_back(feed_with(text, "{kurus / 100 + 1}.{(kurus % 100).zero_pad(2)}"))
}

test "so do quotes, the highest price, and text that would change if it were tidied again" {
  expect reads_back(feed_with(each(`"a", b`, "i\u{307}\u{307}", "i\u{307}\u{301}")))
  expect reads_back(feed_with("", "92233720368547758.07"))
}

test "an empty feed has no listings" {
  expect read("[]", :json) == [] and read(exports.headings.join(","), :csv) == []
}

fn edited(format: Format, from: Str, to: Str) -> List<Listing> {
  read(exports.feed_text(feed_with(""), format).replace(from, to), format)
}

test "an id or a copy can't be there twice, however its accent was typed" {
  expect edited(:csv, "\nk,", "\ns,") fails :repeated_id("s")
  expect edited(:json, `"id": "k"`, `"id": "s"`) fails :repeated_id("s")
  expect edited(each(Format.all), "Ş", each("a", "k")) fails :repeated_copy(_)
  expect edited(:csv, ",k\r", ",S\u{327}\r") fails :repeated_copy(_)
}

test "CSV that isn't in a feed's form is refused" {
  expect read(each("", "[]", "id,copies"), :csv) fails :wrong_headings
  expect edited(:csv, "id,", "action,id,") fails :wrong_headings
  expect read([0xff], :csv) fails :not_utf8
  expect edited(:csv, ",k\r", each("\r", ",k,\r", ",\"k\r")) fails :malformed(_)
  expect edited(:csv, "\nk,", each("\n,", "\nk 1,")) fails :bad_cell(3, "id")
  expect edited(:csv, "Ada", "") fails :bad_cell(2, "seller")
  expect edited(:csv, ",224,", ",x,") fails :bad_cell(3, "pages")
  expect edited(:csv, "80.50", each("", "0", "80.500", "x")) fails :bad_cell(3, "price")
  expect edited(:csv, "a Ş", "a\u{a0}Ş") fails :bad_cell(2, "copies")
  expect edited(:csv, "a Ş", "") fails :no_copies("s")
}

test "JSON that isn't in a feed's form is refused" {
  expect read(each("", "[", `{}`, `[{}]`, "null"), :json) fails :malformed(_)
  expect edited(:json, `"id"`, `"action": "add", "id"`) fails :malformed(_)
  expect edited(:json, `"Ada"`, each(`""`, "1")) fails :malformed(_)
}
