// Helpers that several modules' tests share.
import unicode
import ./bans { Banned, Word }
import ./line { Line }
import ./offers { Items, Offer }
import ./outlets { Format, Outlet }
import ./sales { Sales }
import ./stock { Stock }

pub fn line(text: Str) -> Line { Line.read(text) else panic("a test's line isn't blank") }

pub fn banning(entries: [Str]) -> Banned {
  words = entries.map(entry => Word.read(entry) else panic("a test's entry is one word"))
  Banned { words: Set.of(words) }
}

const usual_editions = `
  {"id": "novel", "title": "Saatleri Ayarlama Enstitüsü", "authors": ["Ahmet Hamdi Tanpınar"],
   "publisher": "Remzi Kitabevi", "year": 1961, "printing": 1, "category": "Edebiyat/Roman"},
  {"id": "saga", "title": "İnce Memed", "authors": ["Yaşar Kemal"], "volume_count": 4,
   "year": 2004, "category": "Edebiyat/Roman"},
  {"id": "reprint", "title": "İnce Memed", "authors": ["Yaşar Kemal"], "volume_count": 4},
  {"id": "island", "title": "Bir Ada Hikâyesi", "authors": ["Yaşar Kemal"], "volume_count": 4},
  {"id": "epic", "title": "Savaş ve Barış", "authors": ["Tolstoy"], "volume_count": 4},
  {"id": "blank"}
  `

// A copy's JSON, with the fields that are the same in most tests filled in.
pub fn book(id: Str, edition: Str, fields: Str, grade: Str = "good", seller: Str = "Ada") -> Text {
  "\{\"id\": \"{id}\", \"seller\": \"{seller}\", \"edition\": \"{edition}\", \"grade\": \"{grade}\", {fields}}"
}

// A copy of the edition "saga" in the set "s".
pub fn volume(number: Int, fields: Str = "", grade: Str = "good") -> Text {
  book("v{number}", "saga", "\"set\": \"s\", \"volumes\": [{number}]{fields}", grade)
}

pub fn stock_json(editions: Str, copies: [Text], sets: Str) -> Text {
  "\{\"editions\": [{editions}], \"copies\": [{copies.join(", ")}], \"sets\": [{sets}]}"
}

// A stock with these copies, and a set "s" that has these fields beside its price.
pub fn stock_of(copies: [Text], set_fields: Str = "", editions: Str = usual_editions) -> Stock {
  source = stock_json(editions, copies, "\{\"id\": \"s\", \"price\": 900{set_fields}}")
  stock.read(source) catch e { panic("a test's stock is valid: {e}") }
}

pub fn items_of(copies: [Text], set_fields: Str = "", editions: Str = usual_editions) -> Items {
  offers.items(stock_of(copies, set_fields, editions), Sales {})
}

// The items after the sales that are on these lines.
pub fn items_after(sale_lines: Str, copies: [Text]) -> Items {
  given = stock_of(copies)
  sold = sales.read([copy sale_lines.bytes], given) catch e {
    panic("a test's sales are valid: {e.reason}")
  }

  offers.items(given, sold)
}

// The set if it can be sold, and otherwise the first copy.
pub fn offer_of(copies: [Text]) -> Offer {
  items = items_of(copies)
  if items.sets[0].outcome is :ready(offer) { return offer }
  :ready(offer) = items.copies[0].outcome else panic("a test's copy can be sold")
  offer
}

// An outlet's JSON. Unless a test says otherwise, it takes any book that's good or better.
pub fn outlet_json(
  name: Str = "pazar",
  limits: Str = `"title": 80`,
  fields: Str = "",
  format: Format = :csv,
  grades: Str = `{"label": "İyi", "at_least": "good"}`,
  categories: Str = `"default_category": "Kitap"`,
) -> Text {
  "\{\"name\": \"{name}\", \"format\": \"{format.name}\", \"grades\": [{grades}], {categories}, "
    + "\"limits\": \{{limits}}{fields}}"
}

// An outlet with two grades, and a place for literature.
pub fn outlet_with(limits: Str = `"title": 80`, fields: Str = "") -> Outlet {
  source = outlet_json(
    limits: limits,
    fields: fields,
    grades: `{"label": "A", "at_least": "like_new"}, {"label": "B", "at_least": "fair"}`,
    categories: `"categories": {"Edebiyat": "10"}`,
  )
  all = outlets.read("[{source}]") catch e { panic("a test's outlet is valid: {e}") }
  all[0]
}

// Every character that has this Unicode property.
pub fn chars_with(property: Text) -> List<Char> {
  ranges = unicode.property_ranges(property) else panic("{property} is a property")
  ranges.chunks(2).list().flat_map(range => List.filled_by(range[1] - range[0] + 1, at => {
    Char.of(u32(range[0] + at)) else panic("a property's code points are characters")
  }))
}

pub fn invisible_chars() -> List<Char> {
  chars_with("White_Space") + chars_with("Default_Ignorable_Code_Point")
}
