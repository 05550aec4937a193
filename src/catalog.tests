import ./helpers { book, items_of }

fn titled(id: Str, title: Str, fields: Str = "") -> Text {
  book(id, "blank", "\"price\": 1, \"title\": \"{title}\"{fields}")
}

// The contents of each element with this tag.
fn contents(html: Html, tag: Str) -> List<Text> {
  html.text().split_text("<{tag}>")[1..].map(rest => "{rest.cut_text("</{tag}>").0}")
}

test "titles are in Turkish order, under their letters" {
  titles = [
    "Zeytindağı", "İnce", "Çile", "ırmak", "Şair", "Cemile", "1984", "Sinekli", "içimizdeki",
  ]
  html = page(items_of(titles.map(title => titled(title, title))))
  expect contents(html, "h3")
    == ["1984", "Cemile", "Çile", "ırmak", "içimizdeki", "İnce", "Sinekli", "Şair", "Zeytindağı"]
  expect contents(html, "h2") == ["#", "C", "Ç", "I", "İ", "S", "Ş", "Z"]
}

test "books with one title go by author, and then by volume" {
  items = items_of([
    titled("a", "Şiirler", `, "authors": ["Özdemir Asaf"]`),
    titled("b", "Şiirler", `, "authors": ["Orhan Veli"], "volume_count": 12, "volumes": [10]`),
    titled("c", "Şiirler", `, "authors": ["Orhan Veli"], "volume_count": 12, "volumes": [9]`),
  ])
  expect entries(items).map(offer => offer.id) == ["c", "b", "a"]
}

test "a title is where a reader would look for it" {
  (first, second) = each(
    ("80 Günde Devriâlem", "20.000 Fersah"),
    ("Œuvres", "Zaman"),
    ("Łódź", "Moskova"),
    ("İzmirde", "İzmir´in"),
    ("1300 Salnamesi", "١٣٢٥ Salnamesi"),
    ("١٣٢٥ Salnamesi", "1400 Salnamesi"),
  )
  expect contents(page(items_of([titled("a", second), titled("b", first)])), "h3")
    == [first, second]
}

test "one author's books with one title go by their subtitles" {
  items = items_of([
    titled("a", "Bütün Eserleri", `, "authors": ["Sait Faik"], "subtitle": "Semaver"`),
    titled("b", "Bütün Eserleri", `, "authors": ["Sait Faik"], "subtitle": "Alemdağ"`),
  ])
  expect contents(page(items), "h3") == ["Bütün Eserleri: Alemdağ", "Bütün Eserleri: Semaver"]
}

test "a set stands in for its volumes, unless it can't be sold" {
  first = book("a", "saga", `"set": "s", "volumes": [1], "price": 5`)
  expect contents(page(items_of([first, book("b", "saga", `"set": "s", "volumes": [2]`)])), "h3")
    == ["İnce Memed, 2/4 Cilt"]
  expect contents(page(items_of([first, book("b", "saga", `"set": "s", "volumes": [9]`)])), "h3")
    == ["İnce Memed, 1. Cilt"]
}

test "an entry has the faults, the grade and the price, and a seller's markup is only text" {
  fields =
    `"volumes": [2], "price": 18500.05, "note": "<script>", "defects": [{"kind": "missing_pages"}]`
  text = page(items_of([book("k", "saga", fields, "fair")])).text()
  expect text.contains("Eksik cilt: 1, 3-4 (tamamı 4 cilt). Eksik sayfa.")
  expect text.contains("<span>Orta · Ada · k</span> <b>18.500,05 TL</b>")
  expect text.contains("Satıcı notu: &lt;script&gt;.")
}

// Pieces of a title, each beside what it's filed as. A space stands for any break between words.
table Piece       | typed: Str | filed: Str {
  a               | "a"        | "a"
  circumflex      | "Â"        | "a"
  c               | "C"        | "c"
  cedilla         | "ç"        | "ç"
  acute           | "é"        | "e"
  capital_dotless | "I"        | "ı"
  small_dotless   | "ı"        | "ı"
  capital_dotted  | "İ"        | "i"
  small_dotted    | "i"        | "i"
  umlaut          | "Ö"        | "ö"
  w               | "W"        | "w"
  z               | "z"        | "z"
  cyrillic        | "Ж"        | "ж"
  zero            | "0"        | "0"
  nine            | "9"        | "9"
  ten             | "10"       | "10"
  thousand        | "1.000 "   | "1000 "
  not_thousand    | "9.9 "     | "9 9 "
  ottoman_nine    | "٩"        | "9"
  ligature        | "Œ"        | "oe"
  stroke          | "ø"        | "o"
  loose_acute     | "´"        | ""
  space           | " "        | " "
  hyphen          | "-"        | " "
  apostrophe      | "’"        | ""
}

// Every number in so short a title fits in an Int.
type Pieces = List<Piece> where it.size <= 6

// A title's words and numbers, in a form that sorts as NOTES.md says.
fn filing(title: Pieces) -> List<(Bool, List<Int>)> {
  order = "abcçdefgğhıijklmnoöpqrsştuüvwxyzж".char_list()
  var filed = List<(Bool, List<Int>)>()
  for word in title.map(piece => piece.filed).join("").words() {
    for run in word.char_list().chunks_by(c => c.is_digit()) {
      filed.push(
        if run.map(c => "{c}").join("").to_int() is some(number) {
          (false, [number])
        } else {
          (true, run.map(c => Int(order.find(c) else panic("{c} is in the alphabet"))))
        }
      )
    }
  }

  filed
}

test "the page has each copy once, in the order of a model" (titles: [Pieces; 6], start: Piece) {
  // With a shared start, titles often differ only after it.
  shelf = titles.map(title => [start] + title.first_items(5)) + titles.map(title => title)
  ids = List.filled_by(shelf.size, at => at)
  copies = ids.map(at => titled("{at}", "“" + shelf[at].map(piece => piece.typed).join("") + "”"))
  expect contents(page(items_of(copies)), "span")
    == ids.sorted_by(at => filing(shelf[at])).map(at => "İyi · Ada · {at}")
}

test "subtitles break a tie in the order of the model" (subtitles: [Pieces; 6]) {
  ids = List.filled_by(subtitles.size, at => at)
  typed = subtitles.map(subtitle => subtitle.map(piece => piece.typed).join(""))
  copies = ids.map(at => titled("{at}", "Şiirler", ", \"subtitle\": \"“{typed[at]}”\""))
  expect entries(items_of(copies)).map(offer => "{offer.id}")
    == ids.sorted_by(at => filing(subtitles[at])).map(at => "{at}")
}
