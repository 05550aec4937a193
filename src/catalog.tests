import ./helpers { book, items_of }

fn titled(id: Str, title: Str, fields: Str = "") -> Text {
  book(id, "blank", "\"price\": 1, \"title\": \"{title}\"{fields}")
}

// The contents of each element with this tag.
fn contents(html: Html, tag: Str) -> List<Text> {
  html.text().split_text("<{tag}>")[1..].map(rest => "{rest.cut_text("</{tag}>").0}")
}

test "titles are in Turkish order, under their letters" {
  titles = [
    "Zeytindağı", "İnce", "Çile", "ırmak", "Şair", "Cemile", "1984", "Sinekli", "içimizdeki",
  ]
  html = page(items_of(titles.map(title => titled(title, title))))
  expect contents(html, "h3")
    == ["1984", "Cemile", "Çile", "ırmak", "içimizdeki", "İnce", "Sinekli", "Şair", "Zeytindağı"]
  expect contents(html, "h2") == ["#", "C", "Ç", "I", "İ", "S", "Ş", "Z"]
}

test "books with one title go by author, and then by volume" {
  items = items_of([
    titled("a", "Şiirler", `, "authors": ["Özdemir Asaf"]`),
    titled("b", "Şiirler", `, "authors": ["Orhan Veli"], "volume_count": 12, "volumes": [10]`),
    titled("c", "Şiirler", `, "authors": ["Orhan Veli"], "volume_count": 12, "volumes": [9]`),
  ])
  expect entries(items).map(offer => offer.id) == ["c", "b", "a"]
}

test "a set stands in for its volumes, unless it can't be sold" {
  first = book("a", "saga", `"set": "s", "volumes": [1], "price": 5`)
  expect contents(page(items_of([first, book("b", "saga", `"set": "s", "volumes": [2]`)])), "h3")
    == ["İnce Memed, 2/4 Cilt"]
  expect contents(page(items_of([first, book("b", "saga", `"set": "s", "volumes": [9]`)])), "h3")
    == ["İnce Memed, 1. Cilt"]
}

test "an entry has the faults, the grade and the price, and a seller's markup is only text" {
  fields =
    `"volumes": [2], "price": 18500.05, "note": "<script>", "defects": [{"kind": "missing_pages"}]`
  text = page(items_of([book("k", "saga", fields, "fair")])).text()
  expect text.contains("Eksik cilt: 1, 3-4 (tamamı 4 cilt). Eksik sayfa.")
  expect text.contains("<span>Orta · Ada · k</span> <b>18.500,05 TL</b>")
  expect text.contains("Satıcı notu: &lt;script&gt;.")
}
