import ./lengths { Unit }

// Reads words such as "Tarihi/Tar.", in which the abbreviation follows the slash.
fn words_of(part: Part, text: Str) -> List<Word> {
  text.words().map(word => Word { part, full: word.cut('/').0, short: word.cut('/').1 else word })
}

fn sample(warning: Str = "") -> Draft {
  Draft {
    name: words_of(:name, "Büyük Osmanlı/Osm. Tarihi/Tar."),
    rest: words_of(:volume, "2. Cilt/C.")
      + words_of(:author, "- İsmail/İ. Uzunçarşılı")
      + words_of(:signed, "- İmzalı")
      + words_of(:year, "- 1949"),
    warning,
  }
}

fn fitted(max: Int, unit: Unit = :characters, warning: Str = "") -> Text? {
  fit(sample(warning), Limit { max, unit })?.text()
}

test "the least important words go first" {
  expect fitted(65) == "Büyük Osmanlı Tarihi 2. Cilt - İsmail Uzunçarşılı - İmzalı - 1949"
  expect fitted(64) == "Büyük Osmanlı Tarihi 2. Cilt - İsmail Uzunçarşılı - İmzalı"
  expect fitted(57) == "Büyük Osmanlı Tarihi 2. Cilt - İ. Uzunçarşılı - İmzalı"
  expect fitted(47) == "Büyük Osm. Tar. 2. C. - İ. Uzunçarşılı - İmzalı"
  expect fitted(38) == "Büyük Osm. Tar. 2. C. - İ. Uzunçarşılı"
  expect fitted(21) == "Büyük Osm. Tar. 2. C."
}

test "room that's too small for one part goes to the next" {
  expect fitted(37) == "Büyük Osmanlı Tarihi 2. Cilt - İmzalı"
}

test "the book's own title loses words last, and the volume never does" {
  expect fitted(20) == "Büyük Osm. … 2. C."
  expect fitted(13) == "Büyük … 2. C."
  expect fitted(12) is none
}

test "a limit in bytes counts ü as two" {
  expect fitted(23, :bytes) == "Büyük Osm. Tar. 2. C."
  expect fitted(22, :bytes) == "Büyük Osm. … 2. C."
}

test "the warning stays, or there's no title" {
  expect fitted(21, warning: " (EKSİK)") == "Büyük … 2. C. (EKSİK)"
  expect fitted(20, warning: " (EKSİK)") is none
}

test "at every limit, the words keep their order and the title starts with the book's own" {
  order =
    "Büyük Osmanlı Osm. Tarihi Tar. … 2. Cilt C. İsmail İ. Uzunçarşılı İmzalı 1949".words().list()
  unit = each(Unit.all)
  for max in 17..90 {
    title = fitted(max, unit) else panic("the first word fits")
    places = title.words()
      .filter(word => word != "-")
      .map(word => order.find(word) else panic("{word} is cut"))
    expect places.is_sorted() and places[0] == 0 and title.contains(" 2. C")
  }
}
