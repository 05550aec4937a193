import ./helpers { book, line, offer_of, outlet_with }
import ./turkish

fn novel(fields: Str = "", grade: Str = "very_good") -> Offer {
  offer_of([book("k", "novel", `"price": 450.5` + fields, grade)])
}

test "a listing has the outlet's category, grade, case and lengths" {
  outlet = outlet_with(
    `"title": 45, "description": 40, "author": 15, "publisher": 10`,
    `, "title_case": "upper"`,
  )
  expect list(novel(`, "defects": [{"kind": "stains"}], "translator": "Maureen Freely"`), outlet)
    == Listing {
      id: "k",
      seller: "Ada",
      title: "SAATLERİ AYARLAMA ENSTİTÜSÜ - A. H. TANPINAR",
      author: "A. H. Tanpınar",
      translator: "Maureen Freely",
      publisher: "Remzi Kit.",
      year: 1961,
      printing: 1,
      isbn: none,
      language: none,
      binding: none,
      pages: none,
      category: "10",
      grade: "B",
      price: json.decode<Price>("450.50"),
      description: "Leke. Saatleri Ayarlama Enstitüsü. 1961.",
      copies: ["k"],
    }
}

test "an offer that the outlet has no place for is refused" {
  expect list(novel(grade: "poor"), outlet_with()) fails Refusal.below_scale(:poor)
  expect list(novel(`, "category": "Tarih"`), outlet_with()) fails Refusal.no_category(
    line("Tarih")
  )
}

test "a copy is refused before its missing pages go unmentioned" {
  incomplete = novel(`, "defects": [{"kind": "missing_pages"}]`)
  tightest = list(incomplete, outlet_with(`"title": 24, "description": 12`))
  expect tightest.title == "Saatleri … (EKSİK SAYFA)" and tightest.description == "Eksik sayfa."
  expect list(incomplete, outlet_with(`"title": 23`)) fails Refusal.title_too_long
  expect list(
    incomplete,
    outlet_with(`"title": 24, "description": 11`),
  ) fails Refusal.faults_too_long
}

test "a copy is refused if its faults have a banned word, whether or not they fit" {
  damp = novel(`, "defects": [{"kind": "water_damage", "detail": "Kargo ya da posta"}]`)
  limits = each(`"title": 80`, `"title": 80, "description": 5`)
  expect list(
    damp,
    outlet_with(limits, `, "banned_words": ["posta", "kargo"]`),
  ) fails Refusal.faults_banned("Kargo")
}

test "each required field has to be known" {
  field = each(Field.all)
  outlet = outlet_with(fields: ", \"required\": [\"{field.name}\"]")
  bare = offer_of([
    book("k", "blank", `"price": 1, "title": "T", "category": "Edebiyat", "authors": []`),
  ])
  expect list(bare, outlet) fails Refusal.field_unknown(field)

  complete = novel(`, "translator": "T", "isbn": "1", "language": "L", "binding": "B", "pages": 9`)
  expect list(complete, outlet).id == "k"
}

test "a name that doesn't fit is left out, unless it's required" {
  limits = `"title": 80, "author": 3, "translator": 3, "publisher": 3`
  translated = novel(`, "translator": "Maureen Freely"`)
  expect list(translated, outlet_with(limits))
    is Listing { author: none, translator: none, publisher: none, .. }

  field = each(Field.author, Field.translator, Field.publisher)
  expect list(
    translated,
    outlet_with(limits, ", \"required\": [\"{field.name}\"]"),
  ) fails Refusal.field_too_long(field)
}

test "two translators aren't abbreviated into one person" {
  translated = novel(`, "translator": "Sabahattin Eyüboğlu, Azra Erhat"`)
  expect list(translated, outlet_with(`"title": 80, "translator": 25`)).translator
    == "S. Eyüboğlu, A. Erhat"
}

table TradeWord | text: Str {
  skin          | "Cilt"
  team          | "takım"
  pressure      | "BASKI"
  with_comma    | "Cilt,"
  in_brackets   | "(Ağır Baskı)"
}

test "C., Tk. and Bs. are only for the volume and the printing that the program adds" (
  own: [TradeWord; 4],
  is_set: Bool,
  case: turkish.Case,
) {
  [first, second, subtitle, publisher] = own.map(word => word.text) else panic("there are four")
  fields = "\"title\": \"{first} {second}\", \"subtitle\": \"{subtitle}\", \"printing\": 1, "
    + "\"publisher\": \"{publisher} Yayınları\", \"authors\": [], \"price\": 1, "
    + if is_set { `"set": "s", "volumes": [1, 2, 3, 4]` } else { `"volumes": [4]` }
  offer = offer_of([book("k", "saga", fields)])

  var added = Set<Text>()
  for max in 1..100 {
    limits = "\"title\": {max}, \"publisher\": {max}"
    listing = list(offer, outlet_with(limits, ", \"title_case\": \"{case.name}\"")) catch _ {
      continue
    }

    var rest = turkish.lower("{listing.title} {listing.publisher else ""}")
    for label in ["4 c. tk.", "4. c.", "1. bs."] {
      if rest.contains(label) { added.add(label) }
      rest = rest.replace(label, "")
    }

    expect not ["c.", "tk.", "bs."].any(short => rest.contains(short))
  }

  expect added == Set.of([if is_set { "4 c. tk." } else { "4. c." }, "1. bs."])
}

test "a publisher's field has its own abbreviations, and not the volume's" {
  offer = novel(`, "publisher": "Cilt Yayınları"`)
  expect list(offer, outlet_with(`"title": 80, "publisher": 9`)).publisher == "Cilt Yay."
  expect list(offer, outlet_with(`"title": 80, "publisher": 8`)).publisher is none
}

const institutions: List<Text> = [
  "Türk Dil Kurumu",
  "Millî Eğitim Bakanlığı",
  "Diyanet İşleri Başkanlığı",
  "Vakıflar Genel Müdürlüğü",
  "Boğaziçi Üniversitesi",
  "Devlet İstatistik Enstitüsü",
  "İzmir Büyükşehir Belediyesi",
  "Tarih Vakfı",
  "Dil Derneği",
  "Türk Tarih kurumu",
  "Türk Dil Kurumu.",
  "Kurul (Tarih Vakfı)",
]

test "at every limit, an institution is shown whole or not at all, and a person beside it has initials" {
  name = each(turkish.Case.all).apply(each(institutions))
  outlet_case = each(turkish.Case.all)
  (authors, short) = if each(true, false) {
    ([name, "Azra Erhat"], "{name}, A. Erhat")
  } else {
    (["Azra Erhat", name], "A. Erhat, {name}")
  }

  fields = "\"price\": 1, \"title\": \"Rehber\", \"category\": \"Edebiyat\", "
    + "\"authors\": {json.encode(authors)}, \"translator\": \"{name}\""
  offer = offer_of([book("k", "blank", fields)])
  for max in 6..60 {
    limits = "\"title\": {max}, \"author\": {max}, \"translator\": {max}"
    listing = list(offer, outlet_with(limits, ", \"title_case\": \"{outlet_case.name}\""))
    forms = [authors.join(", "), short]
    title = forms.map(form => "Rehber - {form}").first_where(form => form.char_count() <= max)
    expect turkish.lower(listing.title) == turkish.lower(title else "Rehber")
    expect listing.author == forms.first_where(form => form.char_count() <= max)
    expect listing.translator == [name].first_where(form => form.char_count() <= max)
  }
}

table GivenName | full: Str | short: Str {
  plain         | "Halil"   | "H."
  dotted        | "İhsan"   | "İ."
  initial       | "H."      | "H."
  bare_initial  | "L"       | "L"
  hyphenated    | "J.-M."   | "J.-M."
  particle      | "de"      | "de"
  father        | "Père"    | "P."
}

table Ending  | text: Str {
  and_others  | "v.d."
  editor      | "haz."
  son         | "fils"
  father      | "père"
  initial     | "K."
  letter      | "Ş"
  in_brackets | "(editör)"
  junior      | "Jr"
  numeral     | "II"
}

table Between | text: Str {
  comma       | ", "
  semicolon   | "; "
  dash        | " - "
  slash       | " / "
  ampersand   | " & "
  conjunction | " ve "
}

data Name { given: List<GivenName>, endings: List<Ending> } where given.size <= 3, endings.size <= 2

fn Name.text(self, is_short: Bool) -> Text {
  given = @given.map(name => "{if is_short { name.short } else { name.full }} ").join("")
  given + "Kaplan" + @endings.map(ending => " {ending.text}").join("")
}

test "in a title and in the fields, each person's given names are shortened, and nothing else" (
  first: Name,
  second: Name?,
  between: Between,
  case: turkish.Case,
) {
  people: List<Name> = if second is some(name) { [first, name] } else { [first] }
  full = people.map(name => name.text(is_short: false))
  short = people.map(name => name.text(is_short: true))
  fields = "\"price\": 1, \"title\": \"Rehber\", \"category\": \"Edebiyat\", "
    + "\"authors\": {json.encode(full)}, \"translator\": \"{full.join(between.text)}\""
  offer = offer_of([book("k", "blank", fields)])
  (title, author, translator) =
    ("Rehber - {short.join(", ")}", short.join(", "), short.join(between.text))

  for lack in [0, 1] {
    limits = "\"title\": {title.char_count() - lack}, \"author\": {author.char_count() - lack}, "
      + "\"translator\": {translator.char_count() - lack}"
    listing = list(offer, outlet_with(limits, ", \"title_case\": \"{case.name}\""))
    if lack == 0 {
      expect turkish.lower(listing.title) == turkish.lower(title)
      expect listing.author == author and listing.translator == translator
    } else {
      expect listing.title == case.apply("Rehber")
      expect listing.author is none and listing.translator is none
    }
  }
}
