import ./helpers { book, invisible_chars, line }

fn with_copy(fields: Str) -> Text {
  `{"editions": [{"id": "e", "title": "Çile", "year": 1962, "publisher": "Bedir"}], "copies": [`
    + `{"id": "k", "seller": "Ada", "edition": "e", "grade": "good", `
    + fields
    + "}]}"
}

fn refusal(source: Str) -> Text {
  _ = read(source) catch e { return "{e}" }
  "accepted"
}

test "a copy inherits what it doesn't override" {
  stock = read(with_copy(`"year": 1969, "price": 120.5`))
  expect stock.copies[0].price?.lira == 120.50
  expect stock.copies[0].details.value.inherit(stock.editions[0].details.value)
    == Details { title: line("Çile"), publisher: line("Bedir"), year: 1969 }
}

test "a misspelled field or defect is refused" {
  expect refusal(with_copy(`"defect": [{"kind": "missing_pages"}]`))
    .contains("Did you mean defects?")
  expect refusal(with_copy(`"defects": [{"kind": "missing_page"}]`))
    .contains("copies[0].defects[0].kind")
}

test "values are checked as they're read" {
  expect refusal(with_copy(`"price": 0`)) == `"copies[0].price": has to be more than 0`
  expect refusal(with_copy(`"price": 1.005`)).contains("copies[0].price")
  expect refusal(with_copy(`"title": " "`)).contains("can't be blank")
  expect refusal(with_copy(`"volumes": [0]`)).contains("copies[0].volumes[0]")
  expect refusal(with_copy(`"set": "a b"`)) == `"copies[0].set": has to be one word`
}

test "an id can't be used twice" {
  expect read(`{"editions": [{"id": "e"}, {"id": "e"}], "copies": []}`) fails RepeatedId { id: "e" }
  expect read(with_copy(`"price": 1}], "sets": [{"id": "k", "price": 1`)) fails RepeatedId {
    id: "k",
  }
}

test "a text that shows nothing is blank" {
  fields = each(`"title": "\u200b"`, `"defects": [{"kind": "other", "detail": "\ufeff"}]`)
  expect refusal(with_copy(fields)).contains("can't be blank")
}

fn with_two_ids(first: Str, second: Str) -> Text {
  copies = [first, second].map(id => book(id, "e", `"price": 1`))
  `{"editions": [], "copies": [` + copies.join(", ") + "]}"
}

test "a copy can't be entered again under an id that looks the same" {
  expect refusal(with_two_ids("K1", "K1\u{a0}")) == `"copies[1].id": has to be one word`
  expect read(with_two_ids("Ş1", "S\u{327}1")) fails RepeatedId { .. }
}

test "no invisible character tells two ids apart" {
  for c in invisible_chars() {
    expect read(with_two_ids("K1", "K1{c}")) fails json.Error { .. }
  }

  expect read(with_two_ids("Ş1", "S1")).copies.size == 2
}

table Digit | text: Str {
  zero      | "0"
  five      | "5"
  nine      | "9"
}

type Digits = List<Digit> where it.size <= 5
type Quoting = bare | quoted | escaped

fn as_json(number: Str, quoting: Quoting) -> Text {
  match quoting {
    :bare => number
    :quoted => json.quote(number)
    :escaped => json.quote(number).replace("0", `\u0030`).replace(".", `\u002e`)
  }
}

test "a price is read as it's written, or refused for a third digit after the point" (
  whole: Digits,
  fraction: Digits,
  quoting: Quoting,
  is_of_set: Bool,
) {
  lira = "1" + whole.map(digit => digit.text).join("")
  places = fraction.map(digit => digit.text).join("")
  price = as_json(if places.is_empty() { lira } else { "{lira}.{places}" }, quoting)
  (fields, path) = if is_of_set {
    (`"set": "s"}], "sets": [{"id": "s", "price": ` + price, "sets[0].price")
  } else {
    (`"price": ` + price, "copies[0].price")
  }

  if places.size > 2 {
    expect refusal(with_copy(fields)) == "\"{path}\": must have at most 2 digits after the point"
  } else {
    stock = read(with_copy(fields))
    asked = if is_of_set { stock.sets[0].price } else { stock.copies[0].price else panic("priced") }
    expect asked.lira.text() == "{lira}.{places.pad_end(2, '0')}"
  }
}

test "an exponent doesn't excuse a third digit, or count as one" {
  expect refusal(with_copy(`"price": ` + each("1.500e3", "1.850E+1"))).contains("at most 2 digits")
  expect refusal(with_copy(`"price": ` + each("1.50e3", "1.5E+10", "18500e-2"))) == "accepted"
}
