import ./helpers { book, stock_of }

fn shelf() -> Stock {
  stock_of([
    book("a", "saga", `"set": "s", "volumes": [1]`),
    book("b", "saga", `"set": "s", "volumes": [2]`),
    book("Ş1", "novel", `"price": 5`),
    book("C\u{327}1", "novel", `"price": 5, "set": "a"`),
  ])
}

fn read_one(source: [u8], given: Stock) -> Sales {
  read([copy source], given) catch e { fail e.reason }
}

fn times(source: Str) -> List<Int> {
  sales = read_one(source, shelf())
  shelf().copies.map(one => sales.times_sold(one))
}

test "blank lines, surrounding spaces, carriage returns and a byte-order mark are ignored" {
  expect times(each("", "\u{feff}", "\r\n \n")) == [0, 0, 0, 0]
  expect times("\u{feff} b \r\n\r\n\t\u{a0}Ş1\r") == [0, 1, 1, 0]
}

test "a copy is sold by each line that names it or its set" {
  expect times("s") == [1, 1, 0, 0]
  expect times("b\ns\nb\ns") == [2, 4, 0, 0]
}

test "selling a copy doesn't sell another that gives it as its set" {
  expect times("a") == [1, 0, 0, 0]
}

test "an id matches however its accent was typed" { expect times("S\u{327}1\nÇ1") == [0, 0, 1, 1] }

test "a line that's no copy's or set's id is refused" {
  id = each("novel", "A", "a b", "a\rb", "S1")
  expect read_one("a\n\n{id}\n", shelf()) fails :unknown_id(3, _)
}

test "a file in UTF-16 is refused" {
  expect read_one([0xff, 0xfe, 'a', 0], shelf()) fails :not_utf8
}

test "a set is sold by its id, or with the last of its copies" {
  given = shelf()
  expect read_one(each("s", "b\na"), given).has_sold_set(given.sets[0], given.copies[..2])
  expect not read_one(each("", "a\na"), given).has_sold_set(given.sets[0], given.copies[..2])
}

test "a set with no copies is only sold by its id" {
  given = stock_of([])
  expect read_one("s", given).has_sold_set(given.sets[0], [])
  expect not read_one("", given).has_sold_set(given.sets[0], [])
}

test "the tally has each sold copy once" {
  expect read_one("b\ns\nb", shelf()).tally(shelf())
    == [SoldCopy { id: "a", times: 1 }, SoldCopy { id: "b", times: 3 }]
}
