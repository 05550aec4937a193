// Reads back a feed that an earlier run wrote.
import csv
import json
import ./changes
import ./exports
import ./listings { Filled, Listing }
import ./outlets { Format }
import ./prices { Price }
import ./stock { Id }

pub type Invalid =
  | not_utf8
  | malformed(reason: Text)
  | wrong_headings
  | bad_cell(line_number: Int, heading: Text)
  | no_copies(id: Text)
  | repeated_id(Text)
  | repeated_copy(Text)

Invalid is Shown {
  fn text(self) -> Text {
    match self {
      :not_utf8 => "it isn't UTF-8"
      :malformed(reason) => reason
      :wrong_headings => "it doesn't start with a feed's headings"
      :bad_cell(line_number, heading) => "line {line_number}: {heading} isn't in a feed's form"
      :no_copies(id) => "the listing {id} has no copies"
      :repeated_id(id) => "it has the id {id} twice"
      :repeated_copy(id) => "it has the copy {id} twice"
    }
  }
}

pub fn read(source: [u8], format: Format) -> List<Listing> {
  claim if succeeds { changes.has_no_clash(result) } by { changes.checked_rows_never_clash(result) }

  rows = match format {
    :csv => csv_rows(source) catch csv.ParseError(e) { fail Invalid.malformed("{e}") }
    :json => json.decode_strict<List<Listing>>(source) catch e { fail Invalid.malformed("{e}") }
  }

  if rows.first_where(row => row.copies.is_empty()) is some(row) { fail Invalid.no_copies(row.id) }
  stock.check_distinct(rows.map(row => row.id)) catch e { fail Invalid.repeated_id(e.id) }
  stock.check_distinct(rows.flat_map(row => row.copies)) catch e {
    fail Invalid.repeated_copy(e.id)
  }

  rows
}

fn csv_rows(source: [u8]) -> List<Listing> {
  text = source.utf8() else fail Invalid.not_utf8
  var reader = csv.named_reader(text, ','), rows = List<Listing>()
  if reader.names != exports.headings { fail Invalid.wrong_headings }
  while reader.next() { rows.push(csv_row(reader)) }
  rows
}

fn csv_row(row: csv.Reader) -> Listing {
  Listing {
    id: required(row, "id", cell => Id.of(cell)),
    seller: required(row, "seller", cell => Filled.of(cell)),
    title: required(row, "title", cell => Filled.of(cell)),
    author: text_in(row, "author"),
    translator: text_in(row, "translator"),
    publisher: text_in(row, "publisher"),
    year: number_in(row, "year"),
    printing: number_in(row, "printing"),
    isbn: text_in(row, "isbn"),
    language: text_in(row, "language"),
    binding: text_in(row, "binding"),
    pages: number_in(row, "pages"),
    category: required(row, "category", cell => Filled.of(cell)),
    grade: required(row, "grade", cell => Filled.of(cell)),
    price: required(row, "price", cell => json.try_decode<Price>(cell)),
    description: cell_in(row, "description"),
    copies: required(row, "copies", cell => ids_in(cell)),
  }
}

fn cell_in(row: csv.Reader, heading: Str) -> Str {
  row.get(heading) else panic("the headings were checked")
}

fn required<T: Owned>(row: csv.Reader, heading: Str, parse: fn(Str) -> T?) -> T {
  parse(cell_in(row, heading)) else fail Invalid.bad_cell(row.line, heading)
}

fn text_in(row: csv.Reader, heading: Str) -> Text? {
  cell = cell_in(row, heading)
  if cell.is_empty() { none } else { cell }
}

fn number_in(row: csv.Reader, heading: Str) -> Int? {
  if cell_in(row, heading).is_empty() {
    none
  } else {
    required(row, heading, cell => cell.to_int())
  }
}

fn ids_in(cell: Str) -> List<Id>? {
  var ids = List<Id>()
  for word in cell.words() { ids.push(try Id.of(word)) }
  ids
}
