// Writes feeds, and the list of what's held back, as text.
import csv
import format { Flat }
import json { Json }
import ./changes { Action, Change }
import ./feeds { Feed }
import ./listings { Listing }
import ./outlets { Format, Outlet }

pub const headings: List<Text> = [
  "id", "seller", "title", "author", "translator", "publisher", "year", "printing", "isbn",
  "language", "binding", "pages", "category", "grade", "price", "description", "copies",
]

pub fn feed_text(feed: Feed, format: Format) -> Text {
  rows = feed.listings()
  match format {
    :csv => csv_feed(rows)
    :json => json_text(rows)
  }
}

fn csv_feed(rows: [Listing]) -> Text {
  var writer = csv.Writer.for_programs(',')
  writer.write_row(headings)
  for row in rows { writer.write_row(cells(row)) }
  writer.take_text()
}

data ChangeRow is Json { action: Action, listing: Flat<Listing> }

pub fn changes_text(rows: [Change], form: Format) -> Text {
  match form {
    :csv => csv_changes(rows)
    :json =>
      json_text(rows.map(row => ChangeRow { action: row.action, listing: Flat(row.listing) }))
  }
}

fn csv_changes(rows: [Change]) -> Text {
  var writer = csv.Writer.for_programs(',')
  writer.write_row(["action"] + headings)
  for row in rows { writer.write_row(["{row.action.name}"] + cells(row.listing)) }
  writer.take_text()
}

fn json_text<T: Json>(rows: T) -> Text { json.pretty(json.encode(rows)) + "\n" }

fn cells(row: Listing) -> List<Text> {
  [
    row.id,
    row.seller,
    row.title,
    cell(row.author),
    cell(row.translator),
    cell(row.publisher),
    cell(row.year),
    cell(row.printing),
    cell(row.isbn),
    cell(row.language),
    cell(row.binding),
    cell(row.pages),
    row.category,
    row.grade,
    row.price.lira.text(),
    row.description,
    row.copies.join(" "),
  ]
}

fn cell<T: Shown>(value: T?) -> Text {
  if value is some(known) { "{known}" } else { "" }
}

// People open this in a spreadsheet. A Turkish one expects semicolons, and needs the byte-order
// mark to show Turkish letters.
pub fn held_back_text(plans: [(Outlet, Feed)]) -> Text {
  var writer = csv.Writer.for_people(';', [:words, :words, :words, :words, :words, :words])
  writer.write_row(["outlet", "kind", "id", "seller", "title", "reason"])
  for (outlet, feed) in plans {
    for held in feed.held_sets { writer.write_row(held_row(outlet, "set", held)) }
    for held in feed.held_copies { writer.write_row(held_row(outlet, "copy", held)) }
  }

  "\u{feff}{writer.take_text()}"
}

fn held_row(outlet: Outlet, kind: Str, held: feeds.Held) -> List<Text> {
  [
    outlet.name,
    kind,
    held.label.id,
    cell(held.label.seller),
    cell(held.label.title),
    held.reason.message(),
  ]
}
