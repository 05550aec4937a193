// What the building of offers knows along the way, from which their rules follow.
part of offers

spec fn Index.is_of(self, stock: Stock) -> Bool {
  (every edition in stock.editions { @editions.get(edition.id) == edition.details.value })
    and (every id, _ in @editions {
      any edition in stock.editions { edition.id == id }
    })
    and every set in stock.sets { @sets.get(set.id) == set.details.value }
}

// What the rules for printings and mismatches need to know of a copy's details, as inherited.
spec fn are_inherited(known: Details, book: Book, stock: Stock) -> Bool {
  (if known.printing is some(printing) { is_of_printing(book, printing, stock) })
    and every year: Int {
      if is_of_year(book, year, stock) { known.year is some(given) and given == year }
    }
    and every kind: Mismatch {
      every text: Line {
        if has_detail(book, kind, text, stock) { known.text_of(kind) == text }
      }
    }
}

spec fn Extent.covers(self, book: Book, stock: Stock) -> Bool {
  has_no_count_above(@volume_count, book, stock)
    and every volume in book.volumes { volume <= @last_volume }
}

spec fn are_extents_of(extents: Map<Id, Extent>, stock: Stock) -> Bool {
  every book in stock.copies {
    if book.set is some(id) and extents.get(id) is some(extent) { extent.covers(book, stock) }
  }
}
