// The files of sales, which have the id of a copy or a set on each line.
import unicode
import ./listings { Listing }
import ./offers { Items }
import ./stock { Book, BookSet, Id, Spellings, Stock }

// How many lines name each copy, and each set. They're kept apart since a copy's `set` may be
// mistyped as another copy's id.
pub data Sales { copies: Map<Id, Int> = Map(), sets: Map<Id, Int> = Map() }

pub data SoldCopy { id: Id, times: Int }

// An unsold copy that's no longer in the sold set that an outlet listed it in.
pub data UnsoldInSoldSet { id: Id, set: Id }

pub type Invalid = not_utf8 | unknown_id(line_number: Int, id: Text)

Invalid is Shown {
  fn text(self) -> LogLine {
    match self {
      :not_utf8 => "it isn't UTF-8"
      :unknown_id(line_number, id) => "line {line_number}: no copy or set has the id {id}"
    }
  }
}

// `at` is the file's place among those that were given.
pub data InvalidFile { at: Int, reason: Invalid }

// The files count as if their lines were in one.
pub fn read(sources: [List<u8>], stock: Stock) -> Sales {
  copy_ids = Spellings.of(stock.copies.map(book => book.id))
  set_ids = Spellings.of(stock.sets.map(set => set.id))
  var sales = Sales {}
  for at, source in sources {
    sales.add_file(source, copy_ids, set_ids) catch reason { fail InvalidFile { at, reason } }
  }

  sales
}

fn Sales.add_file(edit self, source: [u8], copy_ids: Spellings, set_ids: Spellings) {
  text = source.utf8() else fail Invalid.not_utf8
  for at, line in text.lines() {
    written = unicode.trim(line.trim_prefix("\u{feff}"))
    if written.is_empty() { continue }

    if copy_ids.find(written) is some(id) {
      @copies.increment(id)
    } else if set_ids.find(written) is some(id) {
      @sets.increment(id)
    } else {
      fail Invalid.unknown_id(at + 1, written)
    }
  }
}

// A line names the copy, or its set.
pub spec fn Sales.sells_copy(self, book: Book) -> Bool {
  @copies.has(book.id) or any id, _ in @sets { book.set == id }
}

// A line names the set, or it has copies and they're all sold.
pub spec fn Sales.sells_set(self, set: BookSet, stock: Stock) -> Bool {
  @sets.has(set.id)
    or (any book in stock.copies { book.set == set.id }) and every book in stock.copies {
      if book.set == set.id { @sells_copy(book) }
    }
}

// A line names a set, and the feed lists that set with this copy, so its buyer may have the copy.
pub spec fn Sales.sells_listed(self, id: Id, feed: [Listing]) -> Bool {
  any row in feed {
    (any set, _ in @sets { stock.is_same_id(set, row.id) })
      and any listed in row.copies { stock.is_same_id(listed, id) }
  }
}

// Each copy that the feed has in a sold set counts as sold, whatever set it's in today.
pub spec fn Sales.sells_sets_as_listed(self, feed: [Listing], given: Stock) -> Bool {
  every book in given.copies {
    if @sells_listed(book.id, feed) { @sells_copy(book) }
  }
}

pub fn Sales.has_sold_copy(self, book: Book) -> Bool {
  claim result == @sells_copy(book)

  @copies.has(book.id) or book.set is some(id) and @sets.has(id)
}

pub fn Sales.has_sold_set(self, set: BookSet, members: [Book]) -> Bool {
  claim every stock: Stock {
    if identical(members, stock.copies.filter(book => book.set == set.id)) {
      result == @sells_set(set, stock)
    }
  }

  @sets.has(set.id) or not members.is_empty() and members.all(book => @has_sold_copy(book))
}

pub fn Sales.first_unsold_in_sold_set(self, feed: [Listing], items: Items) -> UnsoldInSoldSet? {
  claim every given: Stock {
    if items.are_of(given, self) and result is none { @sells_sets_as_listed(feed, given) }
  }

  if @sets.is_empty() { return none }

  sold_sets = Spellings.of(@sets.keys())
  unsold = Spellings.of(items.copies.filter_map(item => if item.outcome is :sold {
    none
  } else {
    item.label.id
  }))

  for row in feed {
    set = sold_sets.find(row.id) else continue
    for listed in row.copies {
      if unsold.find(listed) is some(id) { return UnsoldInSoldSet { id, set } }
    }
  }

  none
}

// Each copy that's sold, once, in the stock's order.
pub fn Sales.tally(self, stock: Stock) -> List<SoldCopy> {
  stock.copies.filter_map(book => if @has_sold_copy(book) {
    SoldCopy { id: book.id, times: @times_sold(book) }
  } else {
    none
  })
}

fn Sales.times_sold(self, book: Book) -> Int {
  in_set = if book.set is some(id) { @sets.get(id) else 0 } else { 0 }
  (@copies.get(book.id) else 0) + in_set
}
