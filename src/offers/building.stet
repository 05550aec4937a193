// Builds an offer for each copy and set of the stock, or finds the problem that rules it out.
part of offers

pub fn items(stock: Stock, sold: Sales) -> Items {
  proved require stock.has_distinct_ids()
  claim result.are_of(stock, sold)

  index = Index {
    editions: Map.of(stock.editions, edition => (edition.id, edition.details.value)),
    sets: Map.of(stock.sets, set => (set.id, set.details.value)),
  }

  prove index.is_of(stock)
  members = stock.copies.group_by(book => book.set)
  prove every set in stock.sets {
    identical(members.get(set.id) else [], stock.copies.filter(book => book.set == set.id))
  }

  // Sold copies count too, since they still show how many volumes the work has.
  extents = Map.of(stock.sets, set => (set.id, index.extent_of(members.get(set.id) else [])))
  prove are_extents_of(extents, stock)

  Items {
    sets: stock.sets.map(set => index.set_item(set, members.get(set.id) else [], sold)),
    copies: stock.copies.map(book => index.copy_item(book, extents, sold)),
  }
}

// The details that each edition and each set gives of its own.
type Index { editions: Map<Id, Details>, sets: Map<Id, Details> }

// The highest volume_count that a set's copies give, and the highest volume that they name.
data Extent { volume_count: Int, last_volume: Int }

fn Index.details_of(self, book: Book) -> Details {
  claim every stock: Stock {
    if @is_of(stock) { are_inherited(result, book, stock) }
  }

  if @editions.get(book.edition) is some(edition) {
    book.details.value.inherit(edition)
  } else {
    book.details.value
  }
}

fn Index.details_of_set(self, set: BookSet, books: [Book]) -> Details {
  claim every stock: Stock {
    if @is_of(stock) and result.printing is some(printing) {
      is_printing_of_set(printing, set.details.value, books, stock)
    }
  }

  set.details.value.inherit(details.in_common(books.map(book => @details_of(book))))
}

fn Index.mismatches_of(self, books: [Book]) -> List<Mismatch> {
  claim every stock: Stock {
    every kind: Mismatch {
      if @is_of(stock) { result.has(kind) or all_match(books, kind, stock) }
    }
  }

  details.mismatches(books.map(book => @details_of(book)))
}

// The edition's title comes first, since the copy's own may be that of one volume.
fn Index.work_of(self, book: Book) -> Work {
  known = @details_of(book)
  Work {
    title: @editions.get(book.edition)?.title else known.title,
    authors: known.authors else [],
  }
}

fn Index.extent_of(self, books: [Book]) -> Extent {
  claim every stock: Stock {
    if @is_of(stock) {
      every book in books { result.covers(book, stock) }
    }
  }

  Extent {
    volume_count: books.map(book => @highest_count(book)).max() else 1,
    last_volume: books.flat_map(book => book.volumes).max() else 1,
  }
}

fn Index.highest_count(self, book: Book) -> Positive {
  claim every stock: Stock {
    if @is_of(stock) { has_no_count_above(result, book, stock) }
  }

  own = book.details.value.volume_count else 1
  of_edition = @editions.get(book.edition)?.volume_count else 1
  of_set = if book.set is some(id) { @sets.get(id)?.volume_count else 1 } else { 1 }
  max(own, max(of_edition, of_set))
}

fn Index.copy_item(self, book: Book, extents: Map<Id, Extent>, sold: Sales) -> Item {
  claim result.label.id == book.id
  claim (result.outcome is :sold) == sold.sells_copy(book)
  claim every stock: Stock {
    if @is_of(stock) and are_extents_of(extents, stock) and result.outcome is :ready(offer) {
      offer.is_of_copy(book, stock)
    }
  }

  known = @details_of(book)
  label = Label { id: book.id, seller: book.seller, title: known.title }
  if sold.has_sold_copy(book) { return Item { label, outcome: :sold } }

  offer = @offer_alone(book, known, extents) catch problem {
    return Item { label, outcome: :flawed(problem) }
  }

  Item { label, outcome: :ready(offer) }
}

fn Index.set_item(self, set: BookSet, books: [Book], sold: Sales) -> Item {
  claim result.label.id == set.id
  claim (result.outcome is :sold) == sold.has_sold_set(set, books)
  claim if result.outcome is :ready(offer) { offer.is_unsold(sold) }
  claim if result.outcome is :ready(offer) {
    is_permutation(offer.books, books) and offer.price == set.price and every stock: Stock {
      if @is_of(stock) {
        offer.is_one_work(stock)
          and offer.has_printing_of(set, stock)
          and offer.has_all_mismatches(stock)
      }
    }
  }

  known = @details_of_set(set, books)
  label = Label { id: set.id, seller: books.first()?.seller, title: known.title }
  if sold.has_sold_set(set, books) { return Item { label, outcome: :sold } }
  if books.first_where(book => sold.has_sold_copy(book)) is some(gone) {
    return Item { label, outcome: :flawed(:sold_copy(gone.id)) }
  }

  offer = @offer_together(set, books, known) catch problem {
    return Item { label, outcome: :flawed(problem) }
  }

  Item { label, outcome: :ready(offer) }
}

// A copy in a set is only for sale alone if its seller gave it a price.
fn Index.offer_alone(self, book: Book, known: Details, extents: Map<Id, Extent>) -> Offer {
  @check_copy(book)
  title = known.title else fail Problem.no_title
  price = book.price
    else fail if book.set is some(id) { Problem.only_in_set(id) } else { Problem.no_price }
  offer = Offer {
    id: book.id,
    title,
    details: known,
    price,
    books: [book],
    volume_count: known.volume_count else 1,
  }

  if book.set is some(id) { check_against_set(offer, extents[id]) }
  offer
}

fn check_against_set(offer: Offer, set: Extent) {
  claim every stock: Stock {
    every other: Book {
      if succeeds and set.covers(other, stock) { offer.allows_for(other, stock) }
    }
  }

  if set.volume_count > offer.volume_count { fail Problem.more_volumes_in_set(set.volume_count) }

  // A volume beyond the count may just be mistyped, so it only stops a copy that has no warning.
  if set.last_volume > offer.volume_count and offer.missing_volumes().is_empty() {
    fail Problem.more_volumes_in_set(set.last_volume)
  }
}

fn Index.offer_together(self, set: BookSet, books: [Book], known: Details) -> Offer {
  claim if succeeds {
    result.id == set.id and result.price == set.price and is_permutation(result.books, books)
  }

  claim if succeeds { result.details == known }

  claim every stock: Stock {
    if succeeds and @is_of(stock) {
      result.is_one_work(stock) and result.has_all_mismatches(stock)
    }
  }

  if books.is_empty() { fail Problem.empty_set }

  for book in books {
    @check_copy(book) catch _ { fail Problem.flawed_copy(book.id) }
  }

  if books.any(book => book.seller != books[0].seller) { fail Problem.several_sellers }

  volume_count = known.volume_count else fail Problem.no_common_volume_count
  if volume_count < 2 or books.any(book => @details_of(book).volume_count != volume_count) {
    fail Problem.no_common_volume_count
  }

  // A volume of another work would fill the place of one that's missing.
  work = @work_of(books[0])
  if books.first_where(book => @work_of(book) != work) is some(other) {
    fail Problem.different_works(books[0].id, other.id)
  }

  check_no_repeats(books.flat_map(book => book.volumes))
  title = known.title else fail Problem.no_title
  mismatches = @mismatches_of(books)
  in_order = books.sorted_by(book => book.volumes.min() else panic("a checked copy has a volume"))
  prove every stock: Stock {
    every book in in_order {
      if @is_of(stock) {
        is_part_of(book, work, stock) and is_volume_count(volume_count, book, stock)
      }
    }
  }

  Offer {
    id: set.id,
    title,
    details: known,
    price: set.price,
    books: in_order,
    volume_count,
    mismatches,
  }
}

fn Index.check_copy(self, book: Book) {
  claim every stock: Stock {
    if succeeds and @is_of(stock) {
      is_part_of(book, @work_of(book), stock)
        and is_volume_count(@details_of(book).volume_count else 1, book, stock)
    }
  }

  if not @editions.has(book.edition) { fail Problem.unknown_edition(book.edition) }
  if book.set is some(id) and not @sets.has(id) { fail Problem.unknown_set(id) }
  if book.defects.any(defect => defect.kind is :other and defect.detail is none) {
    fail Problem.unexplained_defect
  }

  // With a lower count, a part of the work would pass for the whole.
  stated = @details_of(book).volume_count
  volume_count = @highest_count(book)
  if (stated else 1) < volume_count { fail Problem.volume_count_too_low(volume_count) }

  if book.volumes.is_empty() and volume_count > 1 { fail Problem.volumes_unstated }
  if book.volumes.first_where(volume => volume > volume_count) is some(volume) {
    fail Problem.no_such_volume(volume)
  }

  if stated is none and not book.volumes.is_empty() { fail Problem.volume_count_unstated }
  check_no_repeats(book.volumes)
}

fn check_no_repeats(numbers: [Positive]) {
  ascending = numbers.sorted()
  for at in 1..ascending.size {
    if ascending[at] == ascending[at - 1] { fail Problem.repeated_volume(ascending[at]) }
  }
}
