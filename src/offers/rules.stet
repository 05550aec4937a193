// The rules that an offer keeps, in terms of the stock as its sellers gave it.
part of offers

// Each copy and each set has one item, in the stock's order, which says whether it's sold.
pub spec fn Items.are_of(self, stock: Stock, sold: Sales) -> Bool {
  @copies.size == stock.copies.size
    and @sets.size == stock.sets.size
    and (every at, item in @copies {
      item.label.id == stock.copies[at].id
        and (item.outcome is :sold) == sold.sells_copy(stock.copies[at])
        and if item.outcome is :ready(offer) { offer.is_of_copy(stock.copies[at], stock) }
    })
    and every at, item in @sets {
      item.label.id == stock.sets[at].id
        and (item.outcome is :sold) == sold.sells_set(stock.sets[at], stock)
        and if item.outcome is :ready(offer) {
          offer.is_of_set(stock.sets[at], stock) and offer.is_unsold(sold)
        }
    }
}

// The offer is of just this copy, with the grade, defects and volumes that its seller gave. Nothing
// else in its set shows that it lacks more.
pub spec fn Offer.is_of_copy(self, book: Book, stock: Stock) -> Bool {
  @id == book.id
    and identical(@books, [book])
    and book.price == @price
    and is_volume_count(@volume_count, book, stock)
    and (if @details.printing is some(printing) { is_of_printing(book, printing, stock) })
    and every other in stock.copies {
      if book.set is not none and other.set == book.set { @allows_for(other, stock) }
    }
}

// The offer is of all the copies that name this set and no others, each once and as its seller gave
// it. They're volumes of one work.
pub spec fn Offer.is_of_set(self, set: BookSet, stock: Stock) -> Bool {
  @id == set.id
    and is_permutation(@books, stock.copies.filter(book => book.set == set.id))
    and @price == set.price
    and @is_one_work(stock)
    and @has_printing_of(set, stock)
    and @has_all_mismatches(stock)
}

pub spec fn Offer.is_unsold(self, sold: Sales) -> Bool {
  every book in @books { not sold.sells_copy(book) }
}

// The copy, its edition or its set says that the work has this many volumes.
pub spec fn is_stated_count(count: Int, book: Book, stock: Stock) -> Bool {
  states_count(book.details.value, count)
    or (any edition in stock.editions {
      edition.id == book.edition and states_count(edition.details.value, count)
    })
    or (any set in stock.sets {
      book.set == set.id and states_count(set.details.value, count)
    })
}

spec fn states_count(known: Details, count: Int) -> Bool {
  known.volume_count is some(stated) and stated == count
}

// A work has the highest count of volumes that's stated for it, and no copy has a volume beyond
// that. Only a copy that names no volume can do without a stated count.
pub spec fn is_volume_count(count: Int, book: Book, stock: Stock) -> Bool {
  (is_stated_count(count, book, stock) or count == 1 and book.volumes.is_empty())
    and (every volume in book.volumes { volume <= count })
    and has_no_count_above(count, book, stock)
}

spec fn has_no_count_above(count: Int, book: Book, stock: Stock) -> Bool {
  every other: Int {
    if is_stated_count(other, book, stock) { other <= count }
  }
}

// The other copy gives the work no more volumes than the offer does. If the offer passes for the
// whole work, the other copy has no further volume either.
spec fn Offer.allows_for(self, other: Book, stock: Stock) -> Bool {
  has_no_count_above(@volume_count, other, stock)
    and (@is_short_of_volumes() or every volume in other.volumes { volume <= @volume_count })
}

pub spec fn Offer.is_one_work(self, stock: Stock) -> Bool {
  any work: Work {
    every book in @books {
      is_part_of(book, work, stock) and is_volume_count(@volume_count, book, stock)
    }
  }
}

spec fn is_part_of(book: Book, work: Work, stock: Stock) -> Bool {
  any edition in stock.editions {
    edition.id == book.edition
      and work.title == (edition.details.value.title else book.details.value.title)
      and work.authors == (book.details.value.authors else edition.details.value.authors else [])
  }
}

spec fn is_of_year(book: Book, year: Int, stock: Stock) -> Bool {
  any edition in stock.editions {
    edition.id == book.edition
      and (book.details.value.year else edition.details.value.year) is some(known)
      and known == year
  }
}

// The seller gave the copy this printing, or else an edition did that isn't of another year.
spec fn is_of_printing(book: Book, printing: Positive, stock: Stock) -> Bool {
  own = book.details.value
  if own.printing is some(given) { return given == printing }
  any edition in stock.editions {
    edition.id == book.edition
      and edition.details.value.printing == printing
      and if edition.details.value.year is some(year) { is_of_year(book, year, stock) }
  }
}

// The seller gave the set this printing, or else all its copies have it, and they aren't all of one
// year that's not the set's.
spec fn is_printing_of_set(printing: Positive, own: Details, books: [Book], stock: Stock) -> Bool {
  if own.printing is some(given) { return given == printing }
  (every book in books { is_of_printing(book, printing, stock) }) and every year: Int {
    if own.year is some(given) and given != year {
      any book in books { not is_of_year(book, year, stock) }
    }
  }
}

spec fn Offer.has_printing_of(self, set: BookSet, stock: Stock) -> Bool {
  if @details.printing is some(printing) {
    is_printing_of_set(printing, set.details.value, @books, stock)
  }
}

// The copy has this publisher, translator or language, of its own or from its edition.
spec fn has_detail(book: Book, kind: Mismatch, text: Line, stock: Stock) -> Bool {
  any edition in stock.editions {
    own = book.details.value
    parent = edition.details.value
    edition.id == book.edition
      and text == match kind {
        :publisher => own.publisher else parent.publisher
        :translator => own.translator else parent.translator
        :language => own.language else parent.language
      }
  }
}

// No two of the copies differ in this detail.
spec fn all_match(books: [Book], kind: Mismatch, stock: Stock) -> Bool {
  every book in books {
    every other in books {
      every text: Line {
        every other_text: Line {
          if has_detail(book, kind, text, stock) and has_detail(other, kind, other_text, stock) {
            text == other_text
          }
        }
      }
    }
  }
}

spec fn Offer.has_all_mismatches(self, stock: Stock) -> Bool {
  every kind: Mismatch { @mismatches.has(kind) or all_match(@books, kind, stock) }
}
