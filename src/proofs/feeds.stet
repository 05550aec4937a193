// Why a feed that gives each unsold item one place gives each unsold copy and set one place.
part of feeds

spec fn times_given(id: Id, items: [Item]) -> Int {
  items.count(item => item.label.id == id and item.outcome is not :sold)
}

proof fn plan_is_true(feed: Feed, items: Items, stock: Stock, sold: Sales, outlet: Outlet) {
  require stock.has_distinct_ids(), items.are_of(stock, sold)
  require every set in feed.sets { is_faithful_to_one(set, items.sets, outlet) }
  require every single in feed.singles { is_faithful_to_one(single, items.copies, outlet) }
  require every id: Id { feed.places_of_set(id) == times_given(id, items.sets) }
  require every id: Id {
    times_listed(id, feed.singles) + times_held(id, feed.held_copies)
      == if is_in_a_set(id, feed.sets) { 0 } else { times_given(id, items.copies) }
  }

  claim feed.is_true_to(stock, sold, outlet)

  prove every at, set in stock.sets {
    feed.places_of_set(set.id) == Int(not sold.sells_set(set, stock))
  } by {
    prove items.sets[at].label.id == set.id
  }

  // A copy names just one set, so it's enough that no set is listed twice.
  prove every id: Id { times_listed(id, feed.sets) <= 1 }
  prove every at, book in stock.copies {
    feed.places_of_copy(book.id) == Int(not sold.sells_copy(book))
  } by {
    prove items.copies[at].label.id == book.id
    singles_offer_themselves(book.id, feed.singles)
    sets_offer_once(book, feed.sets, stock, outlet)
  }
}

proof fn singles_offer_themselves(id: Id, singles: [Listing]) {
  require every single in singles { single.copies == [single.id] }
  claim times_offered(id, singles) == times_listed(id, singles)
}

proof fn sets_offer_once(book: Book, sets: [Listing], stock: Stock, outlet: Outlet) {
  require stock.has_distinct_ids(), stock.copies.has(book)
  require every listing in sets { is_of_a_set(listing, stock, outlet) }
  require every id: Id { times_listed(id, sets) <= 1 }
  claim times_offered(book.id, sets) == Int(is_in_a_set(book.id, sets))

  prove every listing in sets {
    listing.copies.count_of(book.id) == Int(book.set == listing.id)
      and listing.copies.has(book.id) == (book.set == listing.id)
  } by {
    only_its_set_has_it(book, listing, stock, outlet)
  }
}

proof fn only_its_set_has_it(book: Book, listing: Listing, stock: Stock, outlet: Outlet) {
  require stock.has_distinct_ids(), stock.copies.has(book), is_of_a_set(listing, stock, outlet)
  claim listing.copies.count_of(book.id) == Int(book.set == listing.id)

  members = stock.copies.filter(member => member.set == listing.id)
  prove every offer: Offer {
    if is_permutation(offer.books, members)
        and listing.copies == offer.books.map(member => member.id) {
      is_permutation(listing.copies, members.map(member => member.id))
    }
  }

  members_have_it_once(book.id, listing.id, stock.copies)
}

proof fn members_have_it_once(id: Id, set: Id, books: [Book]) {
  require books.all_distinct(book => book.id)
  claim books.filter(book => book.set == set).map(book => book.id).count_of(id)
    == Int(any book in books { book.id == id and book.set == set })
}

pub proof fn true_feed_has_no_clash(feed: Feed, stock: Stock, sold: Sales, outlet: Outlet) {
  require stock.has_no_shared_id(), feed.is_true_to(stock, sold, outlet)
  claim changes.has_no_clash(feed.sets + feed.singles)

  prove every id: Id {
    times_offered(id, feed.sets + feed.singles) <= 1
      and times_listed(id, feed.sets + feed.singles) <= 1
  } by {
    true_feed_has_it_once(id, feed, stock, sold, outlet)
  }

  changes.distinct_rows_never_clash(feed.sets + feed.singles)
}

proof fn true_feed_has_it_once(id: Id, feed: Feed, stock: Stock, sold: Sales, outlet: Outlet) {
  require stock.has_no_shared_id(), feed.is_true_to(stock, sold, outlet)
  claim times_offered(id, feed.sets + feed.singles) <= 1
  claim times_listed(id, feed.sets + feed.singles) <= 1

  is_copy = any book in stock.copies { book.id == id }
  is_set = any set in stock.sets { set.id == id }
  singles_offer_themselves(id, feed.singles)
  prove is_copy or every row in feed.sets { not row.copies.has(id) }
  prove is_copy or every row in feed.singles { row.id != id }
  prove is_set or every row in feed.sets { row.id != id }
  prove is_copy or times_offered(id, feed.sets) == 0
}
