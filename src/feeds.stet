// Decides what goes in an outlet's feed, and what's held back from it.
part proofs/feeds

import ./changes
import ./listings { Listing, Refusal }
import ./offers { Item, Items, Label, Offer, Problem }
import ./outlets { Outlet }
import ./sales { Sales }
import ./stock { Book, Id, Stock }

pub type Reason = flawed(Problem) | refused(Refusal) | sets_not_taken
pub data Held { label: Label, reason: Reason }

pub data Feed {
  sets: List<Listing>,
  singles: List<Listing>,
  held_sets: List<Held>,
  held_copies: List<Held>,
}

pub fn Reason.message(self) -> Text {
  match self {
    :flawed(problem) => problem.message()
    :refused(refusal) => refusal.message()
    :sets_not_taken => "the outlet doesn't take sets"
  }
}

pub fn Feed.listings(self) -> List<Listing> { @sets + @singles }

spec fn is_in_a_set(id: Id, sets: [Listing]) -> Bool {
  any set in sets { set.copies.has(id) }
}

spec fn is_faithful_to_one(listing: Listing, items: [Item], outlet: Outlet) -> Bool {
  any item in items {
    item.outcome is :ready(offer) and listings.is_faithful(listing, offer, outlet)
  }
}

// How many times a copy is offered, alone or in a set, or is held back.
spec fn Feed.places_of_copy(self, id: Id) -> Int {
  times_offered(id, @sets) + times_offered(id, @singles) + times_held(id, @held_copies)
}

spec fn Feed.places_of_set(self, id: Id) -> Int {
  times_listed(id, @sets) + times_held(id, @held_sets)
}

spec fn times_offered(id: Id, rows: [Listing]) -> Int { rows.sum(row => row.copies.count_of(id)) }
spec fn times_listed(id: Id, rows: [Listing]) -> Int { rows.count(row => row.id == id) }
spec fn times_held(id: Id, rows: [Held]) -> Int { rows.count(row => row.label.id == id) }

// The rules of a feed, from the stock on. What's sold has no place, and all else has just one, so
// nothing vanishes, and no copy is offered both alone and in a set, or both offered and held back.
pub spec fn Feed.is_true_to(self, stock: Stock, sold: Sales, outlet: Outlet) -> Bool {
  (every book in stock.copies { @places_of_copy(book.id) == Int(not sold.sells_copy(book)) })
    and (every set in stock.sets {
      @places_of_set(set.id) == Int(not sold.sells_set(set, stock))
    })
    and (every listing in @singles { is_of_a_copy(listing, stock, outlet) })
    and every listing in @sets { is_of_a_set(listing, stock, outlet) }
}

spec fn is_of_a_copy(listing: Listing, stock: Stock, outlet: Outlet) -> Bool {
  any book in stock.copies {
    any offer: Offer {
      offer.is_of_copy(book, stock) and listings.is_faithful(listing, offer, outlet)
    }
  }
}

spec fn is_of_a_set(listing: Listing, stock: Stock, outlet: Outlet) -> Bool {
  any set in stock.sets {
    any offer: Offer {
      offer.is_of_set(set, stock) and listings.is_faithful(listing, offer, outlet)
    }
  }
}

// Sets come first. A copy whose set can't be listed here gets a chance on its own.
pub fn plan(items: Items, outlet: Outlet) -> Feed {
  claim every stock: Stock {
    every sold: Sales {
      if stock.has_distinct_ids() and items.are_of(stock, sold) {
        result.is_true_to(stock, sold, outlet)
      }
    }
  } by {
    plan_is_true(result, items, stock, sold, outlet)
  }

  // The proof of the claim above needs these two.
  claim every set in result.sets { is_faithful_to_one(set, items.sets, outlet) }
  claim every single in result.singles { is_faithful_to_one(single, items.copies, outlet) }

  // This says more than the counts, which go by ids: a copy that's held back is reported with its
  // own seller and title.
  claim every item in items.copies {
    item.outcome is :sold
      or is_in_a_set(item.label.id, result.sets)
      or (any single in result.singles { single.id == item.label.id })
      or (any held in result.held_copies { held.label == item.label })
  }

  (sets, held_sets) = if outlet.takes_sets {
    list_each(items.sets, outlet)
  } else {
    unsold = items.sets.filter(item => item.outcome is not :sold)
    ([], unsold.map(item => Held { label: item.label, reason: :sets_not_taken }))
  }

  // Each unsold set has one place.
  prove every id: Id {
    times_listed(id, sets) + times_held(id, held_sets) == times_given(id, items.sets)
  }

  in_sets = copies_in(sets)
  (singles, held_copies) =
    list_each(items.copies.filter(item => not in_sets.has(item.label.id)), outlet)

  // So has each unsold copy, unless a listed set already offers it.
  prove every id: Id {
    times_listed(id, singles) + times_held(id, held_copies)
      == if is_in_a_set(id, sets) { 0 } else { times_given(id, items.copies) }
  }

  Feed { sets, singles, held_sets, held_copies }
}

fn copies_in(sets: [Listing]) -> Set<Id> {
  claim every id: Id { result.has(id) == is_in_a_set(id, sets) }

  var ids = Set<Id>()
  for set in sets { ids.extend(set.copies) }
  ids
}

fn list_each(items: [Item], outlet: Outlet) -> (List<Listing>, List<Held>) {
  // The proof that a feed is true to the stock needs these two.
  claim every id: Id {
    times_listed(id, result.0) + times_held(id, result.1) == times_given(id, items)
  }

  claim every listing in result.0 { is_faithful_to_one(listing, items, outlet) }

  // These two say more than the count, since they go by a whole label and not just its id.
  claim every held in result.1 {
    any item in items { held.label == item.label }
  }

  claim every item in items {
    item.outcome is :sold
      or (any listing in result.0 { listing.id == item.label.id })
      or (any held in result.1 { held.label == item.label })
  }

  var listed = List<Listing>(), held_back = List<Held>()
  for at, item in items {
    invariant every id: Id {
      times_listed(id, listed) + times_held(id, held_back) == times_given(id, items[..at])
    }

    match item.outcome {
      :sold => {}
      :flawed(problem) => held_back.push(Held { label: item.label, reason: :flawed(problem) })
      :ready(offer) => listed.push(listings.list(offer, outlet) catch refusal {
        held_back.push(Held { label: item.label, reason: :refused(refusal) })
        continue
      })
    }
  }

  (listed, held_back)
}
