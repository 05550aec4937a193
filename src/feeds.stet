// Decides what goes in an outlet's feed, and what's held back from it.
import ./listings { Listing, Refusal }
import ./offers { Item, Items, Label, Problem }
import ./outlets { Outlet }
import ./stock { Id }

pub type Reason = flawed(Problem) | refused(Refusal) | sets_not_taken
pub data Held { label: Label, reason: Reason }

pub data Feed {
  sets: List<Listing>,
  singles: List<Listing>,
  held_sets: List<Held>,
  held_copies: List<Held>,
}

pub fn Reason.message(self) -> Text {
  match self {
    :flawed(problem) => problem.message()
    :refused(refusal) => refusal.message()
    :sets_not_taken => "the outlet doesn't take sets"
  }
}

spec fn is_in_a_set(id: Id, sets: [Listing]) -> Bool {
  any set in sets { set.copies.has(id) }
}

spec fn is_faithful_to_one(listing: Listing, items: [Item], outlet: Outlet) -> Bool {
  any item in items {
    item.outcome is :ready(offer) and listings.is_faithful(listing, offer, outlet)
  }
}

// Sets come first. A copy whose set can't be listed here gets a chance on its own.
pub fn plan(items: Items, outlet: Outlet) -> Feed {
  claim every set in result.sets { is_faithful_to_one(set, items.sets, outlet) }
  claim every single in result.singles { is_faithful_to_one(single, items.copies, outlet) }

  // No copy is offered both alone and in a set.
  claim every single in result.singles { not is_in_a_set(single.id, result.sets) }

  // No copy vanishes, and no copy that's offered in a set is reported as held back.
  claim every item in items.copies {
    is_in_a_set(item.label.id, result.sets)
      or (any single in result.singles { single.id == item.label.id })
      or (any held in result.held_copies { held.label == item.label })
  }

  claim every held in result.held_copies { not is_in_a_set(held.label.id, result.sets) }

  (sets, held_sets) = if outlet.takes_sets {
    list_each(items.sets, outlet)
  } else {
    ([], items.sets.map(item => Held { label: item.label, reason: :sets_not_taken }))
  }

  in_sets = copies_in(sets)
  (singles, held_copies) =
    list_each(items.copies.filter(item => not in_sets.has(item.label.id)), outlet)
  Feed { sets, singles, held_sets, held_copies }
}

fn copies_in(sets: [Listing]) -> Set<Id> {
  claim every id: Id { result.has(id) == is_in_a_set(id, sets) }

  var ids = Set<Id>()
  for set in sets { ids.extend(set.copies) }
  ids
}

fn list_each(items: [Item], outlet: Outlet) -> (List<Listing>, List<Held>) {
  claim every listing in result.0 { is_faithful_to_one(listing, items, outlet) }
  claim every listing in result.0 {
    any item in items { listing.id == item.label.id }
  }

  claim every held in result.1 {
    any item in items { held.label == item.label }
  }

  claim every item in items {
    (any listing in result.0 { listing.id == item.label.id })
      or (any held in result.1 { held.label == item.label })
  }

  var listed = List<Listing>(), held_back = List<Held>()
  for item in items {
    match item.outcome {
      :flawed(problem) => held_back.push(Held { label: item.label, reason: :flawed(problem) })
      :ready(offer) => listed.push(listings.list(offer, outlet) catch refusal {
        held_back.push(Held { label: item.label, reason: :refused(refusal) })
        continue
      })
    }
  }

  (listed, held_back)
}
