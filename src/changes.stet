// What to withdraw, update and add, to get from an outlet's old feed to its new one.
part proofs/changes

import ./listings { Listing }
import ./stock { Id }

pub type Action = withdraw | update | add
pub data Change { action: Action, listing: Listing }

// An outlet that had the old feed shows this row once it has applied this many of the changes.
spec fn is_shown(row: Listing, old_feed: [Listing], changes: [Change], applied: Int) -> Bool {
  (old_feed.has(row) and survives(row, changes, 0, applied)) or any at, change in changes {
    at < applied
      and change.action is not :withdraw
      and change.listing == row
      and survives(row, changes, at + 1, applied)
  }
}

// No change in this range withdraws or replaces the row.
spec fn survives(row: Listing, changes: [Change], first: Int, end: Int) -> Bool {
  every at, change in changes {
    if first <= at < end and change.action is not :add { change.listing.id != row.id }
  }
}

pub spec fn clash(one: Listing, other: Listing) -> Bool {
  one.id == other.id or any id in one.copies { other.copies.has(id) }
}

// No two rows have the same id, or offer the same copy.
pub spec fn has_no_clash(feed: [Listing]) -> Bool {
  every at, one in feed {
    every other_at, other in feed {
      if clash(one, other) { at == other_at }
    }
  }
}

// The rules of a file of changes.
pub spec fn lead_safely(changes: [Change], old_feed: [Listing], new_feed: [Listing]) -> Bool {
  end_at(changes, old_feed, new_feed)
    and spare_unchanged(changes, old_feed, new_feed)
    and find_their_rows(changes, old_feed)
    and never_clash(changes, old_feed)
}

spec fn end_at(changes: [Change], old_feed: [Listing], new_feed: [Listing]) -> Bool {
  every row: Listing {
    is_shown(row, old_feed, changes, changes.size) == new_feed.has(row)
  }
}

spec fn spare_unchanged(changes: [Change], old_feed: [Listing], new_feed: [Listing]) -> Bool {
  every row in old_feed {
    if new_feed.has(row) {
      every change in changes { change.listing.id != row.id }
    }
  }
}

// A withdrawal gives a row that's shown, and an update replaces one that has the same copies.
spec fn find_their_rows(changes: [Change], old_feed: [Listing]) -> Bool {
  every at, change in changes {
    given = change.listing
    match change.action {
      :withdraw => is_shown(given, old_feed, changes, at)
      :update => any row in old_feed {
        row.id == given.id and row.copies == given.copies and is_shown(row, old_feed, changes, at)
      }
      :add => true
    }
  }
}

// When a row goes up, nothing that's shown has its id or any of its copies, except what it updates.
spec fn never_clash(changes: [Change], old_feed: [Listing]) -> Bool {
  every at, change in changes {
    every row: Listing {
      if change.action is not :withdraw
          and is_shown(row, old_feed, changes, at)
          and clash(row, change.listing) {
        change.action is :update and row.id == change.listing.id
      }
    }
  }
}

// Withdrawals come first and an update keeps its copies, so a copy is free before it's added.
pub fn between(old_feed: [Listing], new_feed: [Listing]) -> List<Change> {
  claim if has_no_clash(old_feed) and has_no_clash(new_feed) {
    lead_safely(result, old_feed, new_feed)
  } by {
    three_parts_lead_safely(result, old_feed, new_feed)
  }

  old_by_id = by_id(old_feed)
  new_by_id = by_id(new_feed)
  withdrawn = old_feed.filter(row => not has_match(row, new_by_id))
  updated = new_feed.filter(row => has_match(row, old_by_id) and old_by_id[row.id] != row)
  added = new_feed.filter(row => not has_match(row, old_by_id))
  marked(:withdraw, withdrawn) + marked(:update, updated) + marked(:add, added)
}

fn by_id(feed: [Listing]) -> Map<Text, read Listing> {
  claim every id, row in result { feed.has(row) and row.id == id }
  claim every row in feed { result.has(row.id) }

  var rows = Map<Text, read Listing>()
  for row in feed { rows[row.id] = row }
  rows
}

// The other feed has a listing with the same id and the same copies.
fn has_match(row: Listing, others: Map<Text, read Listing>) -> Bool {
  others.get(row.id) is some(other) and other.copies == row.copies
}

fn marked(action: Action, rows: [Listing]) -> List<Change> {
  rows.map(listing => Change { action, listing })
}
