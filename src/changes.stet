// What to withdraw, update and add, to get from an outlet's old feed to its new one.
import ./listings { Listing }

pub type Action = withdraw | update | add
pub data Change { action: Action, listing: Listing }

// Withdrawals come first and an update keeps its copies, so a copy is free before it's added.
pub fn between(old_feed: [Listing], new_feed: [Listing]) -> List<Change> {
  old_by_id = by_id(old_feed)
  new_by_id = by_id(new_feed)
  withdrawn = old_feed.filter(row => not has_match(row, new_by_id))
  updated = new_feed.filter(row => has_match(row, old_by_id) and old_by_id[row.id] != row)
  added = new_feed.filter(row => not has_match(row, old_by_id))
  marked(:withdraw, withdrawn) + marked(:update, updated) + marked(:add, added)
}

fn by_id(feed: [Listing]) -> Map<Text, read Listing> {
  var rows = Map<Text, read Listing>()
  for row in feed { rows[row.id] = row }
  rows
}

// The other feed has a listing with the same id and the same copies.
fn has_match(row: Listing, others: Map<Text, read Listing>) -> Bool {
  others.get(row.id) is some(other) and other.copies == row.copies
}

fn marked(action: Action, rows: [Listing]) -> List<Change> {
  rows.map(listing => Change { action, listing })
}
