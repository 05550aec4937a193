// Why withdrawing, then updating and then adding is safe, and when a feed has no clash.
part of changes

spec fn is_matched(row: Listing, feed: [Listing]) -> Bool {
  any other in feed { other.id == row.id and other.copies == row.copies }
}

spec fn is_due(change: Change, old_feed: [Listing], new_feed: [Listing]) -> Bool {
  row = change.listing
  match change.action {
    :withdraw => old_feed.has(row) and not is_matched(row, new_feed)
    :update => new_feed.has(row) and is_matched(row, old_feed) and not old_feed.has(row)
    :add => new_feed.has(row) and not is_matched(row, old_feed)
  }
}

spec fn withdraws_first(changes: [Change]) -> Bool {
  every at, change in changes {
    every other_at, other in changes {
      if change.action is :withdraw and other.action is not :withdraw { at < other_at }
    }
  }
}

proof fn three_parts_lead_safely(changes: [Change], old_feed: [Listing], new_feed: [Listing]) {
  require has_no_clash(old_feed), has_no_clash(new_feed)
  require every change: Change { changes.has(change) == is_due(change, old_feed, new_feed) }
  require withdraws_first(changes)
  require changes.all_distinct(change => change)
  claim end_at(changes, old_feed, new_feed)
  claim spare_unchanged(changes, old_feed, new_feed)
  claim find_their_rows(changes, old_feed)
  claim never_clash(changes, old_feed)

  prove every listing in old_feed {
    is_matched(listing, new_feed) or changes.has(Change { action: :withdraw, listing })
  }

  prove every listing in new_feed {
    old_feed.has(listing)
      or changes.has(Change { action: :update, listing })
      or changes.has(Change { action: :add, listing })
  }
}

pub proof fn distinct_rows_never_clash(feed: [Listing]) {
  require every id: Id { feed.count(row => row.id == id) <= 1 }
  require every id: Id { feed.sum(row => row.copies.count_of(id)) <= 1 }
  claim has_no_clash(feed)

  prove every at, one in feed {
    every other_at, other in feed {
      every id in one.copies {
        if other.copies.has(id) { at == other_at }
      }
    }
  }
}

pub proof fn checked_rows_never_clash(feed: [Listing]) {
  require feed.map(row => row.id).all_distinct(id => id)
  require feed.flat_map(row => row.copies).all_distinct(id => id)
  claim has_no_clash(feed)

  prove every id: Id { feed.sum(row => row.copies.count_of(id)) <= 1 } by {
    counts_add_up(id, feed)
  }

  distinct_rows_never_clash(feed)
}

proof fn counts_add_up(id: Id, feed: [Listing]) {
  claim feed.sum(row => row.copies.count_of(id)) == feed.flat_map(row => row.copies).count_of(id)

  if feed.size > 0 { counts_add_up(id, feed[..feed.size - 1]) }
}
