import json

fn listing(id: Str, copies: Str, price: Int = 1) -> Listing {
  source =
    `{"seller": "Ada", "title": "Semaver", "category": "1", "grade": "B", "description": "", `
      + "\"id\": \"{id}\", \"price\": {price}, \"copies\": [\"{copies.replace(" ", `", "`)}\"]}"
  json.decode<Listing>(source) catch e { panic("a test's listing is valid: {e}") }
}

fn described(changes: [Change]) -> List<Text> {
  changes.map(one => "{one.action.name} {one.listing.id} {one.listing.price.lira}")
}

test "withdrawals are in the old order, and then updates and additions in the new" {
  old_feed = ["b", "c", "same", "a", "d"].map(id => listing(id, id))
  new_feed = ["f", "d", "e", "c"].map(id => listing(id, id, 2)) + [listing("same", "same")]
  expect described(between(old_feed, new_feed)) == [
    "withdraw b 1.00", "withdraw a 1.00", "update d 2.00", "update c 2.00", "add f 2.00",
    "add e 2.00",
  ]
}

test "a listing whose copies differ is withdrawn and added" {
  expect described(between([listing("s", "a b")], [listing("s", each("a", "a b c", "b a"), 2)]))
    == ["withdraw s 1.00", "add s 2.00"]
}

type Place = nowhere | alone | first_set | second_set
data Shop { places: [Place; 4], dear: [Bool; 6] }

fn Shop.feed(self) -> List<Listing> {
  var rows = List<Listing>()
  for at, set in [Place.first_set, Place.second_set] {
    members = [0, 1, 2, 3].filter(number => @places[number] == set).map(number => "k{number}")
    if not members.is_empty() {
      rows.push(listing(set.name, members.join(" "), 1 + Int(@dear[4 + at])))
    }
  }

  for at, place in @places {
    if place is :alone { rows.push(listing("k{at}", "k{at}", 1 + Int(@dear[at]))) }
  }

  rows
}

test "an outlet that applies the changes ends with the new feed, and never offers a copy twice" (
  monday: Shop,
  tuesday: Shop,
) {
  var shown = Map.of(monday.feed(), row => (row.id, row))
  unchanged = monday.feed().filter(row => tuesday.feed().has(row)).map(row => row.id)
  for change in between(monday.feed(), tuesday.feed()) {
    row = change.listing
    expect not unchanged.has(row.id)
    was = shown.swap_remove(row.id)
    match change.action {
      :withdraw => { expect was == row }
      :update => { expect was?.copies == row.copies }
      :add => { expect was is none }
    }

    if change.action is not :withdraw { shown[row.id] = row }
    offered = shown.values().flat_map(one => one.copies)
    expect Set.of(offered).size == offered.size
  }

  expect shown == Map.of(tuesday.feed(), row => (row.id, row))
}
