import ./grades { Grade }
import ./helpers { book, items_after, items_of, outlet_with }

fn priced_and_unpriced(grade: Str = "good") -> Items {
  items_of([
    book("a", "saga", `"set": "s", "volumes": [1], "price": 100`),
    book("b", "saga", `"set": "s", "volumes": [2]`, grade),
  ])
}

fn reasons(held: [Held]) -> List<(Text, Reason)> { held.map(one => (one.label.id, one.reason)) }

test "a listed set's copies aren't offered alone, even with prices of their own" {
  feed = plan(priced_and_unpriced(), outlet_with())
  expect feed.sets.map(set => set.copies) == [["a", "b"]]
  expect feed.singles.is_empty() and feed.held_sets.is_empty() and feed.held_copies.is_empty()
}

test "where sets aren't taken, only the volumes with prices are offered" {
  feed = plan(priced_and_unpriced(), outlet_with(fields: `, "takes_sets": false`))
  expect feed.sets.is_empty() and feed.singles.map(single => single.id) == ["a"]
  expect reasons(feed.held_sets) == [("s", :sets_not_taken)]
  expect reasons(feed.held_copies) == [("b", :flawed(:only_in_set("s")))]
}

test "a set isn't listed without the volume that keeps it out" {
  feed = plan(priced_and_unpriced("poor"), outlet_with())
  expect feed.sets.is_empty() and feed.singles.map(single => single.id) == ["a"]
  expect reasons(feed.held_sets) == [("s", :refused(:below_scale(:poor)))]
}

test "a partly sold set names its first sold copy in the stock, whatever else is wrong" {
  items = items_after("c\nb", [
    book("a", each("saga", "epic", "nope"), `"set": "s", "volumes": [3]`),
    book("b", "saga", `"set": "s", "volumes": [2]`),
    book("c", "saga", `"set": "s", "volumes": [1]`),
  ])
  expect reasons(plan(items, outlet_with()).held_sets) == [("s", :flawed(:sold_copy("b")))]
  expect reasons(plan(items, outlet_with(fields: `, "takes_sets": false`)).held_sets)
    == [("s", :sets_not_taken)]
}

test "what's sold isn't held back, even if it's badly described" {
  items = items_after(each("s", "a"), [book("a", "nope", `"set": "s"`)])
  expect plan(items, outlet_with(fields: each("", `, "takes_sets": false`)))
    == Feed { sets: [], singles: [], held_sets: [], held_copies: [] }
}

data Volume { grade: Grade, is_in_set: Bool, has_price: Bool, lacks_pages: Bool }

// The outlet's scale, from the words of outlet_with.
fn expected_label(volumes: [Volume]) -> Text? {
  if volumes.any(volume => volume.grade is :poor) { return none }
  if volumes.all(volume => volume.grade is :new | :like_new) { "A" } else { "B" }
}

// Each row has the copies, the grade, and whether pages and volumes are said to be missing.
fn expected_rows(owned: [(Text, Volume)], takes_sets: Bool) -> List<(Text, Text, Bool, Bool)> {
  var rows = List<(Text, Text, Bool, Bool)>()
  members = owned.filter(one => one.1.is_in_set)
  if takes_sets
      and not members.is_empty()
      and expected_label(members.map(one => one.1)) is some(label) {
    rows.push(
      (
        members.map(one => one.0).join(" "),
        label,
        members.any(one => one.1.lacks_pages),
        members.size < 4,
      )
    )
  }

  is_set_listed = not rows.is_empty()
  for (id, volume) in owned {
    if volume.has_price
        and not (volume.is_in_set and is_set_listed)
        and expected_label([volume]) is some(label) {
      rows.push((id, label, volume.lacks_pages, true))
    }
  }

  rows
}

test "a feed matches a model of the spec, from the stock file on" (
  shelf: [Volume?; 4],
  takes_sets: Bool,
  extra_room: u8,
) {
  var owned = List<(Text, Volume)>(), copies = List<Text>()
  for at, slot in shelf {
    volume = slot else continue
    var fields = "\"volumes\": [{at + 1}]"
    if volume.is_in_set { fields += `, "set": "s"` }
    if volume.has_price { fields += `, "price": 5` }
    if volume.lacks_pages { fields += `, "defects": [{"kind": "missing_pages"}]` }
    owned.push(("v{at}", volume))
    copies.push(book("v{at}", "saga", fields, volume.grade.name))
  }

  max = 38 + Int(extra_room) % 40
  feed = plan(items_of(copies), outlet_with("\"title\": {max}", ", \"takes_sets\": {takes_sets}"))
  rows = feed.sets + feed.singles
  expect rows.map(
    row => (
      row.copies.join(" "),
      "{row.grade}",
      row.description.contains("Eksik sayfa"),
      row.description.contains("Eksik cilt"),
    )
  ) == expected_rows(owned, takes_sets)

  for row in rows {
    expect row.title.char_count() <= max
    expect row.title.contains("SAYFA") == row.description.contains("Eksik sayfa")
    expect row.title.contains("CİLT)") == row.description.contains("Eksik cilt")
  }

  accounted_for = rows.flat_map(row => row.copies) + feed.held_copies.map(held => held.label.id)
  expect accounted_for.map(id => "{id}").sorted() == owned.map(one => one.0)
}

test "every mix of sales leaves just what's unsold, each in one place" {
  named = ["s", "a", "b", "k"].filter(_ => each(false, true))
  takes_sets = each(false, true)
  items = items_after(named.join("\n"), [
    book("a", "saga", `"set": "s", "volumes": [1], "price": 100`),
    book("b", "saga", `"set": "s", "volumes": [2]`),
    book("k", "novel", `"price": 100`),
  ])
  feed = plan(items, outlet_with(fields: ", \"takes_sets\": {takes_sets}"))

  volumes_left = ["a", "b"].filter(id => not named.has(id) and not named.has("s"))
  var listed = List<Text>(), held = List<Text>()
  if takes_sets and volumes_left.size == 2 {
    listed.push("a b")
  } else {
    if not volumes_left.is_empty() { held.push("s") }
    if volumes_left.has("a") { listed.push("a") }
    if volumes_left.has("b") { held.push("b") }
  }

  if not named.has("k") { listed.push("k") }
  expect (feed.sets + feed.singles).map(row => row.copies.join(" ")) == listed
  expect (feed.held_sets + feed.held_copies).map(one => "{one.label.id}") == held
}
