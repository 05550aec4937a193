test "details with nothing of their own are their parent's, and their own come first" (
  own: Details,
  parent: Details,
) {
  expect Details {}.inherit(parent) == parent
  expect own.inherit(Details {}) == own
  expect own.inherit(parent).inherit(own) == own.inherit(parent)
  expect own.inherit(own.inherit(parent)) == own.inherit(parent)
}

test "volumes have in common only what they all state" (volume: Details) {
  expect in_common([volume, volume]) == Details { ..volume, pages: none }
  expect in_common([volume, Details {}]) == Details {}
}

test "a category that's written in two cases isn't in common" {
  expect in_common(["Roman", "roman"].map(name => Details { category: Line.read(name) }))
    == Details {}
}
