expect describe(missing([3], 36)) == "1-2, 4-36"
expect describe(missing([4, 1, 2], 5)) == "3, 5"
expect missing([2, 1], 2).is_empty()
expect describe(missing([Int.max_value()], Int.max_value())) == "1-9223372036854775806"
expect describe(runs_of([5, 1, 2, 3])) == "1-3, 5"

test "runs spell out exactly the volumes that are there, and those that aren't" (
  is_there: [Bool; 6],
) {
  all: List<Positive> = [6, 2, 4, 1, 5, 3]
  present = all.filter(volume => is_there[volume - 1])
  absent = all.filter(volume => not is_there[volume - 1])
  expect missing(present, 6) == runs_of(absent)
  for volume in all {
    expect runs_of(present).any(run => run.first <= volume <= run.last) == is_there[volume - 1]
  }
}
