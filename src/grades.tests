import ./helpers { line }

fn label_for(grade: Grade) -> Text? {
  scale = [
    OutletGrade { label: line("B"), at_least: :good },
    OutletGrade { label: line("C"), at_least: :fair },
    OutletGrade { label: line("A"), at_least: :like_new },
  ]
  translate(grade, scale)?.label.value
}

test "a grade that the outlet lacks is rounded down, in whatever order the scale is listed" {
  expect label_for(each(Grade.new, Grade.like_new)) == "A"
  expect label_for(each(Grade.very_good, Grade.good)) == "B"
  expect label_for(:fair) == "C"
}

test "a copy below the scale has no grade" {
  expect label_for(:poor) is none
  expect translate(:new, []) is none
}

expect Grade.all.map(grade => grade.name)
  == ["poor", "fair", "good", "very_good", "like_new", "new"]

expect Grade.all.map(grade => grade.quality) == [1, 2, 3, 4, 5, 6]
