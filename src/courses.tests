fn course(restated: List<Money>) -> Course {
  Course { hotel: "A", year: 2024, first: 1000, restated }
}

test "a course is counted back from its latest restatement, as far as those had its year" {
  expect [0, 1, 2].map(ago => course([700, 900]).amount_at(ago)) == [900, 700, none]
}

test "without its restatements, an award has the amount that it was first given" {
  twice = course([700, 900])
  expect twice.latest() == 900 and twice.without_latest().latest() == 700
  expect twice.without_latest().without_latest().latest() == 1000
}
