import ../helpers { history_of }

test "an offer of a place that the child has is named, even if only a later record shows that" {
  other = each("1 accept ann Ash", "4 withdraw ann Ash", "4 accept ann Birch Ash")
  message = "ann is offered Ash grade 1, but other records show a place there, and all are counted"
  expect history_of([other, "2 offer ann Ash"]).doubts
    == [Doubt { source: Source { file: "log.csv", line: 3 }, message }]
}

test "a child can be offered a place that they've given up" {
  expect history_of(["2 withdraw ann Ash", each("2 offer ann Ash", "3 offer ann Ash")]).doubts == []
}
