test "an offer is matched with its answer, or ends at its deadline" {
  expect offers(["1 offer ann Ash", "4 refusal ann Ash"]) == ["1-4 declined"]
  expect offers(["1 offer ann Ash 9", "9 accept ann Ash"]) == ["1-9 accepted"]
  expect offers(["1 offer ann Ash 9", "12 refusal ann Ash"]) == ["1-9 expired"]
  expect offers(["1 offer ann Ash", "6 expiry ann Ash"]) == ["1-6 expired"]
  expect offers(["1 offer ann Ash"]) == ["1-30 unanswered"]
}

test "an acceptance with no offer out counts as offered that day" {
  expect offers(["3 accept ann Ash"]) == ["3-3 accepted"]
  expect offers(["1 offer ann Ash 9", "10 accept ann Ash"]) == ["1-9 expired", "10-10 accepted"]
}

test "the next expiry after a deadline is that offer's, if the new one is too new to expire" {
  lapsed: List<Text> = ["1 offer ann Ash 4", "6 offer ann Ash 20"]
  expect offers(lapsed + ["{each(5, 6, 19)} expiry ann Ash"]) == ["1-4 expired", "6-20 expired"]
  expect offers(lapsed + ["8 accept ann Ash", "9 expiry ann Ash"])
    == ["1-4 expired", "6-8 accepted"]
  expect offers(["1 offer ann Ash 4", "5 expiry ann Ash", "5 accept ann Ash"])
    == ["1-4 expired", "5-5 accepted"]
}

test "only one day's expiries are the old offer's" {
  lapsed: List<Text> = ["1 offer ann Ash 4", "6 offer ann Ash 20", "9 expiry ann Ash"]
  expect offers(lapsed + ["9 expiry ann Ash"]) == ["1-4 expired", "6-20 expired"]
  expect offers(lapsed + ["{each(4, 5, 6, 8)} expiry ann Ash"]) == ["1-4 expired", "6-9 expired"]
}

test "an offer that's answered on its deadline is owed no expiry" {
  expect offers([
    "1 offer ann Ash 4", "4 refusal ann Ash", "6 offer ann Ash 20", "9 expiry ann Ash",
  ]) == ["1-4 declined", "6-9 expired"]
}

test "a new offer with no deadline is ended by an expiry on any later day" {
  lapsed: List<Text> = ["1 offer ann Ash 4", "6 offer ann Ash"]
  expect offers(lapsed + ["6 expiry ann Ash"]) == ["1-4 expired", "6-30 unanswered"]
  expect offers(lapsed + ["7 expiry ann Ash"]) == ["1-4 expired", "6-7 expired"]
}
