test "an overfull grade opens nothing until it's below capacity" {
  var pool = Pool.new(capacity: 25, enrolled: 27)
  expect not pool.withdraw()
  expect not pool.withdraw()
  expect pool.reserve() is none
  expect pool.withdraw()
  expect pool.reserve() == 0
  expect pool.reserve() is none
}

test "added places go to the children who are already over capacity first" {
  var pool = Pool.new(capacity: 25, enrolled: 28)
  expect pool.add_capacity(2) == 0
  expect pool.add_capacity(3) == 2
  expect pool.add_capacity(3) == 3
}

test "a vacancy that was turned down is offered again before a newer one" {
  var pool = Pool.new(capacity: 3, enrolled: 0)
  expect pool.reserve() == 0
  expect pool.reserve() == 1
  pool.put_back(0)
  pool.fill(1)
  expect pool.reserve() == 0
  expect pool.reserve() == 2
  expect pool.reserve() is none
}

test "a child admitted over capacity uses up the next withdrawal" {
  var pool = Pool.new(capacity: 1, enrolled: 1)
  pool.overfill()
  expect not pool.withdraw()
  expect pool.withdraw()
}

test "a cut closes the newest free vacancies, and only then the newest on offer" {
  var pool = Pool.new(capacity: 9, enrolled: 1)
  for number in 0..6 { expect pool.reserve() == number }
  pool.put_back(0)
  pool.put_back(2)
  pool.fill(5)
  expect pool.cut(1) == Closed { never_offered: 1, free: [], on_offer: [] }
  expect pool.cut(2) == Closed { never_offered: 1, free: [2], on_offer: [] }
  expect pool.cut(2) == Closed { never_offered: 0, free: [0], on_offer: [4] }
  expect pool.cut(4) == Closed { never_offered: 0, free: [], on_offer: [3, 1] }
  expect pool.reserve() is none
}

test "what's left of a cut makes the grade overfull" {
  var pool = Pool.new(capacity: 25, enrolled: 24)
  expect pool.cut(3).never_offered == 1
  expect not pool.withdraw()
  expect pool.add_capacity(2) == 1
}
