test "an overfull grade opens nothing until it's below capacity" {
  var pool = Pool.new(capacity: 25, enrolled: 27)
  expect not pool.withdraw()
  expect not pool.withdraw()
  expect pool.reserve() is none
  expect pool.withdraw()
  expect pool.reserve() == 0
  expect pool.reserve() is none
}

test "added places go to the children who are already over capacity first" {
  var pool = Pool.new(capacity: 25, enrolled: 28)
  expect pool.add_capacity(2) == 0
  expect pool.add_capacity(3) == 2
  expect pool.add_capacity(3) == 3
}

test "a vacancy that was turned down is offered again before a newer one" {
  var pool = Pool.new(capacity: 3, enrolled: 0)
  expect pool.reserve() == 0
  expect pool.reserve() == 1
  pool.put_back(0)
  pool.fill(1)
  expect pool.reserve() == 0
  expect pool.reserve() == 2
  expect pool.reserve() is none
}

test "a child admitted over capacity uses up the next withdrawal" {
  var pool = Pool.new(capacity: 1, enrolled: 1)
  pool.overfill()
  expect not pool.withdraw()
  expect pool.withdraw()
}
