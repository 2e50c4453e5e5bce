import ./helpers { june, small_district }

// Ash, which is full until these places are added on June 1.
fn with_places(added: u32) -> Stock {
  var stock = Stock.new(0, small_district().grades[0], june(1))
  _ = stock.add_capacity(added, june(1))
  stock
}

test "a cut can close some of the places that opened together" {
  var stock = with_places(4_000_000_000)
  _ = stock.withdraw(:withdrawal("zed"), june(2))
  expect stock.cut(3, june(3)) == []
  expect stock.cut(3_000_000_000, june(4)) == []
  expect stock.into_vacancies().map(it => (it.opened, it.places, it.closed)) == [
    (june(1), 999_999_998, none),
    (june(1), 3_000_000_000, some(june(4))),
    (june(1), 2, some(june(3))),
    (june(2), 1, some(june(3))),
  ]
}

test "a cut that reaches a place on offer ends its hold, and names the offer" {
  var stock = with_places(3)
  for offer in [7, 8] {
    number = stock.reserve() else panic("there's a free place")
    stock.add_hold(number, Hold { offer: Size(offer), since: june(2), until: june(9) })
  }

  expect stock.cut(2, june(5)) == [8]
  [kept, lost, free] = stock.into_vacancies() else panic("there were three places")
  expect kept.is_open() and kept.holds == [Hold { offer: 7, since: june(2), until: june(9) }]
  expect lost.holds == [Hold { offer: 8, since: june(2), until: june(5), was_closed: true }]
  expect lost.closed == june(5) and free.closed == june(5)
}
