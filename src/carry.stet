// Hurrying a chain's earlier offers brings a later one forward only so far. This is the one limit
// on how many of the days that they could have saved carry on to it.

// What could stop those days at one offer.
pub data Limit {
  // With waiting lists: whether the place had been unwanted since its last offer, or since it
  // opened. Freeing it sooner would only have left it unwanted for longer.
  was_unwanted: Bool = false,

  // With waiting lists: the days that the child had waited when the place came free for them. They
  // couldn't have moved before they asked.
  days_waited: u32? = none,

  // At a place's first offer: the days from when its grade last stopped being overfull until the
  // place opened. A child who had left before then would have opened no place.
  days_since_overfull: u32? = none,
}

// The most days that carry, or none if they all do. A child's wait counts only if they accept,
// since the place could otherwise have gone straight to the next.
pub fn Limit.days(self, is_move: Bool) -> u32? {
  claim if @was_unwanted { result == 0 }
  claim if is_move and @days_waited is some(waited) { result is some(days) and days <= waited }
  claim if @days_since_overfull is some(since) { result is some(days) and days <= since }

  // Nothing else stops any.
  claim result is none
    or @was_unwanted
    or (is_move and result == @days_waited)
    or result == @days_since_overfull

  if @was_unwanted { return 0 }
  tighter(if is_move { @days_waited } else { none }, @days_since_overfull)
}

fn tighter(a: u32?, b: u32?) -> u32? {
  if (a, b) is (some(x), some(y)) { min(x, y) } else { a else b }
}
