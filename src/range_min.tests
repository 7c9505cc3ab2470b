type Slot = Int where 0 <= it < 11

test "it agrees with a search of all that was offered" (offers: List<(Slot, u8)>) {
  var slots = RangeMin<u8>.new(11)
  for (slot, value) in offers { slots.offer(slot, value) }
  for first in -2..13 {
    for last in -2..13 {
      inside = offers.filter(offer => first <= offer.0 <= last)
      expect slots.least(first, last) == inside.map(offer => offer.1).min()
    }
  }
}
