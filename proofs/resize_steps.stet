// Proves that a resize in steps leaves a gesture as one step would. Nothing calls these.
part of gesture

// A screen that grows twice, or shrinks twice, leaves a gesture just as one change would. So any
// number of steps do.
pub fn screen_steps_add_up(
  hold: Hold,
  item: Item,
  first: Screen,
  next: Screen,
  last: Screen,
) -> ProofOnly<Bool> {
  proved require item.is_valid(), goes_one_way(first.size(), next.size(), last.size())

  claim result

  var stepped = copy hold, at_once = copy hold
  stepped.carry_over(first, item, next, item)
  stepped.carry_over(next, item, last, item)
  at_once.carry_over(first, item, last, item)
  proof_only(identical(stepped, at_once))
}

// The same goes for an item that grows twice, or shrinks twice.
pub fn size_steps_add_up(
  hold: Hold,
  screen: Screen,
  item: Item,
  next: Dimensions,
  last: Dimensions,
) -> ProofOnly<Bool> {
  proved require item.is_valid(), goes_one_way(item.size, next, last)

  claim result

  var stepped = copy hold, at_once = copy hold
  stepped.carry_over(screen, item, screen, Item { ..item, size: next })
  stepped.carry_over(screen, Item { ..item, size: next }, screen, Item { ..item, size: last })
  at_once.carry_over(screen, item, screen, Item { ..item, size: last })
  proof_only(identical(stepped, at_once))
}

spec fn goes_one_way(first: Dimensions, next: Dimensions, last: Dimensions) -> Bool {
  first != next
    and ((first.width <= next.width <= last.width and first.height <= next.height <= last.height)
      or (first.width >= next.width >= last.width and first.height >= next.height >= last.height))
}
