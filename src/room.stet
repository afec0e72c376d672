// What it means for a slot to have no room, and why a bottleneck shows that it has none.
// This is all for proofs.
import ./matching { carried, Link, load, Supply }

// A way to use the supplies that keeps each of them within its orders and its slots.
pub spec fn is_schedule(supplies: [Supply], links: [Link]) -> Bool {
  (every link in links {
    link.supply < supplies.size and supplies[link.supply].slots.has(link.slot)
  }) and every number, supply in supplies { load(links, number) <= supply.orders }
}

// Whether `other` carries at least as many orders as `links` does, in every slot.
pub spec fn drops_no_orders(links: [Link], other: [Link]) -> Bool {
  every slot: Int { carried(other, slot) >= carried(links, slot) }
}

// However the supplies are rearranged, they can't carry that many more orders in this slot
// unless they carry fewer in another.
pub spec fn lacks_room_in_slot(supplies: [Supply], links: [Link], slot: Int, orders: Int) -> Bool {
  every other: List<Link> {
    if is_schedule(supplies, other) and drops_no_orders(links, other) {
      carried(other, slot) < carried(links, slot) + orders
    }
  }
}

// Nor can they carry all of these further orders, by slot, at once.
pub spec fn lacks_room_across_slots(supplies: [Supply], links: [Link], orders: [Int]) -> Bool {
  every other: List<Link> {
    if is_schedule(supplies, other) and drops_no_orders(links, other) {
      any slot in 0..orders.size { carried(other, slot) < carried(links, slot) + orders[slot] }
    }
  }
}

// A group of slots has a Bool for each of the city's, since that's how the matching records its
// bottlenecks.
pub spec fn is_in(group: [Bool], slot: Int) -> Bool { 0 <= slot < group.size and group[slot] }

// The supplies that could work in the group carry no orders outside it, and have no time to spare.
pub spec fn is_bottleneck(group: [Bool], supplies: [Supply], links: [Link], spare: [Size]) -> Bool {
  every number, supply in supplies {
    if serves(supply, group) {
      spare.get(number) == 0 and every link in links {
        if link.supply == number and link.orders > 0 { is_in(group, link.slot) }
      }
    }
  }
}

pub proof fn a_bottleneck_has_no_room(
  supplies: [Supply],
  links: [Link],
  spare: [Size],
  group: [Bool],
) {
  require is_schedule(supplies, links) and is_bottleneck(group, supplies, links, spare)
  require spare.size == supplies.size
  require every number, supply in supplies { load(links, number) + spare[number] == supply.orders }

  claim every slot: Int {
    if is_in(group, slot) { lacks_room_in_slot(supplies, links, slot, 1) }
  }

  all_offers_are_used(supplies, links, spare, group, supplies.size)
  sum_by_slot(links, group, group.size)

  // The group's supplies are used up, and no other schedule gets more from them. So what one of its
  // slots gains, another loses.
  prove carried_in(links, group, group.size) == offered_to(supplies, group)
  prove every other: List<Link> {
    if is_schedule(supplies, other) and drops_no_orders(links, other) {
      every slot: Int {
        if is_in(group, slot) { carried(other, slot) <= carried(links, slot) }
      }
    }
  } by {
    a_group_gets_only_its_offers(supplies, other, group, group.size)
    none_loses(links, other, group, group.size)
  }
}

// Further orders don't fit if they'd take any group of slots beyond what its supplies offer.
pub proof fn offers_limit_room(supplies: [Supply], links: [Link], group: [Bool], orders: [Int]) {
  require carried_in(links, group, orders.size) + total_in(orders, group, orders.size)
    > offered_to(supplies, group)
  claim lacks_room_across_slots(supplies, links, orders)

  prove every other: List<Link> {
    if is_schedule(supplies, other) {
      any slot in 0..orders.size { carried(other, slot) < carried(links, slot) + orders[slot] }
    }
  } by {
    a_group_gets_only_its_offers(supplies, other, group, orders.size)
  }
}

pub proof fn more_orders_lack_room_too(
  supplies: [Supply],
  links: [Link],
  orders: [Int],
  more: [Int],
) {
  require lacks_room_across_slots(supplies, links, orders)
  require more.size == orders.size and every slot, count in orders { count <= more[slot] }
  claim lacks_room_across_slots(supplies, links, more)
}

proof fn a_group_gets_only_its_offers(
  supplies: [Supply],
  links: [Link],
  group: [Bool],
  count: Int,
) {
  require is_schedule(supplies, links) and count >= 0
  claim carried_in(links, group, count) <= offered_to(supplies, group)

  offers_limit_orders(supplies, links, group, supplies.size)
  sum_by_slot(links, group, count)
}

pub spec fn serves(supply: Supply, group: [Bool]) -> Bool {
  supply.slots.any(slot => is_in(group, slot))
}

pub spec fn offered_to(supplies: [Supply], group: [Bool]) -> Int {
  supplies.sum(supply => if serves(supply, group) { supply.orders } else { 0 })
}

spec fn orders_in(link: Link, group: [Bool]) -> Int {
  if is_in(group, link.slot) { link.orders } else { 0 }
}

// The orders that are carried in the group's slots that are numbered below `count`.
pub spec fn carried_in(links: [Link], group: [Bool], count: Int) -> Int {
  if count <= 0 { return 0 }
  at = count - 1
  carried_in(links, group, at) + if is_in(group, at) { carried(links, at) } else { 0 }
}

// The same, for some orders that are given by slot.
pub spec fn total_in(orders: [Int], group: [Bool], count: Int) -> Int {
  if count <= 0 { return 0 }
  at = count - 1
  total_in(orders, group, at) + if is_in(group, at) { orders.get(at) else 0 } else { 0 }
}

// The orders that are carried in the group by the supplies that are numbered below `count`.
spec fn carried_by(links: [Link], group: [Bool], count: Int) -> Int {
  links.sum(link => if link.supply < count { orders_in(link, group) } else { 0 })
}

proof fn sum_by_slot(links: [Link], group: [Bool], count: Int) {
  require count >= 0
  claim carried_in(links, group, count)
    == links.sum(link => if link.slot < count { orders_in(link, group) } else { 0 })

  if count > 0 { sum_by_slot(links, group, count - 1) }
}

proof fn offers_limit_orders(supplies: [Supply], links: [Link], group: [Bool], count: Int) {
  require 0 <= count <= supplies.size and is_schedule(supplies, links)
  claim carried_by(links, group, count) <= offered_to(supplies[..count], group)

  if count > 0 { offers_limit_orders(supplies, links, group, count - 1) }
}

proof fn all_offers_are_used(
  supplies: [Supply],
  links: [Link],
  spare: [Size],
  group: [Bool],
  count: Int,
) {
  require 0 <= count <= supplies.size and spare.size == supplies.size
  require is_schedule(supplies, links) and is_bottleneck(group, supplies, links, spare)
  require every number, supply in supplies { load(links, number) + spare[number] == supply.orders }

  claim carried_by(links, group, count) == offered_to(supplies[..count], group)

  if count > 0 {
    all_offers_are_used(supplies, links, spare, group, count - 1)
  }
}

proof fn none_loses(links: [Link], other: [Link], group: [Bool], count: Int) {
  require 0 <= count <= group.size and drops_no_orders(links, other)

  spec gain = carried_in(other, group, count) - carried_in(links, group, count)
  claim gain >= 0
  claim every rival in 0..count {
    if is_in(group, rival) { carried(other, rival) - carried(links, rival) <= gain }
  }

  if count > 0 { none_loses(links, other, group, count - 1) }
}
