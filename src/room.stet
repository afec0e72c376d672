// What it means for a slot to have no room, and why a bottleneck shows that it has none.
// This is all for proofs.
import ./matching { carried, Link, load, Supply }

// A way to use the couriers that keeps each of them within their hours and their slots.
pub spec fn is_schedule(couriers: [Supply], links: [Link]) -> Bool {
  (every link in links {
    link.courier < couriers.size and couriers[link.courier].slots.has(link.slot)
  }) and every courier, supply in couriers { load(links, courier) <= supply.orders }
}

// Whether `other` carries at least as many orders as `links` does, in every slot.
pub spec fn drops_no_orders(links: [Link], other: [Link]) -> Bool {
  every slot: Int { carried(other, slot) >= carried(links, slot) }
}

// However the couriers are rearranged, they can't carry that many more orders in this slot
// unless they carry fewer in another.
pub spec fn lacks_room(couriers: [Supply], links: [Link], slot: Int, orders: Int) -> Bool {
  every other: List<Link> {
    if is_schedule(couriers, other) and drops_no_orders(links, other) {
      carried(other, slot) < carried(links, slot) + orders
    }
  }
}

// Nor can they carry all of these further orders, by slot, at once.
pub spec fn lacks_room_for(couriers: [Supply], links: [Link], orders: [Int]) -> Bool {
  every other: List<Link> {
    if is_schedule(couriers, other) and drops_no_orders(links, other) {
      any slot in 0..orders.size { carried(other, slot) < carried(links, slot) + orders[slot] }
    }
  }
}

// A group of slots has a Bool for each of the city's.
pub spec fn is_in(group: [Bool], slot: Int) -> Bool { 0 <= slot < group.size and group[slot] }

// The couriers who could work in the group carry no orders outside it, and have no time to spare.
pub spec fn is_bottleneck(group: [Bool], couriers: [Supply], links: [Link], spare: [Size]) -> Bool {
  every courier, supply in couriers {
    if serves(supply, group) {
      spare.get(courier) == 0 and every link in links {
        if link.courier == courier and link.orders > 0 { is_in(group, link.slot) }
      }
    }
  }
}

// If `orders` more in one slot would make a bottleneck, then none of the slots in
// it has room for more than that.
pub proof fn a_bottleneck_limits_room(
  couriers: [Supply],
  links: [Link],
  filled: [Link],
  spare: [Size],
  group: [Bool],
  slot: Int,
  orders: Int,
) {
  require is_schedule(couriers, filled) and is_bottleneck(group, couriers, filled, spare)
  require spare.size == couriers.size
  require every courier, supply in couriers {
    load(filled, courier) + spare[courier] == supply.orders
  }

  require is_in(group, slot) and matching.gained(links, filled, slot, orders)
  claim every rival: Int {
    if is_in(group, rival) { lacks_room(couriers, links, rival, orders + 1) }
  }

  all_offers_are_used(couriers, filled, spare, group, couriers.size)
  sum_by_slot(filled, group, group.size)
  one_gains(links, filled, group, slot, orders, group.size)

  // The group's couriers are used up, and no other schedule gets more from them. So what one of its
  // slots gains beyond `orders`, another loses.
  prove carried_in(links, group, group.size) + orders == offered_to(couriers, group)
  prove every other: List<Link> {
    if is_schedule(couriers, other) and drops_no_orders(links, other) {
      every rival: Int {
        if is_in(group, rival) { carried(other, rival) <= carried(links, rival) + orders }
      }
    }
  } by {
    offers_limit_orders(couriers, other, group, couriers.size)
    sum_by_slot(other, group, group.size)
    none_loses(links, other, group, group.size)
    prove carried_in(other, group, group.size) <= offered_to(couriers, group)
  }
}

spec fn serves(supply: Supply, group: [Bool]) -> Bool {
  supply.slots.any(place => is_in(group, place))
}

pub spec fn offered_to(couriers: [Supply], group: [Bool]) -> Int {
  couriers.sum(supply => if serves(supply, group) { supply.orders } else { 0 })
}

spec fn orders_in(link: Link, group: [Bool]) -> Int {
  if is_in(group, link.slot) { link.orders } else { 0 }
}

// The orders that are carried in the group's slots that are numbered below `count`.
spec fn carried_in(links: [Link], group: [Bool], count: Int) -> Int {
  if count <= 0 { return 0 }
  at = count - 1
  carried_in(links, group, at) + if is_in(group, at) { carried(links, at) } else { 0 }
}

// The orders that are carried in the group by the couriers who are numbered below `count`.
spec fn carried_by(links: [Link], group: [Bool], count: Int) -> Int {
  links.sum(link => if link.courier < count { orders_in(link, group) } else { 0 })
}

proof fn sum_by_slot(links: [Link], group: [Bool], count: Int) {
  require 0 <= count <= group.size
  claim carried_in(links, group, count)
    == links.sum(link => if link.slot < count { orders_in(link, group) } else { 0 })

  if count > 0 { sum_by_slot(links, group, count - 1) }
}

proof fn offers_limit_orders(couriers: [Supply], links: [Link], group: [Bool], count: Int) {
  require 0 <= count <= couriers.size and is_schedule(couriers, links)
  claim carried_by(links, group, count) <= offered_to(couriers[..count], group)

  if count > 0 { offers_limit_orders(couriers, links, group, count - 1) }
}

proof fn all_offers_are_used(
  couriers: [Supply],
  links: [Link],
  spare: [Size],
  group: [Bool],
  count: Int,
) {
  require 0 <= count <= couriers.size and spare.size == couriers.size
  require is_schedule(couriers, links) and is_bottleneck(group, couriers, links, spare)
  require every courier, supply in couriers {
    load(links, courier) + spare[courier] == supply.orders
  }

  claim carried_by(links, group, count) == offered_to(couriers[..count], group)

  if count > 0 {
    all_offers_are_used(couriers, links, spare, group, count - 1)
  }
}

proof fn one_gains(
  links: [Link],
  other: [Link],
  group: [Bool],
  slot: Int,
  orders: Int,
  count: Int,
) {
  require 0 <= count <= group.size
  require is_in(group, slot) and matching.gained(links, other, slot, orders)
  claim carried_in(other, group, count)
    == carried_in(links, group, count) + if slot < count { orders } else { 0 }

  if count > 0 { one_gains(links, other, group, slot, orders, count - 1) }
}

proof fn none_loses(links: [Link], other: [Link], group: [Bool], count: Int) {
  require 0 <= count <= group.size and drops_no_orders(links, other)

  spec gain = carried_in(other, group, count) - carried_in(links, group, count)
  claim gain >= 0
  claim every rival in 0..count {
    if is_in(group, rival) { carried(other, rival) - carried(links, rival) <= gain }
  }

  if count > 0 { none_loses(links, other, group, count - 1) }
}
