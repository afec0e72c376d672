// Matches orders to couriers, as a flow that grows along shortest augmenting paths.
// A wave asks for room a little at a time, so the flow is extended, and never solved afresh.
//
// Orders come in slots, each of which is a place and a time that a courier may offer to serve.
// Slots and couriers are numbered from 0, and orders may be in any unit.
import ./paths { AugmentingPath, Handover, PathFinder }
import ./room { has_link, is_bottleneck, is_in }

// How many orders one courier can carry in all, and where.
pub data Supply { orders: Size, slots: List<Size> }

// The orders that one courier carries in one slot.
pub data Link { courier: Size, slot: Size, orders: Size = 0 }

pub type Matching {
  pub readonly couriers: List<Supply> = [],
  pub readonly links: List<Link> = [],
  spare: List<Size> = [],  // by courier
  finder: PathFinder,

  // By slot, the most room that it can still have. Room only shrinks until a courier is
  // added, so one search that fails saves all of that slot's rivals from making another.
  most_room: List<Size>,
}
  // A courier only carries orders where they offered to go.
  claim every link in @links {
    link.courier < @couriers.size and @couriers[link.courier].slots.has(link.slot)
  }

  // A courier never carries more than they offered, since what's spare can't be negative.
  claim @spare.size == @couriers.size
  claim every courier, supply in @couriers {
    load(@links, courier) + @spare[courier] == supply.orders
  }

  // The search can reach every courier, wherever they offered to go.
  claim @finder.knows(@links, @couriers.size)
  claim every courier, supply in @couriers {
    every place in supply.slots { has_link(@links, courier, place) }
  }

pub spec fn Matching.lacks_room(self, slot: Int, orders: Int) -> Bool {
  room.lacks_room(@couriers, @links, slot, orders)
}

// Whether `most_room` is right. This isn't a claim on the type, since `release` alone can break it.
pub spec fn Matching.knows_its_limits(self) -> Bool {
  every at, limit in @most_room { limit == Size.largest() or @lacks_room(at, limit + 1) }
}

spec fn Matching.is_stuck_at(self, slot: Size) -> Bool {
  is_in(@finder.cut_off(), slot) and is_bottleneck(@finder.cut_off(), @links, @spare)
}

pub spec fn load(links: [Link], courier: Int) -> Int {
  links.sum(link => if link.courier == courier { link.orders } else { 0 })
}

// How many of a slot's orders have a courier.
pub spec fn carried(links: [Link], slot: Int) -> Int {
  links.sum(link => if link.slot == slot { link.orders } else { 0 })
}

// Whether one slot has `orders` more carried than before, and all others have as many.
pub spec fn gained(before: [Link], after: [Link], slot: Int, orders: Int) -> Bool {
  every other: Int {
    carried(after, other) == carried(before, other) + if other == slot { orders } else { 0 }
  }
}

pub fn Matching.new(slot_count: Size) -> Matching {
  claim result.couriers.is_empty() and result.links.is_empty()
  claim result.knows_its_limits()

  Matching { finder: PathFinder(slot_count), most_room: List.filled(slot_count, Size.largest()) }
}

pub fn Matching.add_courier(edit self, take supply: Supply) {
  claim @couriers == old @couriers + [old supply] and @knows_its_limits()
  claim every other: Int { carried(@links, other) == carried(old @links, other) }

  courier = @couriers.size
  @finder.add_courier(@links.size, supply.slots)
  for slot in supply.slots { @links.push(Link { courier, slot }) }
  @spare.push(supply.orders)
  @couriers.push(supply)
  for edit limit in @most_room { limit = Size.largest() }
}

// Finds couriers for as many as possible of `wanted` more orders, and returns how many that is.
// Orders that already have a courier may get a different one, but are never dropped.
pub fn Matching.carry_up_to(edit self, slot: Size, wanted: Size) -> Size {
  claim result <= wanted and gained(old @links, @links, slot, result)
  claim @couriers == old @couriers
  claim if (old self).knows_its_limits() {
    @knows_its_limits() and (result == wanted or @lacks_room(slot, 1))
  }

  if @most_room[slot] == 0 { return 0 }
  found = @fill(slot, wanted)
  if found < wanted {
    proof room.a_bottleneck_limits_room(
      @couriers,
      @links,
      @links,
      @spare,
      @finder.cut_off(),
      slot,
      0,
    )
    @limit_rivals(slot, 0)
  }

  found
}

// Finds couriers for all of these further orders, or else for none of them.
pub fn Matching.carry_all(edit self, slot: Size, orders: Size) -> Bool {
  claim gained(old @links, @links, slot, if result { orders } else { 0 })
  claim @couriers == old @couriers
  claim if (old self).knows_its_limits() {
    @knows_its_limits() and (result or @lacks_room(slot, orders))
  }

  if @most_room[slot] < orders { return false }
  found = @fill(slot, orders)
  if found == orders { return true }

  // They have no room now, so they'll only have what's released.
  proof room.a_bottleneck_limits_room(
    @couriers,
    old @links,
    @links,
    @spare,
    @finder.cut_off(),
    slot,
    found,
  )
  @limit_rivals(slot, found)
  @release(slot, found)
  false
}

// How many more orders one path could bring to this slot. Other paths may have more room.
pub fn Matching.room_on_one_path(edit self, slot: Size) -> Size {
  claim @links == old @links and @couriers == old @couriers
  claim if (old self).knows_its_limits() { @knows_its_limits() }

  if @most_room[slot] == 0 { return 0 }
  path = @finder.find(@links, @spare, slot) else return 0
  @room_along(path)
}

// The slots that compete with this one for couriers, including itself.
pub fn Matching.rivals(self, slot: Size) -> List<Size> { @finder.rivals(@links, slot) }

fn Matching.limit_rivals(edit self, slot: Size, most: Size) {
  proved require @is_stuck_at(slot)
  claim @most_room.size == (old @most_room).size
  claim every at, limit in @most_room {
    limit == (old @most_room)[at] or (limit == most and is_in(@finder.cut_off(), at))
  }

  for rival in @rivals(slot) { @most_room[rival] = min(@most_room[rival], most) }
}

fn Matching.fill(edit self, slot: Size, wanted: Size) -> Size {
  claim result <= wanted and gained(old @links, @links, slot, result)
  claim @couriers == old @couriers
  claim result == wanted or @is_stuck_at(slot)

  var left: Size = wanted
  while left > 0 and @finder.find(@links, @spare, slot) is some(path) {
    left -= @augment(slot, path, min(left, @room_along(path)))
  }

  wanted - left
}

fn Matching.release(edit self, slot: Size, orders: Size) {
  proved require orders <= carried(@links, slot)
  claim gained(old @links, @links, slot, -orders)
  claim @couriers == old @couriers

  var left: Size = orders
  for at in 0..@links.size {
    invariant gained(old @links, @links, slot, left - orders)
    invariant left <= carried(@links[at..], slot)

    if left == 0 { break }
    if @links[at].slot != slot { continue }
    freed = min(left, @links[at].orders)
    @adjust(at, -freed)
    left -= freed
  }
}

fn Matching.room_along(self, path: AugmentingPath) -> Size {
  var most: Size = @spare_of(path.handovers.first()?.taker else path.target)
  for handover in path.handovers { most = min(most, @links[handover.giver].orders) }
  most
}

// Each step moves only what fits, so the claims don't depend on the search being right.
fn Matching.augment(edit self, slot: Size, path: AugmentingPath, wanted: Size) -> Size {
  require @links[path.target].slot == slot
  claim result <= wanted and gained(old @links, @links, slot, result)
  claim @couriers == old @couriers

  for handover in path.handovers {
    invariant every other: Int { carried(@links, other) == carried(old @links, other) }

    @hand_over(handover, wanted)
  }

  added = min(wanted, @spare_of(path.target))
  @adjust(path.target, added)
  added
}

fn Matching.hand_over(edit self, handover: Handover, wanted: Size) {
  require @links[handover.giver].slot == @links[handover.taker].slot

  moved = min(wanted, min(@links[handover.giver].orders, @spare_of(handover.taker)))
  @adjust(handover.giver, -moved)
  @adjust(handover.taker, moved)
}

fn Matching.adjust(edit self, link: Size, change: Int) {
  proved require -@links[link].orders <= change <= @spare_of(link)
  claim gained(old @links, @links, @links[link].slot, change)

  @links[link].orders += change
  @spare[@links[link].courier] -= change
}

fn Matching.spare_of(self, link: Size) -> Size { @spare[@links[link].courier] }
