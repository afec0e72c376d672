// Matches orders to supplies, as a flow that grows along shortest augmenting paths.
// A wave asks for more room, so the flow is extended, and never solved afresh.
//
// Orders come in slots, each of which is one neighborhood in one period. They're carried by
// supplies, each of which is one of a courier's shifts, or else that courier's free hours.
// Slots and supplies are numbered from 0, and orders may be in any unit.
import ./paths { AugmentingPath, Handover, PathFinder }
import ./room { is_bottleneck, is_in, offered_to }

// How many orders one supply can carry in all, and where.
pub data Supply { orders: Size, slots: List<Size> }

// The orders that one supply carries in one slot. Most offers are never used, so a link is only
// made when it's first needed.
pub data Link { supply: Size, slot: Size, orders: Size = 0 }

// A group of slots whose orders once didn't all fit, and all that their supplies can carry.
pub data Bottleneck { slots: List<Bool>, offered: Size }

pub type Matching {
  pub readonly supplies: List<Supply> = [],
  pub readonly links: List<Link> = [],
  pub readonly bottlenecks: List<Bottleneck> = [],
  spare: List<Size> = [],  // by supply
  finder: PathFinder,
}
  // A supply only carries orders in its own slots.
  claim every link in @links {
    link.supply < @supplies.size and @supplies[link.supply].slots.has(link.slot)
  }

  // A supply never carries more than it offers, since what's spare can't be negative.
  claim @spare.size == @supplies.size
  claim every number, supply in @supplies { load(@links, number) + @spare[number] == supply.orders }

  // The search can reach every supply, from each of its slots.
  claim @finder.knows(@supplies, @links)

  // A bottleneck leaves out no supply that could serve it.
  claim every bottleneck in @bottlenecks {
    offered_to(@supplies, bottleneck.slots) <= bottleneck.offered
  }

pub spec fn Matching.lacks_room_in_slot(self, slot: Int, orders: Int) -> Bool {
  room.lacks_room_in_slot(@supplies, @links, slot, orders)
}

pub spec fn Matching.lacks_room_across_slots(self, orders: [Int]) -> Bool {
  room.lacks_room_across_slots(@supplies, @links, orders)
}

pub spec fn load(links: [Link], supply: Int) -> Int {
  links.sum(link => if link.supply == supply { link.orders } else { 0 })
}

// How many of a slot's orders have a supply.
pub spec fn carried(links: [Link], slot: Int) -> Int {
  links.sum(link => if link.slot == slot { link.orders } else { 0 })
}

// Whether one slot has `orders` more carried than before, and all others have as many.
pub spec fn gained(before: [Link], after: [Link], slot: Int, orders: Int) -> Bool {
  every other: Int {
    carried(after, other) == carried(before, other) + if other == slot { orders } else { 0 }
  }
}

// Whether each slot has that many more orders carried than before.
pub spec fn all_gained(before: [Link], after: [Link], orders: [Size]) -> Bool {
  every slot: Int {
    carried(after, slot) == carried(before, slot) + (orders.get(slot) else 0)
  }
}

// Whether these have as many orders in each slot, counting those that have no supply.
pub spec fn add_up_alike(links: [Link], left: [Size], other: [Link], other_left: [Size]) -> Bool {
  left.size == other_left.size and every slot: Int {
    carried(links, slot) + (left.get(slot) else 0)
      == carried(other, slot) + (other_left.get(slot) else 0)
  }
}

pub fn Matching.new(slot_count: Size) -> Matching {
  claim result.supplies.is_empty() and result.links.is_empty()

  Matching { finder: PathFinder(slot_count) }
}

pub fn Matching.add_supply(edit self, take supply: Supply) {
  claim @supplies == old @supplies + [old supply]
  claim every other: Int { carried(@links, other) == carried(old @links, other) }

  for edit bottleneck in @bottlenecks {
    if supply.slots.any(slot => bottleneck.slots[slot]) { bottleneck.offered += supply.orders }
  }

  @finder.add_supply(supply.slots)
  @spare.push(supply.orders)
  @supplies.push(supply)
}

// Finds supplies for as many as possible of each slot's further orders, and leaves the rest in
// `left`. Orders that already have a supply may get a different one, but are never dropped.
pub fn Matching.carry_most(edit self, edit left: [Size]) {
  claim @supplies == old @supplies and add_up_alike(@links, left, old @links, old left)
  claim every slot, orders in left {
    orders <= (old left)[slot] and (orders == 0 or @lacks_room_in_slot(slot, 1))
  }

  loop {
    for slot in 0..left.size { left[slot] -= @fill(slot, left[slot]) }
    if left.all(orders => orders == 0) { return }
    @finder.survey(@supplies, @links, @spare)
    if @finder.has_cut_off(left) {
      proof room.a_bottleneck_has_no_room(@supplies, @links, @spare, @finder.cut_off())
      return
    }
  }
}

// Changes the orders in `extra`, which are being carried on trial, to as many as possible of those
// in `wanted`. If that isn't all of them, it records the bottlenecks that were in the way.
pub fn Matching.try_instead(edit self, edit extra: [Size], wanted: [Size]) -> Bool {
  proved require wanted.size == extra.size
  proved require every slot, orders in extra { orders <= carried(@links, slot) }
  claim @supplies == old @supplies and add_up_alike(@links, old extra, old @links, extra)
  claim if result { extra == wanted }

  var left = List.filled_by(extra.size, slot => Size(max(wanted[slot] - extra[slot], 0)))
  @stop_carrying(List.filled_by(extra.size, slot => Size(max(extra[slot] - wanted[slot], 0))))
  @carry_most(edit left)
  for slot, rest in left { extra[slot] = wanted[slot] - rest }
  if left.all(rest => rest == 0) { return true }

  known = @bottlenecks.size
  for slot, rest in left {
    if rest > 0 and not @bottlenecks[known..].any(bottleneck => bottleneck.slots[slot]) {
      @bottlenecks.push(@finder.bottleneck_around(@supplies, slot))
    }
  }

  false
}

// How many orders have a supply, in each of the first `slot_count` slots.
pub fn Matching.carried_by_slot(self, slot_count: Size) -> List<Size> {
  claim result.size == slot_count
    and every slot, orders in result { orders == carried(@links, slot) }

  var totals = List.filled(slot_count, Size(0))
  for link in @links { totals[link.slot] += link.orders }
  totals
}

// These slots, and those that compete with any of them for supplies.
pub fn Matching.rivals(self, slots: [Size]) -> Set<Size> {
  claim every slot in slots { result.has(slot) }

  @finder.rivals(@links, slots)
}

// Carries up to `wanted` more orders along the last survey's paths, and returns how many.
fn Matching.fill(edit self, slot: Size, wanted: Size) -> Size {
  claim result <= wanted and gained(old @links, @links, slot, result)
  claim @supplies == old @supplies

  var left: Size = wanted
  while left > 0 and @finder.follow(@links, @spare, slot) is some(path) {
    left -= @augment(slot, path, min(left, @room_along(path)))
  }

  wanted - left
}

fn Matching.stop_carrying(edit self, orders: [Size]) {
  proved require every slot, count in orders { count <= carried(@links, slot) }
  claim all_gained(@links, old @links, orders)
  claim @supplies == old @supplies

  var left = copy orders
  for at in 0..@links.size {
    invariant left.size == orders.size and every slot: Int {
      carried(@links, slot) - (left.get(slot) else 0)
        == carried(old @links, slot) - (orders.get(slot) else 0)
    }

    invariant every slot, count in left { count <= carried(@links[at..], slot) }

    slot = @links[at].slot
    freed = min(left[slot], @links[at].orders)
    @adjust(at, -freed)
    left[slot] -= freed
  }
}

fn Matching.room_along(self, path: AugmentingPath) -> Size {
  var most: Size = @spare[path.handovers.first()?.taker else path.target]
  for handover in path.handovers { most = min(most, @links[handover.giver].orders) }
  most
}

// Each step moves only what fits, so the claims don't depend on the search being right.
fn Matching.augment(edit self, slot: Size, path: AugmentingPath, wanted: Size) -> Size {
  claim result <= wanted and gained(old @links, @links, slot, result)
  claim @supplies == old @supplies

  for handover in path.handovers {
    invariant every other: Int { carried(@links, other) == carried(old @links, other) }

    @hand_over(handover, wanted)
  }

  added = min(wanted, @spare[path.target])
  @adjust(@link_between(path.target, slot), added)
  added
}

fn Matching.hand_over(edit self, handover: Handover, wanted: Size) {
  taker = @link_between(handover.taker, @links[handover.giver].slot)
  moved = min(wanted, min(@links[handover.giver].orders, @spare[handover.taker]))
  @adjust(handover.giver, -moved)
  @adjust(taker, moved)
}

fn Matching.link_between(edit self, supply: Size, slot: Size) -> Size {
  claim result < @links.size and @links[result].supply == supply and @links[result].slot == slot
  claim @links == old @links or @links == old @links + [Link { supply, slot }]
  claim @supplies == old @supplies and @spare == old @spare

  if @finder.find_link(@links, supply, slot) is some(link) { return link }
  if not @supplies[supply].slots.has(slot) { panic("a path only uses what was offered") }
  @finder.add_link(@links.size, Link { supply, slot })
  @links.push(Link { supply, slot })
  @links.size - 1
}

fn Matching.adjust(edit self, link: Size, change: Int) {
  proved require -@links[link].orders <= change <= @spare[@links[link].supply]
  claim gained(old @links, @links, @links[link].slot, change)

  @links[link].orders += change
  @spare[@links[link].supply] -= change
}
