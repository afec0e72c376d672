// Finds the augmenting paths of a matching, as Dinic's algorithm does: one survey finds how far
// each slot and courier is from spare time, and then serves for many shortest paths.
//
// This only proposes paths, so a mistake here can't overload a courier. What's proved here is that
// it leaves no room unused: it only gives up on a slot that's in a bottleneck.
import ./matching { Bottleneck, Link, Supply }
import ./room { is_bottleneck, is_in, offered_to, serves }

// The courier of the link `giver` passes some of its orders to the courier `taker`.
pub data Handover { giver: Size, taker: Size }

// The first handover's taker has time to spare. Each handover frees the next one's taker, and the
// last frees the courier `target`, who carries the new orders.
pub data AugmentingPath { handovers: List<Handover> = [], target: Size }

// Links or couriers, by their positions in the matching's lists.
type Links = List<Size>
type Couriers = List<Size>

pub type PathFinder {
  slot_couriers: List<Couriers>,  // by slot: who offered to serve it
  slot_links: List<Links>,
  courier_links: List<Links> = [],

  // How many handovers from spare time the last survey found each slot and courier to be.
  slot_levels: List<Int>,
  courier_levels: List<Int> = [],

  // How many of each slot's couriers, and of each courier's links, aren't yet known to be used up.
  takers_left: List<Size>,
  givers_left: List<Size> = [],
}
  claim @slot_levels.size == @slot_couriers.size and @slot_links.size == @slot_couriers.size
  claim @courier_levels.size == @courier_links.size

const unreached = -1

// Whether it has each of these couriers and links under their slots.
pub spec fn PathFinder.knows(self, couriers: [Supply], links: [Link]) -> Bool {
  @courier_links.size == couriers.size
    and (every courier, supply in couriers {
      every slot in supply.slots {
        slot < @slot_couriers.size and @slot_couriers[slot].has(courier)
      }
    })
    and every at, link in links {
      link.slot < @slot_links.size and @slot_links[link.slot].has(at)
    }
}

// The slots that the last survey didn't reach.
pub spec fn PathFinder.cut_off(self) -> [Bool] { @slot_levels.map(level => level == unreached) }

pub fn PathFinder.new(slot_count: Size) -> PathFinder {
  claim result.knows([], [])

  empty = List.filled(slot_count, List<Size>())
  PathFinder {
    slot_couriers: empty,
    slot_links: empty,
    slot_levels: List.filled(slot_count, unreached),
    takers_left: List.filled(slot_count, 0),
  }
}

pub fn PathFinder.add_courier(edit self, slots: [Size]) {
  claim @courier_links.size == (old @courier_links).size + 1 and @slot_links == old @slot_links
  claim @slot_couriers.size == (old @slot_couriers).size
  claim every slot in slots {
    slot < @slot_couriers.size and @slot_couriers[slot].has((old @courier_links).size)
  }

  claim every slot, before in old @slot_couriers {
    every courier in before { @slot_couriers[slot].has(courier) }
  }

  for slot in slots { @slot_couriers[slot].push(@courier_links.size) }
  @courier_links.push([])
  @courier_levels.push(unreached)
  @givers_left.push(0)
}

pub fn PathFinder.add_link(edit self, at: Size, link: Link) {
  @slot_links[link.slot].push(at)
  @courier_links[link.courier].push(at)
}

pub fn PathFinder.find_link(self, links: [Link], courier: Size, slot: Size) -> Size? {
  claim if result is some(at) {
    at < links.size and links[at].courier == courier and links[at].slot == slot
  }

  @courier_links[courier].first_where(at => links[at].courier == courier and links[at].slot == slot)
}

// Whether the last survey found no way to any slot that has orders left.
pub fn PathFinder.has_cut_off(self, left: [Size]) -> Bool {
  claim result == every slot, orders in left { orders == 0 or is_in(@cut_off(), slot) }

  for slot, orders in left {
    if orders > 0 and @slot_levels[slot] != unreached { return false }
  }

  true
}

// Returns a path to this slot, unless the last survey's are used up. `spare` is by courier.
pub fn PathFinder.follow(edit self, links: [Link], spare: [Size], slot: Size) -> AugmentingPath? {
  claim @slot_couriers == old @slot_couriers and @slot_links == old @slot_links
  claim @courier_links == old @courier_links

  level = @slot_levels[slot]
  while @takers_left[slot] > 0 {
    taker = @slot_couriers[slot][@takers_left[slot] - 1]
    if @courier_levels[taker] == level {
      if spare[taker] > 0 { return AugmentingPath { target: taker } }

      while @givers_left[taker] > 0 {
        giver = @courier_links[taker][@givers_left[taker] - 1]

        // allow(may-not-terminate): each call is a step nearer to where the survey began.
        if links[giver].orders > 0
            and @slot_levels[links[giver].slot] == level - 1
            and @follow(links, spare, links[giver].slot) is some(relief) {
          return relief.extended(giver, taker)
        }

        @givers_left[taker] -= 1
      }
    }

    @takers_left[slot] -= 1
  }

  none
}

fn AugmentingPath.extended(take self, giver: Size, target: Size) -> AugmentingPath {
  @handovers.push(Handover { giver, taker: @target })
  @target = target
  self
}

// A breadth-first search, outward from the couriers who have time to spare.
pub fn PathFinder.survey(edit self, couriers: [Supply], links: [Link], spare: [Size]) {
  proved require @knows(couriers, links) and spare.size == couriers.size
  proved require every link in links { link.courier < couriers.size }
  claim is_bottleneck(@cut_off(), couriers, links, spare)

  @slot_levels.fill(unreached)
  @courier_levels.fill(unreached)
  @takers_left.fill(0)
  @givers_left.fill(0)

  var helpers = List<Size>(), level: Size = 0
  for courier, orders in spare {
    if orders > 0 {
      @courier_levels[courier] = 0
      helpers.push(courier)
    }
  }

  while not helpers.is_empty() {
    // Help has spread wherever it can, except from `helpers`. So when they run out, the slots that
    // it hasn't reached are a bottleneck.
    invariant every courier, orders in spare { orders == 0 or @reached_courier(courier) }
    invariant every courier, supply in couriers {
      if @reached_courier(courier) and not helpers.has(courier) {
        every slot in supply.slots { @reached_slot(slot) }
      }
    }

    invariant every link in links {
      if @reached_slot(link.slot) and link.orders > 0 { @reached_courier(link.courier) }
    }

    slots = @reach_slots(helpers, couriers, level)
    level += 1
    helpers = @reach_couriers(slots, links, level)
  }
}

spec fn PathFinder.reached_slot(self, slot: Int) -> Bool {
  0 <= slot < @slot_levels.size and @slot_levels[slot] != unreached
}

spec fn PathFinder.reached_courier(self, courier: Int) -> Bool {
  0 <= courier < @courier_levels.size and @courier_levels[courier] != unreached
}

// Gives this level to the slots that these couriers serve and that had none, and returns those.
fn PathFinder.reach_slots(
  edit self,
  helpers: [Size],
  couriers: [Supply],
  level: Size,
) -> List<Size> {
  claim every slot: Size {
    @reached_slot(slot) == ((old self).reached_slot(slot) or result.has(slot))
  }

  claim every helper in helpers {
    helper < couriers.size and every slot in couriers[helper].slots { @reached_slot(slot) }
  }

  var reached = List<Size>()
  for helper in helpers {
    for slot in couriers[helper].slots {
      if @slot_levels[slot] != unreached { continue }
      @slot_levels[slot] = level
      @takers_left[slot] = @slot_couriers[slot].size
      reached.push(slot)
    }
  }

  reached
}

// The same, for the couriers who carry these slots' orders.
fn PathFinder.reach_couriers(edit self, slots: [Size], links: [Link], level: Size) -> List<Size> {
  claim every courier: Size {
    @reached_courier(courier) == ((old self).reached_courier(courier) or result.has(courier))
  }

  claim every slot in slots {
    slot < @slot_links.size and every at in @slot_links[slot] {
      at < links.size and (links[at].orders == 0 or @reached_courier(links[at].courier))
    }
  }

  var reached = List<Size>()
  for slot in slots {
    for giver in @slot_links[slot] {
      Link { courier, orders, .. } = links[giver]
      if orders == 0 or @courier_levels[courier] != unreached { continue }
      @courier_levels[courier] = level
      @givers_left[courier] = @courier_links[courier].size
      reached.push(courier)
    }
  }

  reached
}

// Returns this slot, and those that are cut off and are joined to it by couriers.
pub fn PathFinder.bottleneck_around(self, couriers: [Supply], slot: Size) -> Bottleneck {
  proved require @knows(couriers, [])
  claim offered_to(couriers, result.slots) <= result.offered

  var slots = List.filled(@slot_links.size, false), pending: List<Size> = [slot]
  var is_found = List.filled(couriers.size, false)
  slots[slot] = true
  while pending.pop() is some(here) {
    invariant @has_found(slots, pending, is_found, except: -1)

    for done, courier in @slot_couriers[here] {
      invariant @has_found(slots, pending, is_found, except: here)
      invariant every other in @slot_couriers[here][..done] { is_in(is_found, other) }

      if replace(edit is_found[courier], true) { continue }
      for there in couriers[courier].slots {
        if slots[there] or @slot_levels[there] != unreached { continue }
        slots[there] = true
        pending.push(there)
      }
    }
  }

  var offered: Size = 0
  for courier, supply in couriers {
    invariant offered_to(couriers[..courier], slots) <= offered

    if is_found[courier] { offered += supply.orders }
  }

  Bottleneck { slots, offered }
}

// Whether every courier of these slots is found, apart from those of the slots that are to come.
spec fn PathFinder.has_found(
  self,
  slots: [Bool],
  pending: [Size],
  is_found: [Bool],
  except: Int,
) -> Bool {
  every slot, couriers in @slot_couriers {
    if is_in(slots, slot) and slot != except and not pending.has(slot) {
      every courier in couriers { is_in(is_found, courier) }
    }
  }
}

// Returns these slots, and all those whose orders take up a courier who could help one of them,
// directly or by relieving another.
pub fn PathFinder.rivals(self, links: [Link], slots: [Size]) -> Set<Size> {
  claim every slot in slots { result.has(slot) }

  var rivals = Set.of(slots), pending = copy slots
  var is_tried = List.filled(@courier_links.size, false)
  while pending.pop() is some(here) {
    for courier in @slot_couriers[here] {
      if replace(edit is_tried[courier], true) { continue }
      for busy in @courier_links[courier] {
        there = links[busy].slot
        if links[busy].orders > 0 and not rivals.has(there) {
          rivals.add(there)
          pending.push(there)
        }
      }
    }
  }

  rivals
}
