// Finds the augmenting paths of a matching, as Dinic's algorithm does: one survey finds how far
// each slot and supply is from spare time, and then serves for many shortest paths.
//
// This only proposes paths, so a mistake here can't overload a supply. What's proved here is that
// it leaves no room unused: it only gives up on a slot that's in a bottleneck.
import ./matching { Bottleneck, Link, Supply }
import ./room { is_bottleneck, is_in, offered_to, serves }

// The supply of the link `giver` passes some of its orders to the supply `taker`.
pub data Handover { giver: Size, taker: Size }

// The first handover's taker has time to spare. Each handover frees the next one's taker, and the
// last frees the supply `target`, which carries the new orders.
pub data AugmentingPath { handovers: List<Handover> = [], target: Size }

// Links or supplies, by their positions in the matching's lists.
type Links = List<Size>
type Supplies = List<Size>

pub type PathFinder {
  slot_supplies: List<Supplies>,  // by slot, those that can serve it
  slot_links: List<Links>,
  supply_links: List<Links> = [],

  // How many handovers from spare time the last survey found each slot and supply to be.
  slot_levels: List<Int>,
  supply_levels: List<Int> = [],

  // How many of each slot's supplies, and of each supply's links, aren't yet known to be used up.
  takers_left: List<Size>,
  givers_left: List<Size> = [],
}
  claim @slot_levels.size == @slot_supplies.size and @slot_links.size == @slot_supplies.size
  claim @supply_levels.size == @supply_links.size

const unreached = -1

// Whether it has each of these supplies and links under their slots.
pub spec fn PathFinder.knows(self, supplies: [Supply], links: [Link]) -> Bool {
  @supply_links.size == supplies.size
    and (every number, supply in supplies {
      every slot in supply.slots {
        slot < @slot_supplies.size and @slot_supplies[slot].has(number)
      }
    })
    and every at, link in links {
      link.slot < @slot_links.size and @slot_links[link.slot].has(at)
    }
}

// The slots that the last survey didn't reach.
pub spec fn PathFinder.cut_off(self) -> [Bool] { @slot_levels.map(level => level == unreached) }

pub fn PathFinder.new(slot_count: Size) -> PathFinder {
  claim result.knows([], [])

  empty = List.filled(slot_count, List<Size>())
  PathFinder {
    slot_supplies: empty,
    slot_links: empty,
    slot_levels: List.filled(slot_count, unreached),
    takers_left: List.filled(slot_count, 0),
  }
}

pub fn PathFinder.add_supply(edit self, slots: [Size]) {
  claim @supply_links.size == (old @supply_links).size + 1 and @slot_links == old @slot_links
  claim @slot_supplies.size == (old @slot_supplies).size
  claim every slot in slots {
    slot < @slot_supplies.size and @slot_supplies[slot].has((old @supply_links).size)
  }

  claim every slot, before in old @slot_supplies {
    every supply in before { @slot_supplies[slot].has(supply) }
  }

  for slot in slots { @slot_supplies[slot].push(@supply_links.size) }
  @supply_links.push([])
  @supply_levels.push(unreached)
  @givers_left.push(0)
}

pub fn PathFinder.add_link(edit self, at: Size, link: Link) {
  @slot_links[link.slot].push(at)
  @supply_links[link.supply].push(at)
}

pub fn PathFinder.find_link(self, links: [Link], supply: Size, slot: Size) -> Size? {
  claim if result is some(at) {
    at < links.size and links[at].supply == supply and links[at].slot == slot
  }

  @supply_links[supply].first_where(at => links[at].supply == supply and links[at].slot == slot)
}

// Whether the last survey found no way to any slot that has orders left.
pub fn PathFinder.has_cut_off(self, left: [Size]) -> Bool {
  claim result == every slot, orders in left { orders == 0 or is_in(@cut_off(), slot) }

  for slot, orders in left {
    if orders > 0 and @slot_levels[slot] != unreached { return false }
  }

  true
}

// Returns a path to this slot, unless the last survey's are used up. `spare` is by supply.
pub fn PathFinder.follow(edit self, links: [Link], spare: [Size], slot: Size) -> AugmentingPath? {
  claim @slot_supplies == old @slot_supplies and @slot_links == old @slot_links
  claim @supply_links == old @supply_links

  level = @slot_levels[slot]
  while @takers_left[slot] > 0 {
    taker = @slot_supplies[slot][@takers_left[slot] - 1]
    if @supply_levels[taker] == level {
      if spare[taker] > 0 { return AugmentingPath { target: taker } }

      while @givers_left[taker] > 0 {
        giver = @supply_links[taker][@givers_left[taker] - 1]

        // allow(may-not-terminate): each call is a step nearer to where the survey began.
        if links[giver].orders > 0
            and @slot_levels[links[giver].slot] == level - 1
            and @follow(links, spare, links[giver].slot) is some(relief) {
          return relief.extended(giver, taker)
        }

        @givers_left[taker] -= 1
      }
    }

    @takers_left[slot] -= 1
  }

  none
}

fn AugmentingPath.extended(take self, giver: Size, target: Size) -> AugmentingPath {
  @handovers.push(Handover { giver, taker: @target })
  @target = target
  self
}

// A breadth-first search, outward from the supplies that have time to spare.
pub fn PathFinder.survey(edit self, supplies: [Supply], links: [Link], spare: [Size]) {
  proved require @knows(supplies, links) and spare.size == supplies.size
  proved require every link in links { link.supply < supplies.size }
  claim is_bottleneck(@cut_off(), supplies, links, spare)

  @slot_levels.fill(unreached)
  @supply_levels.fill(unreached)
  @takers_left.fill(0)
  @givers_left.fill(0)

  var helpers = List<Size>(), level: Size = 0
  for supply, orders in spare {
    if orders > 0 {
      @supply_levels[supply] = 0
      helpers.push(supply)
    }
  }

  while not helpers.is_empty() {
    // Help has spread wherever it can, except from `helpers`. So when they run out, the slots that
    // it hasn't reached are a bottleneck.
    invariant every supply, orders in spare { orders == 0 or @reached_supply(supply) }
    invariant every number, supply in supplies {
      if @reached_supply(number) and not helpers.has(number) {
        every slot in supply.slots { @reached_slot(slot) }
      }
    }

    invariant every link in links {
      if @reached_slot(link.slot) and link.orders > 0 { @reached_supply(link.supply) }
    }

    slots = @reach_slots(helpers, supplies, level)
    level += 1
    helpers = @reach_supplies(slots, links, level)
  }
}

spec fn PathFinder.reached_slot(self, slot: Int) -> Bool {
  0 <= slot < @slot_levels.size and @slot_levels[slot] != unreached
}

spec fn PathFinder.reached_supply(self, supply: Int) -> Bool {
  0 <= supply < @supply_levels.size and @supply_levels[supply] != unreached
}

// Gives this level to the slots that these supplies serve and that had none, and returns those.
fn PathFinder.reach_slots(
  edit self,
  helpers: [Size],
  supplies: [Supply],
  level: Size,
) -> List<Size> {
  claim every slot: Size {
    @reached_slot(slot) == ((old self).reached_slot(slot) or result.has(slot))
  }

  claim every helper in helpers {
    helper < supplies.size and every slot in supplies[helper].slots { @reached_slot(slot) }
  }

  var reached = List<Size>()
  for helper in helpers {
    for slot in supplies[helper].slots {
      if @slot_levels[slot] != unreached { continue }
      @slot_levels[slot] = level
      @takers_left[slot] = @slot_supplies[slot].size
      reached.push(slot)
    }
  }

  reached
}

// The same, for the supplies that carry these slots' orders.
fn PathFinder.reach_supplies(edit self, slots: [Size], links: [Link], level: Size) -> List<Size> {
  claim every supply: Size {
    @reached_supply(supply) == ((old self).reached_supply(supply) or result.has(supply))
  }

  claim every slot in slots {
    slot < @slot_links.size and every at in @slot_links[slot] {
      at < links.size and (links[at].orders == 0 or @reached_supply(links[at].supply))
    }
  }

  var reached = List<Size>()
  for slot in slots {
    for giver in @slot_links[slot] {
      Link { supply, orders, .. } = links[giver]
      if orders == 0 or @supply_levels[supply] != unreached { continue }
      @supply_levels[supply] = level
      @givers_left[supply] = @supply_links[supply].size
      reached.push(supply)
    }
  }

  reached
}

// Returns this slot, and those that are cut off and are joined to it by supplies.
pub fn PathFinder.bottleneck_around(self, supplies: [Supply], slot: Size) -> Bottleneck {
  proved require @knows(supplies, [])
  claim offered_to(supplies, result.slots) <= result.offered

  var slots = List.filled(@slot_links.size, false), pending: List<Size> = [slot]
  var is_found = List.filled(supplies.size, false)
  slots[slot] = true
  while pending.pop() is some(here) {
    invariant @has_found(slots, pending, is_found, except: -1)

    for done, supply in @slot_supplies[here] {
      invariant @has_found(slots, pending, is_found, except: here)
      invariant every other in @slot_supplies[here][..done] { is_in(is_found, other) }

      if replace(edit is_found[supply], true) { continue }
      for there in supplies[supply].slots {
        if slots[there] or @slot_levels[there] != unreached { continue }
        slots[there] = true
        pending.push(there)
      }
    }
  }

  var offered: Size = 0
  for number, supply in supplies {
    invariant offered_to(supplies[..number], slots) <= offered

    if is_found[number] { offered += supply.orders }
  }

  Bottleneck { slots, offered }
}

// Whether every supply of these slots is found, apart from those of the slots that are to come.
spec fn PathFinder.has_found(
  self,
  slots: [Bool],
  pending: [Size],
  is_found: [Bool],
  except: Int,
) -> Bool {
  every slot, supplies in @slot_supplies {
    if is_in(slots, slot) and slot != except and not pending.has(slot) {
      every supply in supplies { is_in(is_found, supply) }
    }
  }
}

// Returns these slots, and all those whose orders take up a supply that could help one of them,
// directly or by relieving another.
pub fn PathFinder.rivals(self, links: [Link], slots: [Size]) -> Set<Size> {
  claim every slot in slots { result.has(slot) }

  var rivals = Set.of(slots), pending = copy slots
  var is_tried = List.filled(@supply_links.size, false)
  while pending.pop() is some(here) {
    for supply in @slot_supplies[here] {
      if replace(edit is_tried[supply], true) { continue }
      for busy in @supply_links[supply] {
        there = links[busy].slot
        if links[busy].orders > 0 and not rivals.has(there) {
          rivals.add(there)
          pending.push(there)
        }
      }
    }
  }

  rivals
}
