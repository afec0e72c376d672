// Finds the augmenting paths of a matching, as Dinic's algorithm does: one survey lists every step
// that leads toward spare time by a shortest way, and then serves for many paths.
//
// This only proposes paths, so a mistake here can't overload a courier. What's proved here is that
// it leaves no room unused: it only gives up on a slot that's in a bottleneck.
import ./matching { Bottleneck, Link, Supply }
import ./room { is_bottleneck, is_in }

// The courier of the link `giver` passes some of its orders to the courier `taker`.
pub data Handover { giver: Size, taker: Size }

// The first handover's taker has time to spare. Each handover frees the next one's taker, and the
// last frees the courier `target`, who carries the new orders.
pub data AugmentingPath { handovers: List<Handover> = [], target: Size }

// Links or couriers, by their positions in the matching's lists.
type Links = List<Size>
type Couriers = List<Size>

pub type PathFinder {
  slot_couriers: List<Couriers>,  // by slot: who offered to serve it
  slot_links: List<Links>,
  courier_links: List<Links> = [],

  // The last survey's steps, less those that have turned out to be used up.
  takers: List<Couriers>,    // by slot: who might carry more of its orders
  givers: List<Links> = [],  // by courier: which orders they might be relieved of
}
  claim @takers.size == @slot_links.size and @takers.size == @slot_couriers.size
  claim @givers.size == @courier_links.size

// Whether it has each of these couriers and links under their slots.
pub spec fn PathFinder.knows(self, couriers: [Supply], links: [Link]) -> Bool {
  @courier_links.size == couriers.size
    and (every courier, supply in couriers {
      every slot in supply.slots {
        slot < @slot_couriers.size and @slot_couriers[slot].has(courier)
      }
    })
    and every at, link in links {
      link.slot < @slot_links.size and @slot_links[link.slot].has(at)
    }
}

// The slots from which the last survey's steps lead nowhere.
pub spec fn PathFinder.cut_off(self) -> [Bool] { @takers.map(steps => steps.is_empty()) }

pub fn PathFinder.new(slot_count: Size) -> PathFinder {
  claim result.knows([], [])

  empty = List.filled(slot_count, List<Size>())
  PathFinder { slot_couriers: empty, slot_links: empty, takers: empty }
}

pub fn PathFinder.add_courier(edit self, slots: [Size]) {
  for slot in slots { @slot_couriers[slot].push(@courier_links.size) }
  @courier_links.push([])
  @givers.push([])
}

pub fn PathFinder.add_link(edit self, at: Size, link: Link) {
  @slot_links[link.slot].push(at)
  @courier_links[link.courier].push(at)
}

pub fn PathFinder.find_link(self, links: [Link], courier: Size, slot: Size) -> Size? {
  claim if result is some(at) {
    at < links.size and links[at].courier == courier and links[at].slot == slot
  }

  @courier_links[courier].first_where(at => links[at].courier == courier and links[at].slot == slot)
}

// Whether the last survey found no way to any slot that has orders left.
pub fn PathFinder.has_cut_off(self, left: [Size]) -> Bool {
  claim result == every slot, orders in left { orders == 0 or is_in(@cut_off(), slot) }

  for slot, orders in left {
    if orders > 0 and not @takers[slot].is_empty() { return false }
  }

  true
}

// Whether each step leads to spare time or to another step, as it does just after a survey.
spec fn PathFinder.has_no_dead_ends(self, links: [Link], spare: [Size]) -> Bool {
  (every steps in @takers {
    every taker in steps { @can_help(spare, taker) }
  })
    and every steps in @givers {
      every giver in steps {
        giver < links.size and links[giver].orders > 0 and @has_help(links[giver].slot)
      }
    }
}

spec fn PathFinder.can_help(self, spare: [Size], courier: Size) -> Bool {
  courier < spare.size
    and courier < @givers.size
    and (spare[courier] > 0 or not @givers[courier].is_empty())
}

spec fn PathFinder.has_help(self, slot: Size) -> Bool {
  slot < @takers.size and not @takers[slot].is_empty()
}

// Returns a path to this slot, unless the last survey's are used up. `spare` is by courier.
pub fn PathFinder.follow(edit self, links: [Link], spare: [Size], slot: Size) -> AugmentingPath? {
  while @takers[slot].last() is some(taker) {
    if spare[taker] > 0 { return AugmentingPath { target: taker } }

    while @givers[taker].last() is some(giver) {
      // allow(may-not-terminate): each call is a step nearer to where the survey began.
      if links[giver].orders > 0 and @follow(links, spare, links[giver].slot) is some(relief) {
        return relief.extended(giver, taker)
      }

      _ = @givers[taker].pop()
    }

    _ = @takers[slot].pop()
  }

  none
}

fn AugmentingPath.extended(take self, giver: Size, target: Size) -> AugmentingPath {
  @handovers.push(Handover { giver, taker: @target })
  @target = target
  self
}

// A breadth-first search, outward from the couriers who have time to spare.
pub fn PathFinder.survey(edit self, couriers: [Supply], links: [Link], spare: [Size]) {
  proved require @knows(couriers, links)
  claim @has_no_dead_ends(links, spare) and is_bottleneck(@cut_off(), couriers, links, spare)

  for edit steps in @takers { steps.clear() }
  for edit steps in @givers { steps.clear() }

  var helpers = List<Size>()
  for courier, orders in spare {
    if orders > 0 { helpers.push(courier) }
  }

  while not helpers.is_empty() {
    slots = offer_help(helpers, couriers, edit @takers)
    helpers = relieve(slots, @slot_links, links, spare, edit @givers)
  }
}

// Records these couriers as the takers of their slots that had none, and returns those slots.
fn offer_help(helpers: [Size], couriers: [Supply], edit takers: [Couriers]) -> List<Size> {
  is_new = takers.map(found => found.is_empty())
  var reached = List<Size>()
  for helper in helpers {
    for slot in couriers[helper].slots {
      if not is_new[slot] { continue }
      if takers[slot].is_empty() { reached.push(slot) }
      takers[slot].push(helper)
    }
  }

  reached
}

// Records these slots' orders as the givers of their busy couriers who had none, and returns those
// couriers.
fn relieve(
  slots: [Size],
  slot_links: [Links],
  links: [Link],
  spare: [Size],
  edit givers: [Links],
) -> List<Size> {
  is_new = givers.map(found => found.is_empty())
  var reached = List<Size>()
  for slot in slots {
    for giver in slot_links[slot] {
      Link { courier, orders, .. } = links[giver]
      if orders == 0 or spare[courier] > 0 or not is_new[courier] { continue }
      if givers[courier].is_empty() { reached.push(courier) }
      givers[courier].push(giver)
    }
  }

  reached
}

// Returns this slot, and those that are cut off and are joined to it by couriers.
pub fn PathFinder.bottleneck_around(self, couriers: [Supply], slot: Size) -> Bottleneck {
  var slots = List.filled(@slot_links.size, false), pending: List<Size> = [slot]
  var is_counted = List.filled(couriers.size, false), offered: Size = 0
  slots[slot] = true
  while pending.pop() is some(here) {
    for courier in @slot_couriers[here] {
      if replace(edit is_counted[courier], true) { continue }
      offered += couriers[courier].orders
      for there in couriers[courier].slots {
        if @takers[there].is_empty() and not replace(edit slots[there], true) {
          pending.push(there)
        }
      }
    }
  }

  Bottleneck { slots, offered }
}

// Returns these slots, and all those whose orders take up a courier who could help one of them,
// directly or by relieving another.
pub fn PathFinder.rivals(self, links: [Link], slots: [Size]) -> Set<Size> {
  claim every slot in slots { result.has(slot) }

  var rivals = Set.of(slots), pending = copy slots
  var is_tried = List.filled(@courier_links.size, false)
  while pending.pop() is some(here) {
    for courier in @slot_couriers[here] {
      if replace(edit is_tried[courier], true) { continue }
      for busy in @courier_links[courier] {
        there = links[busy].slot
        if links[busy].orders > 0 and not rivals.has(there) {
          rivals.add(there)
          pending.push(there)
        }
      }
    }
  }

  rivals
}
