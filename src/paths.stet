// Finds the augmenting paths of a matching, as Dinic's algorithm does: one survey lists every step
// that leads toward spare time by a shortest way, and then serves for many paths.
//
// This only proposes paths, so a mistake here can't overload a courier. What's proved here is that
// it leaves no room unused: it only gives up on a slot that's in a bottleneck.
import ./matching { Bottleneck, Link, Supply }
import ./room { is_bottleneck, is_closed, is_in }

// One courier passes some of a slot's orders to another. Both fields are links.
pub data Handover { giver: Size, taker: Size }

// The first handover's taker has time to spare. Each handover frees the next one's taker, and the
// last frees the courier of the link `target`, who carries the new orders.
pub data AugmentingPath { handovers: List<Handover> = [], target: Size }

// Links, by their positions in the matching's list.
type Links = List<Size>

pub type PathFinder {
  courier_links: List<Links> = [],
  slot_links: List<Links>,

  // The last survey's steps, less those that have turned out to be used up.
  takers: List<Links>,       // by slot: who might carry more of its orders
  givers: List<Links> = [],  // by courier: which orders they might be relieved of
}
  claim @takers.size == @slot_links.size and @givers.size == @courier_links.size

// Whether it has each of these links under its courier and its slot, and no others.
pub spec fn PathFinder.knows(self, links: [Link], courier_count: Int) -> Bool {
  @courier_links.size == courier_count
    and sorts(@courier_links, links, link => link.courier)
    and sorts(@slot_links, links, link => link.slot)
}

spec fn sorts(lists: [Links], links: [Link], end: fn(Link) -> Int) -> Bool {
  (every at, link in links { 0 <= end(link) < lists.size and lists[end(link)].has(at) })
    and every owner, list in lists {
      every at in list { at < links.size and end(links[at]) == owner }
    }
}

pub spec fn PathFinder.courier_count(self) -> Int { @courier_links.size }

// The slots from which the last survey's steps lead nowhere.
pub spec fn PathFinder.cut_off(self) -> [Bool] { @takers.map(steps => steps.is_empty()) }

pub fn PathFinder.new(slot_count: Size) -> PathFinder {
  claim result.knows([], 0)

  no_links = List.filled(slot_count, List<Size>())
  PathFinder { slot_links: no_links, takers: no_links }
}

// The courier has a link for each of these slots, from `first_link` on.
pub fn PathFinder.add_courier(edit self, first_link: Size, slots: [Size]) {
  // If it knew the matching's links before, it knows them with the new ones.
  spec courier = (old @courier_links).size
  claim every before: List<Link> {
    every after: List<Link> {
      if (old self).knows(before, courier)
          and before.size == first_link
          and has_added(before, after, courier, slots) {
        @knows(after, courier + 1)
      }
    }
  }

  for at, slot in slots {
    invariant every place, list in @slot_links {
      every link in list {
        (old @slot_links)[place].has(link)
          or (first_link <= link < first_link + at and slots[link - first_link] == place)
      }
    }

    @slot_links[slot].push(first_link + at)
  }

  @courier_links.push(List.filled_by(slots.size, at => first_link + at))
  @givers.push([])

  prove every link in first_link..first_link + slots.size {
    @courier_links[courier][link - first_link] == link and @courier_links[courier].has(link)
  }

  prove every link in first_link..first_link + slots.size {
    @slot_links[slots[link - first_link]].has(link)
  }
}

// Whether `after` is `before` and then a link from this courier to each of these slots.
pub spec fn has_added(before: [Link], after: [Link], courier: Int, slots: [Size]) -> Bool {
  after.size == before.size + slots.size and every at, link in after {
    if at < before.size {
      link == before[at]
    } else {
      link.courier == courier and link.slot == slots[at - before.size]
    }
  }
}

// Whether the last survey found no way to any slot that has orders left.
pub fn PathFinder.has_cut_off(self, left: [Size]) -> Bool {
  claim result == every slot, orders in left { orders == 0 or is_in(@cut_off(), slot) }

  for slot, orders in left {
    if orders > 0 and not @takers[slot].is_empty() { return false }
  }

  true
}

// Whether each step leads to spare time or to another step, as it does just after a survey.
spec fn PathFinder.has_no_dead_ends(self, links: [Link], spare: [Size]) -> Bool {
  (every steps in @takers {
    every taker in steps {
      taker < links.size and @can_help(spare, links[taker].courier)
    }
  })
    and every steps in @givers {
      every giver in steps {
        giver < links.size and links[giver].orders > 0 and @has_help(links[giver].slot)
      }
    }
}

spec fn PathFinder.can_help(self, spare: [Size], courier: Size) -> Bool {
  courier < spare.size
    and courier < @givers.size
    and (spare[courier] > 0 or not @givers[courier].is_empty())
}

spec fn PathFinder.has_help(self, slot: Size) -> Bool {
  slot < @takers.size and not @takers[slot].is_empty()
}

// Returns a path to this slot, unless the last survey's are used up. `spare` is by courier.
pub fn PathFinder.follow(edit self, links: [Link], spare: [Size], slot: Size) -> AugmentingPath? {
  while @takers[slot].last() is some(taker) {
    courier = links[taker].courier
    if spare[courier] > 0 { return AugmentingPath { target: taker } }

    while @givers[courier].last() is some(giver) {
      // allow(may-not-terminate): each call is a step nearer to where the survey began.
      if links[giver].orders > 0 and @follow(links, spare, links[giver].slot) is some(relief) {
        return relief.extended(giver, taker)
      }

      _ = @givers[courier].pop()
    }

    _ = @takers[slot].pop()
  }

  none
}

fn AugmentingPath.extended(take self, giver: Size, target: Size) -> AugmentingPath {
  @handovers.push(Handover { giver, taker: @target })
  @target = target
  self
}

// A breadth-first search, outward from the couriers who have time to spare.
pub fn PathFinder.survey(edit self, links: [Link], spare: [Size]) {
  proved require @knows(links, spare.size)
  claim @has_no_dead_ends(links, spare) and is_bottleneck(@cut_off(), links, spare)

  for edit steps in @takers { steps.clear() }
  for edit steps in @givers { steps.clear() }

  var couriers = List<Size>()
  for courier, orders in spare {
    invariant every other in couriers { other < spare.size and spare[other] > 0 }

    if orders > 0 { couriers.push(courier) }
  }

  while not couriers.is_empty() {
    // Help has spread along every link that it can, apart from those of `couriers`. So when they
    // run out, the slots that have no help are a bottleneck.
    invariant @has_no_dead_ends(links, spare)
    invariant every courier in couriers { @can_help(spare, courier) }
    invariant every link in links {
      if @can_help(spare, link.courier) { @has_help(link.slot) or couriers.has(link.courier) }
    }

    invariant every link in links {
      if @has_help(link.slot) and link.orders > 0 { @can_help(spare, link.courier) }
    }

    slots = spread(couriers, @courier_links, edit @takers, link => links[link].slot)
    couriers = spread(slots, @slot_links, edit @givers, link => {
      Link { courier, orders, .. } = links[link]
      if orders > 0 and spare[courier] == 0 { courier } else { none }
    })
  }
}

// Goes one link further from `frontier`, records each step that ends somewhere new, and returns
// those ends.
fn spread(
  frontier: [Size],
  links_from: [Links],
  edit steps: [Links],
  far_end: fn(Size) -> Size?,
) -> List<Size> {
  claim every far in result { far < steps.size and not steps[far].is_empty() }
  claim every far, found in steps {
    found.is_empty() == ((old steps)[far].is_empty() and not result.has(far))
  }

  claim every near in frontier {
    every link in links_from[near] {
      if far_end(link) returns end {
        if end is some(far) { far < steps.size and not steps[far].is_empty() }
      }
    }
  }

  claim every far, found in steps {
    every link in found {
      (old steps)[far].has(link)
        or ((if far_end(link) returns end { end == far })
          and frontier.any(near => links_from[near].has(link)))
    }
  }

  is_new = steps.map(found => found.is_empty())
  var reached = List<Size>()
  for near in frontier {
    for link in links_from[near] {
      far = far_end(link) else continue
      if not is_new[far] { continue }
      if steps[far].is_empty() { reached.push(far) }
      steps[far].push(link)
    }
  }

  reached
}

// Returns this slot, and those that are cut off and are joined to it by couriers.
pub fn PathFinder.bottleneck_around(
  self,
  couriers: [Supply],
  links: [Link],
  slot: Size,
) -> Bottleneck {
  var slots = List.filled(@slot_links.size, false), pending: List<Size> = [slot]
  var is_counted = List.filled(couriers.size, false), offered: Size = 0
  slots[slot] = true
  while pending.pop() is some(here) {
    for link in @slot_links[here] {
      courier = links[link].courier
      if replace(edit is_counted[courier], true) { continue }
      offered += couriers[courier].orders
      for there in couriers[courier].slots {
        if @takers[there].is_empty() and not replace(edit slots[there], true) {
          pending.push(there)
        }
      }
    }
  }

  Bottleneck { slots, offered }
}

// Returns these slots, and all those whose orders take up a courier who could help one of them,
// directly or by relieving another.
pub fn PathFinder.rivals(self, links: [Link], slots: [Size]) -> Set<Size> {
  claim every slot in slots { result.has(slot) }

  var rivals = Set.of(slots), pending = copy slots
  var is_tried = List.filled(@courier_links.size, false)
  while pending.pop() is some(here) {
    for wanted in @slot_links[here] {
      courier = links[wanted].courier
      if replace(edit is_tried[courier], true) { continue }
      for busy in @courier_links[courier] {
        there = links[busy].slot
        if links[busy].orders > 0 and not rivals.has(there) {
          rivals.add(there)
          pending.push(there)
        }
      }
    }
  }

  rivals
}
