// Matches neighborhoods' orders to couriers, as a flow that grows along shortest augmenting paths.
// A wave asks for room one invitation at a time, so the flow is extended, and never solved afresh.
//
// Neighborhoods and couriers are numbered from 0, and orders may be in any unit.

// How many orders one courier can carry in all, and where.
pub data Supply { orders: Size, neighborhoods: List<Size> }

// The orders that one courier carries in one neighborhood.
pub data Link { courier: Size, neighborhood: Size, orders: Size = 0 }

pub type Matching {
  pub readonly couriers: List<Supply> = [],
  pub readonly links: List<Link> = [],
  spare: List<Size> = [],                // by courier
  courier_links: List<List<Size>> = [],  // positions in `links`
  neighborhood_links: List<List<Size>>,
}
  // A courier only carries orders where they offered to go.
  claim every link in @links {
    link.courier < @couriers.size and @couriers[link.courier].neighborhoods.has(link.neighborhood)
  }

  // A courier never carries more than they offered, since what's spare can't be negative.
  claim @spare.size == @couriers.size
  claim every courier, supply in @couriers {
    load(@links, courier) + @spare[courier] == supply.orders
  }

spec fn load(links: [Link], courier: Int) -> Int {
  links.sum(link => if link.courier == courier { link.orders } else { 0 })
}

// How many of a neighborhood's orders have a courier.
pub spec fn carried(links: [Link], neighborhood: Int) -> Int {
  links.sum(link => if link.neighborhood == neighborhood { link.orders } else { 0 })
}

// Whether one neighborhood has `orders` more carried than before, and all others have as many.
pub spec fn gained(before: [Link], after: [Link], neighborhood: Int, orders: Int) -> Bool {
  every other: Int {
    carried(after, other) == carried(before, other) + if other == neighborhood { orders } else { 0 }
  }
}

pub fn Matching.new(neighborhood_count: Size) -> Matching {
  Matching { neighborhood_links: List.filled(neighborhood_count, List<Size>()) }
}

pub fn Matching.add_courier(edit self, take supply: Supply) {
  claim @couriers == old @couriers + [old supply]
  claim every other: Int { carried(@links, other) == carried(old @links, other) }

  courier = @couriers.size
  var own_links = List<Size>()
  for neighborhood in supply.neighborhoods {
    own_links.push(@links.size)
    @neighborhood_links[neighborhood].push(@links.size)
    @links.push(Link { courier, neighborhood })
  }

  @courier_links.push(own_links)
  @spare.push(supply.orders)
  @couriers.push(supply)
}

// Finds couriers for as many as possible of `wanted` more orders, and returns how many that is.
// Orders that already have a courier may get a different one, but are never dropped.
pub fn Matching.carry_up_to(edit self, neighborhood: Size, wanted: Size) -> Size {
  claim result <= wanted and gained(old @links, @links, neighborhood, result)
  claim @couriers == old @couriers

  var left: Size = wanted
  while left > 0 {
    :found(path) = @search(neighborhood) else break
    left -= @augment(neighborhood, path, min(left, @room_along(path)))
  }

  wanted - left
}

// Finds couriers for all of these further orders, or else for none of them.
pub fn Matching.carry_all(edit self, neighborhood: Size, orders: Size) -> Bool {
  claim gained(old @links, @links, neighborhood, if result { orders } else { 0 })
  claim @couriers == old @couriers

  found = @carry_up_to(neighborhood, orders)
  if found < orders { @release(neighborhood, found) }
  found == orders
}

// If a neighborhood has no room left, returns all those that use up the couriers who could help
// it, directly or by relieving one another. That includes itself. Otherwise the list is empty.
pub fn Matching.rivals(self, neighborhood: Size) -> List<Size> {
  match @search(neighborhood) {
    :found(_) => []
    :blocked(reached) => reached
  }
}

fn Matching.release(edit self, neighborhood: Size, orders: Size) {
  proved require orders <= carried(@links, neighborhood)
  claim gained(old @links, @links, neighborhood, -orders)
  claim @couriers == old @couriers

  var left: Size = orders
  for at in 0..@links.size {
    invariant gained(old @links, @links, neighborhood, left - orders)
    invariant left <= carried(@links[at..], neighborhood)

    if left == 0 { break }
    if @links[at].neighborhood != neighborhood { continue }
    freed = min(left, @links[at].orders)
    @adjust(at, -freed)
    left -= freed
  }
}

// One courier passes some of a neighborhood's orders to another. Both fields are links.
data Handover { giver: Size, taker: Size }

// The first handover's taker has time to spare. Each handover frees the next one's taker, and the
// last frees the courier of the link `target`, who carries the new orders.
data AugmentingPath { handovers: List<Handover>, target: Size }

type Search = found(AugmentingPath) | blocked(List<Size>)

// A breadth-first search for a courier with time to spare.
fn Matching.search(self, start: Size) -> Search {
  var reached: List<Size> = [start], next = 0
  var arrivals: List<Arrival?> = List.filled(@neighborhood_links.size, none)
  var is_tried = List.filled(@couriers.size, false)
  while next < reached.size {
    candidates = @neighborhood_links[reached[next]]
    next += 1
    if candidates.first_where(link => @spare_of(link) > 0) is some(free) {
      return :found(@trace_back(free, arrivals))
    }

    for wanted in candidates {
      courier = @links[wanted].courier
      if replace(edit is_tried[courier], true) { continue }
      for busy in @courier_links[courier] {
        Link { neighborhood, orders, .. } = @links[busy]
        if orders > 0 and neighborhood != start and arrivals[neighborhood] is none {
          arrivals[neighborhood] = Arrival { busy, wanted }
          reached.push(neighborhood)
        }
      }
    }
  }

  :blocked(reached)
}

// How a search came to a neighborhood: a courier who is `busy` there is `wanted` in an earlier one.
// Both fields are that courier's links.
data Arrival { busy: Size, wanted: Size }

fn Matching.trace_back(self, free: Size, arrivals: [Arrival?]) -> AugmentingPath {
  var handovers = List<Handover>(), taker: Size = free
  while arrivals[@links[taker].neighborhood] is some(arrival) {
    handovers.push(Handover { giver: arrival.busy, taker })
    taker = arrival.wanted
  }

  AugmentingPath { handovers, target: taker }
}

fn Matching.room_along(self, path: AugmentingPath) -> Size {
  var room: Size = @spare_of(path.handovers.first()?.taker else path.target)
  for handover in path.handovers { room = min(room, @links[handover.giver].orders) }
  room
}

// Each step moves only what fits, so the claims don't depend on the search being right.
fn Matching.augment(edit self, neighborhood: Size, path: AugmentingPath, wanted: Size) -> Size {
  require @links[path.target].neighborhood == neighborhood
  claim result <= wanted and gained(old @links, @links, neighborhood, result)
  claim @couriers == old @couriers

  for handover in path.handovers {
    invariant every other: Int { carried(@links, other) == carried(old @links, other) }
    invariant @links[path.target].neighborhood == neighborhood

    @hand_over(handover, wanted)
  }

  added = min(wanted, @spare_of(path.target))
  @adjust(path.target, added)
  added
}

fn Matching.hand_over(edit self, handover: Handover, wanted: Size) {
  require @links[handover.giver].neighborhood == @links[handover.taker].neighborhood

  moved = min(wanted, min(@links[handover.giver].orders, @spare_of(handover.taker)))
  @adjust(handover.giver, -moved)
  @adjust(handover.taker, moved)
}

fn Matching.adjust(edit self, link: Size, change: Int) {
  proved require -@links[link].orders <= change <= @spare_of(link)
  claim gained(old @links, @links, @links[link].neighborhood, change)

  @links[link].orders += change
  @spare[@links[link].courier] -= change
}

fn Matching.spare_of(self, link: Size) -> Size { @spare[@links[link].courier] }
