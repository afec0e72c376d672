// Finds the wave that the neighborhoods' turns would make, if each were given supplies or refused.
//
// Finding supplies for each turn would be too slow. So many turns are taken within the limits of
// the bottlenecks that are known, and then matched all at once. If they fit, then so did each of
// them. If they don't, that shows up more bottlenecks, and the turns are taken again.
import ./matching { Bottleneck, carried, Link, Matching, Supply }
import ./planning { Demand }
import ./room { carried_in, is_in, offered_to, total_in }
import ./turns { cost_of, Limit, take_turns }

// The orders that these invitations, by neighborhood, add to a slot.
pub spec fn added_by(counts: [Size], demands: [Demand], slot: Int) -> Int {
  demand = demands.get(slot) else return 0
  (counts.get(demand.neighborhood) else 0) * demand.per_invitation
}

// By slot, the orders that one invitation to this neighborhood adds.
pub spec fn one_invitation(demands: [Demand], at: Int) -> [Int] {
  demands.map(demand => if demand.neighborhood == at { demand.per_invitation } else { 0 })
}

pub spec fn adds(before: [Link], after: [Link], demands: [Demand], counts: [Size]) -> Bool {
  every slot: Int {
    carried(after, slot) == carried(before, slot) + added_by(counts, demands, slot)
  }
}

// Returns how many of each neighborhood's candidates are invited, and has `flow` carry their
// orders.
pub fn fit_turns(
  edit flow: Matching,
  demands: [Demand],
  candidates: [Size],
  most: Size,
) -> List<Size> {
  proved require every demand in demands { demand.neighborhood < candidates.size }
  claim flow.supplies == (old flow).supplies and adds((old flow).links, flow.links, demands, result)
  claim result.size == candidates.size and every at, count in result { count <= candidates[at] }
  claim result.sum() <= most
  claim result.sum() == most or every at, count in result {
    count == candidates[at] or flow.lacks_room_across_slots(one_invitation(demands, at))
  }

  matched = flow.carried_by_slot(demands.size)
  var extra = List.filled(demands.size, Size(0))

  // What comes after a turn that doesn't fit never happens, and there's no end to its bottlenecks.
  // So each miss halves how far the next try goes beyond the invitations that are known to fit.
  var fitted: Size = 0, stride = most
  loop {
    // The flow carries what it did at the start, and as much of the last try as fitted.
    invariant matching.all_gained((old flow).links, flow.links, extra)

    spec bottlenecks = flow.bottlenecks
    horizon = min(most, fitted + stride)
    limits = flow.bottlenecks.map(it => limit_of(it, demands, matched, candidates.size))
    counts = take_turns(candidates, limits, horizon)
    orders: List<Size> = demands.map(demand => counts[demand.neighborhood] * demand.per_invitation)
    if not flow.try_instead(edit extra, orders) {
      stride = max(1, (counts.sum() - fitted) / 2)
    } else if counts.sum() == horizon and horizon < most {
      fitted = horizon
      stride *= 4
    } else {
      prove every number, limit in limits {
        every at in 0..candidates.size {
          if limit.stops(counts, at) { flow.lacks_room_across_slots(one_invitation(demands, at)) }
        }
      } by {
        a_limit_leaves_no_room(flow, bottlenecks[number], limit, demands, matched, counts)
      }

      return counts
    }
  }
}

fn limit_of(
  bottleneck: Bottleneck,
  demands: [Demand],
  matched: [Size],
  neighborhoods: Size,
) -> Limit {
  claim result.costs.size == neighborhoods and is_limit_of(result, bottleneck, demands, matched)

  var limit = Limit { room: bottleneck.offered, costs: List.filled(neighborhoods, 0) }
  for slot, demand in demands {
    if not bottleneck.slots[slot] { continue }
    limit.room -= matched[slot]
    limit.costs[demand.neighborhood] += demand.per_invitation
  }

  limit
}

spec fn is_limit_of(
  limit: Limit,
  bottleneck: Bottleneck,
  demands: [Demand],
  matched: [Size],
) -> Bool {
  group = bottleneck.slots
  limit.room == bottleneck.offered - total_in(matched, group, demands.size)
    and every at, cost in limit.costs {
      cost == total_in(one_invitation(demands, at), group, demands.size)
    }
}

proof fn a_limit_leaves_no_room(
  flow: Matching,
  bottleneck: Bottleneck,
  limit: Limit,
  demands: [Demand],
  matched: [Size],
  counts: [Size],
) {
  require offered_to(flow.supplies, bottleneck.slots) <= bottleneck.offered
  require is_limit_of(limit, bottleneck, demands, matched)
  require limit.costs.size == counts.size
    and every demand in demands { demand.neighborhood < counts.size }
  require matched.size == demands.size and every slot, orders in matched {
    carried(flow.links, slot) == orders + added_by(counts, demands, slot)
  }

  claim every at in 0..counts.size {
    if limit.stops(counts, at) { flow.lacks_room_across_slots(one_invitation(demands, at)) }
  }

  spec group = bottleneck.slots
  costs_add_up(flow.links, group, demands, matched, counts, demands.size)
  prove every at in 0..counts.size {
    if limit.stops(counts, at) { flow.lacks_room_across_slots(one_invitation(demands, at)) }
  } by {
    room.offers_limit_room(flow.supplies, flow.links, group, one_invitation(demands, at))
  }
}

// The orders that these invitations add to the group's slots that are numbered below `count`.
spec fn cost_in(group: [Bool], demands: [Demand], counts: [Size], count: Int) -> Int {
  range_list(0, counts.size)
    .sum(at => total_in(one_invitation(demands, at), group, count) * (counts.get(at) else 0))
}

// Adding up the invitations' orders by neighborhood comes to the same as adding them up by slot.
proof fn costs_add_up(
  links: [Link],
  group: [Bool],
  demands: [Demand],
  matched: [Size],
  counts: [Size],
  count: Int,
) {
  require 0 <= count <= demands.size
    and every demand in demands { demand.neighborhood < counts.size }
  require matched.size == demands.size and every slot, orders in matched {
    carried(links, slot) == orders + added_by(counts, demands, slot)
  }

  claim carried_in(links, group, count)
    == total_in(matched, group, count) + cost_in(group, demands, counts, count)

  if count > 0 {
    costs_add_up(links, group, demands, matched, counts, count - 1)
    spec last = demands[count - 1].neighborhood
    sum_differs_at(
      range_list(0, counts.size),
      last,
      at => total_in(one_invitation(demands, at), group, count) * (counts.get(at) else 0),
      at => total_in(one_invitation(demands, at), group, count - 1) * (counts.get(at) else 0),
    )
  }
}
