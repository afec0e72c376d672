// Finds the wave that the neighborhoods' turns would make, if each were given couriers or refused.
//
// Finding couriers for each turn would be too slow. So many turns are taken within the limits of
// the bottlenecks that are known, and then matched all at once. If they fit, then so did each of
// them. If they don't, that shows up more bottlenecks, and the turns are taken again.
import ./matching { Bottleneck, carried, Matching }
import ./planning { Demand }
import ./turns { Limit, take_turns }

// Returns how many of each neighborhood's candidates are invited, and has `flow` carry their
// orders.
pub fn fit_turns(
  edit flow: Matching,
  demands: [Demand],
  candidates: [Size],
  most: Size,
) -> List<Size> {
  matched = flow.carried_by_slot(demands.size)
  var extra = List.filled(demands.size, Size(0))

  // What comes after a turn that doesn't fit never happens, and there's no end to its bottlenecks.
  // So each miss halves how far the next try goes beyond the invitations that are known to fit.
  var fitted: Size = 0, stride = most
  loop {
    horizon = min(most, fitted + stride)
    limits = flow.bottlenecks.map(it => limit_of(it, demands, matched, candidates.size))
    counts = take_turns(candidates, limits, horizon)
    orders: List<Size> = demands.map(demand => counts[demand.neighborhood] * demand.per_invitation)
    if not flow.try_instead(edit extra, orders) {
      stride = max(1, (counts.sum() - fitted) / 2)
    } else if counts.sum() == horizon and horizon < most {
      fitted = horizon
      stride *= 4
    } else {
      return counts
    }
  }
}

fn limit_of(
  bottleneck: Bottleneck,
  demands: [Demand],
  matched: [Size],
  neighborhoods: Size,
) -> Limit {
  var limit = Limit { room: bottleneck.offered, costs: List.filled(neighborhoods, 0) }
  for slot, demand in demands {
    if not bottleneck.slots[slot] { continue }
    limit.room -= matched[slot]
    limit.costs[demand.neighborhood] += demand.per_invitation
  }

  limit
}
