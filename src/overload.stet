// The harm that a wave must never do, stated without any matching: to leave a group of slots
// expecting more orders than all the supplies that serve any of them can carry.
//
// This shares no definition with room.stet, on purpose, so that one slip can't change both. A group
// is a plain list of slots here. There it has a Bool for each slot, as the matching records it.
import ./matching { carried, Link, Matching, Supply }
import ./planning { Plan }

// The group may be any periods of neighborhoods that were sent invitations, with any slots that
// were coping.
pub proof fn no_group_is_overloaded(plan: Plan, group: [Size]) {
  require every at in group {
    at < plan.demands.size
      and (plan.invited[plan.demands[at].neighborhood] > 0 or plan.unmatched[at] == 0)
  }

  claim demand_of_group(plan, group, plan.demands.size)
    <= supply_for_group(plan.matching.supplies, group)

  expected_orders_are_carried(plan, group, plan.demands.size)
  carried_orders_were_offered(plan.matching, group, plan.matching.supplies.size)
}

// The orders that the group expects after the wave, in its slots numbered below `count`.
spec fn demand_of_group(plan: Plan, group: [Size], count: Int) -> Int {
  if not (0 < count <= plan.demands.size) { return 0 }
  at = count - 1
  demand = plan.demands[at]
  orders = demand.expected + plan.invited[demand.neighborhood] * demand.per_invitation
  demand_of_group(plan, group, at) + if group.has(at) { orders } else { 0 }
}

spec fn supply_for_group(supplies: [Supply], group: [Size]) -> Int {
  supplies.sum(supply => if supply.slots.any(at => group.has(at)) { supply.orders } else { 0 })
}

spec fn linked_to_group(link: Link, group: [Size]) -> Int {
  if group.has(link.slot) { link.orders } else { 0 }
}

proof fn expected_orders_are_carried(plan: Plan, group: [Size], count: Int) {
  require 0 <= count <= plan.demands.size
  require every at in group { at < plan.demands.size and plan.unmatched[at] == 0 }
  claim demand_of_group(plan, group, count)
    == plan.matching.links.sum(link => if link.slot < count {
      linked_to_group(link, group)
    } else {
      0
    })

  if count > 0 { expected_orders_are_carried(plan, group, count - 1) }
}

proof fn carried_orders_were_offered(flow: Matching, group: [Size], count: Int) {
  require 0 <= count <= flow.supplies.size
  claim flow.links.sum(link => if link.supply < count { linked_to_group(link, group) } else { 0 })
    <= supply_for_group(flow.supplies[..count], group)

  if count > 0 { carried_orders_were_offered(flow, group, count - 1) }
}
