// Decides how many people each neighborhood has room to invite.
import ./matching { carried, Matching, Supply }

// What a plan needs to know of one neighborhood.
pub data Demand {
  expected: Size,        // orders from its members and its unanswered invitations
  per_invitation: Size,  // orders that one more invitation would add
  waiting: Size,         // people
}

// Each list has an item for each neighborhood.
pub type Plan {
  pub readonly demands: List<Demand>,
  pub readonly invited: List<Size>,
  pub readonly unmatched: List<Size>,  // expected orders that have no courier
  pub readonly matching: Matching,
}
  claim @invited.size == @demands.size and @unmatched.size == @demands.size

  // All orders have a courier, those of the new invitations too, apart from the unmatched ones.
  claim every at, demand in @demands {
    carried(@matching.links, at) + @unmatched[at]
      == demand.expected + @invited[at] * demand.per_invitation
  }

  // Nobody is invited to a neighborhood that has an order without a courier.
  claim every at, count in @invited { count == 0 or @unmatched[at] == 0 }
  claim every at, count in @invited { count <= @demands[at].waiting }

  // An order is only left unmatched if no way of using the couriers has room for it too.
  claim every at, orders in @unmatched { orders == 0 or @matching.lacks_room(at, 1) }
  claim @matching.knows_its_limits()

// Whether nobody is left waiting here, or no way of using the couriers has room for one more.
pub spec fn Plan.is_full(self, at: Int) -> Bool {
  0 <= at < @demands.size
    and (@invited[at] == @demands[at].waiting
      or @matching.lacks_room(at, @unmatched[at] + @demands[at].per_invitation))
}

// A plan that invites nobody yet, and matches as many of the expected orders as it can.
pub fn Plan.new(demands: [Demand], couriers: [Supply]) -> Plan {
  claim result.demands == demands and result.matching.couriers == couriers
  claim every count in result.invited { count == 0 }

  var flow = Matching(demands.size), unmatched = demands.map(demand => demand.expected)
  for supply in couriers { flow.add_courier(supply) }
  match_orders(edit flow, edit unmatched)
  Plan { demands, invited: List.filled(demands.size, 0), unmatched, matching: flow }
}

// The new courier's time goes to any unmatched orders first.
pub fn Plan.add_courier(edit self, take supply: Supply) {
  @matching.add_courier(supply)
  match_orders(edit @matching, edit @unmatched)
}

fn match_orders(edit flow: Matching, edit unmatched: [Size]) {
  proved require flow.knows_its_limits()
  claim flow.knows_its_limits() and flow.couriers == (old flow).couriers
  claim every at, orders in unmatched {
    orders <= (old unmatched)[at]
      and carried(flow.links, at) + orders == carried((old flow).links, at) + (old unmatched)[at]
      and (orders == 0 or flow.lacks_room(at, 1))
  }

  for at in 0..unmatched.size { unmatched[at] -= flow.carry_up_to(at, unmatched[at]) }
}

// Adds up to `limit` invitations. The neighborhoods take turns, one invitation at a time and in
// their order in the list, until each has run out of room or of people.
pub fn Plan.invite(edit self, limit: Size) {
  // No order loses its courier to a new invitation.
  claim @unmatched == old @unmatched
  claim @demands == old @demands and @matching.couriers == old @matching.couriers
  claim @invited.sum() <= (old @invited).sum() + limit

  // Nobody is left waiting where there's room, unless the limit was reached.
  claim @invited.sum() == (old @invited).sum() + limit
    or every at in 0..@demands.size { @is_full(at) }

  var turns = Deque<Size>(), left: Size = limit
  for at in 0..@demands.size { turns.push_back(at) }

  while left > 0 and turns.pop_front() is some(at) {
    invariant @invited.sum() + left == (old @invited).sum() + limit
    invariant every other in 0..@demands.size { turns.items().has(other) or @is_full(other) }

    if @invite_one(at) {
      left -= 1
      turns.push_back(at)
    }
  }
}

fn Plan.invite_one(edit self, at: Size) -> Bool {
  claim @invited
    == if result { (old @invited).with_item_at(at, (old @invited)[at] + 1) } else { old @invited }
  claim result or @is_full(at)
  claim every other in 0..@demands.size {
    other == at or @is_full(other) or not (old self).is_full(other)
  }

  demand = @demands[at]
  if @unmatched[at] > 0 or @invited[at] == demand.waiting { return false }
  if not @matching.carry_all(at, demand.per_invitation) { return false }
  @invited[at] += 1
  true
}

// The neighborhoods that are short of couriers. Where several compete for the same ones, it's an
// accident of the matching whose orders were left over, so this has them all.
pub fn Plan.paused(self) -> Set<Size> {
  claim every at, orders in @unmatched { orders == 0 or result.has(at) }

  var paused = Set<Size>()
  for at, orders in @unmatched {
    if orders > 0 and not paused.has(at) { paused.extend(@matching.rivals(at)) }
  }

  paused
}
