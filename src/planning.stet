// Decides how many people each neighborhood has room to invite.
import ./matching { carried, Matching, Supply }

// What a plan needs to know of one neighborhood.
pub data Demand {
  expected: Size,        // orders from its members and its unanswered invitations
  per_invitation: Size,  // orders that one more invitation would add
  waiting: Size,         // people
}

// Each list has an item for each neighborhood.
pub type Plan {
  pub readonly demands: List<Demand>,
  pub readonly invited: List<Size>,
  pub readonly unmatched: List<Size>,  // expected orders that have no courier
  pub readonly matching: Matching,
}
  claim @invited.size == @demands.size and @unmatched.size == @demands.size

  // All orders have a courier, those of the new invitations too, apart from the unmatched ones.
  claim every at, demand in @demands {
    carried(@matching.links, at) + @unmatched[at]
      == demand.expected + @invited[at] * demand.per_invitation
  }

  // Nobody is invited to a neighborhood that has an order without a courier.
  claim every at, count in @invited { count == 0 or @unmatched[at] == 0 }
  claim every at, count in @invited { count <= @demands[at].waiting }

  // An order is only left unmatched if no way of using the couriers has room for it too.
  claim every at, orders in @unmatched { orders == 0 or @matching.lacks_room(at, 1) }
  claim @matching.knows_its_limits()

// Whether nobody is left waiting here, or no way of using the couriers has room for one more.
pub spec fn Plan.is_full(self, at: Int) -> Bool {
  0 <= at < @demands.size
    and (@invited[at] == @demands[at].waiting
      or @matching.lacks_room(at, @unmatched[at] + @demands[at].per_invitation))
}

// A plan that invites nobody yet, and matches as many of the expected orders as it can.
pub fn Plan.new(demands: [Demand], couriers: [Supply]) -> Plan {
  claim result.demands == demands and result.matching.couriers == couriers
  claim every count in result.invited { count == 0 }

  var flow = Matching(demands.size), unmatched = demands.map(demand => demand.expected)
  for supply in couriers { flow.add_courier(supply) }
  match_orders(edit flow, edit unmatched)
  Plan { demands, invited: List.filled(demands.size, 0), unmatched, matching: flow }
}

// The new courier's time goes to any unmatched orders first.
pub fn Plan.add_courier(edit self, take supply: Supply) {
  @matching.add_courier(supply)
  match_orders(edit @matching, edit @unmatched)
}

fn match_orders(edit flow: Matching, edit unmatched: [Size]) {
  proved require flow.knows_its_limits()
  claim flow.knows_its_limits() and flow.couriers == (old flow).couriers
  claim every at, orders in unmatched {
    orders <= (old unmatched)[at]
      and carried(flow.links, at) + orders == carried((old flow).links, at) + (old unmatched)[at]
      and (orders == 0 or flow.lacks_room(at, 1))
  }

  for at in 0..unmatched.size { unmatched[at] -= flow.carry_up_to(at, unmatched[at]) }
}

// Adds up to `limit` invitations. The neighborhoods take turns, one invitation at a time and in
// their order in the list, until each has run out of room or of people.
pub fn Plan.invite(edit self, limit: Size) {
  // No order loses its courier to a new invitation.
  claim @unmatched == old @unmatched
  claim @demands == old @demands and @matching.couriers == old @matching.couriers
  claim @invited.sum() <= (old @invited).sum() + limit

  // Nobody is left waiting where there's room, unless the limit was reached.
  claim @invited.sum() == (old @invited).sum() + limit
    or every at in 0..@demands.size { @is_full(at) }

  var turns = List<Size>(), left: Size = limit
  for at in 0..@demands.size { turns.push(at) }

  while left > 0 and not turns.is_empty() {
    invariant @invited.sum() + left == (old @invited).sum() + limit
    invariant every other in 0..@demands.size { turns.has(other) or @is_full(other) }

    // The hiring advice plans far too many invitations to find room for each one by itself.
    rounds = max(1, @rounds_that_fit(turns, left))
    var next_turns = List<Size>()
    for done, at in turns {
      invariant @invited.sum() + left == (old @invited).sum() + limit
      invariant every other in 0..@demands.size {
        turns[done..].has(other) or next_turns.has(other) or @is_full(other)
      }

      if left == 0 { return }
      if @invite_all(at, rounds) {
        left -= rounds
        next_turns.push(at)
      } else if rounds > 1 {
        panic("these rounds were sure to fit")
      }
    }

    turns = next_turns
  }
}

// How many rounds of turns are sure to go by before anyone runs out of room or of people. Each
// neighborhood's path has room for all of their orders, so it doesn't matter if the paths overlap.
fn Plan.rounds_that_fit(edit self, turns: [Size], limit: Size) -> Int {
  claim @matching.links == old @matching.links and @matching.couriers == old @matching.couriers

  orders_per_round = turns.sum(at => @demands[at].per_invitation)
  var rounds = limit / turns.size
  for at in turns {
    if rounds <= 1 { break }
    rounds = min(rounds, @demands[at].waiting - @invited[at])
    rounds = min(rounds, @matching.room_on_one_path(at) / orders_per_round)
  }

  rounds
}

// Invites this many more people to the neighborhood, or else nobody.
fn Plan.invite_all(edit self, at: Size, count: Size) -> Bool {
  claim @invited
    == if result {
      (old @invited).with_item_at(at, (old @invited)[at] + count)
    } else {
      old @invited
    }

  claim result or count != 1 or @is_full(at)
  claim every other in 0..@demands.size {
    other == at or @is_full(other) or not (old self).is_full(other)
  }

  demand = @demands[at]
  if @unmatched[at] > 0 or @invited[at] + count > demand.waiting { return false }
  if not @matching.carry_all(at, count * demand.per_invitation) { return false }
  @invited[at] += count
  true
}

// The neighborhoods that are short of couriers. Where several compete for the same ones, it's an
// accident of the matching whose orders were left over, so this has them all.
pub fn Plan.paused(self) -> Set<Size> {
  claim every at, orders in @unmatched { orders == 0 or result.has(at) }

  var paused = Set<Size>()
  for at, orders in @unmatched {
    if orders > 0 and not paused.has(at) { paused.extend(@matching.rivals(at)) }
  }

  paused
}
