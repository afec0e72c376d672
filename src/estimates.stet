// What a forecast and a wave have to be, in terms of the stored rows. This is for proofs, and
// mustn't call the code in forecast.stet that it judges. Orders are in ten-thousandths.
import ./forecast { Forecast }
import ./matching { carried, Supply }
import ./planning { Demand }
import ./room
import ./state { Courier, State }

// Whether the forecast has every neighborhood and courier once, each with the right numbers.
pub spec fn describes(city: Forecast, state: State) -> Bool {
  has_the_neighborhoods(city.neighborhoods, state)
    and city.plan.waiting == city.neighborhoods.map(id => state.headcount(id).waiting)
    and has_the_demands(city.plan.demands, city.neighborhoods, state)
    and has_the_couriers(city.plan.matching.couriers, city.neighborhoods, state)
}

pub spec fn has_the_neighborhoods(ids: [Text], state: State) -> Bool {
  (every id: Text { ids.has(id) == (state.neighborhoods.row(id) is not none) })
    and are_distinct(ids)
}

pub spec fn are_distinct(ids: [Text]) -> Bool {
  every at in 0..ids.size {
    every earlier in 0..at { ids[earlier] != ids[at] }
  }
}

pub spec fn has_the_demands(demands: [Demand], ids: [Text], state: State) -> Bool {
  demands.size == ids.size and every at, demand in demands {
    demand.neighborhood == at and is_demand_in(demand, ids[at], state)
  }
}

pub spec fn is_demand_in(demand: Demand, id: Text, state: State) -> Bool {
  people = state.headcount(id)
  demand.expected == orders_from(state, id, people.members, people.invited)
    and demand.per_invitation == orders_from(state, id, members: 0, invited: 1)
}

// A member counts in full, and an unanswered invitation for the policy's percentage of one.
pub spec fn orders_from(state: State, id: Text, members: Int, invited: Int) -> Int {
  neighborhood = state.neighborhoods.row(id) else return 0
  hundredths_of_members = 100 * members + state.policy.acceptance_percent * invited
  hundredths_of_members * neighborhood.orders_per_member.units
}

pub spec fn has_the_couriers(supplies: [Supply], ids: [Text], state: State) -> Bool {
  rows = state.couriers.entries()
  supplies.size == rows.size and every at, supply in supplies { is_offer(supply, rows[at].1, ids) }
}

pub spec fn is_offer(supply: Supply, courier: Courier, ids: [Text]) -> Bool {
  supply.orders == courier.hours.units * courier.orders_per_hour.units
    and supply.slots.size == courier.neighborhoods.size
    and every at, number in supply.slots {
      number < ids.size and ids[number] == courier.neighborhoods[at]
    }
}

// A forecast counts everyone who's marked as invited, so it's only right while this holds.
pub spec fn invitations_are_in_time(state: State, now: Moment) -> Bool {
  every id: Text {
    if state.people.row(id)?.status is some(:invited(deadline)) { now < deadline }
  }
}

// ## A wave, from the rows before and after it

// How many more people have an invitation in this neighborhood.
pub spec fn invited_in(before: State, after: State, id: Text) -> Int {
  after.people.sum_change(
    before.people,
    it => Int(it.status is :invited(_) and it.neighborhood == id),
  ) else 0
}

// The orders that a neighborhood expects once `count` more people are invited there.
spec fn expected_with(state: State, id: Text, count: Int) -> Int {
  people = state.headcount(id)
  orders_from(state, id, people.members, people.invited + count)
}

// Whether the wave's matching keeps each courier within their offer, and carries all the orders
// that are now expected, apart from those that had no courier before the wave either. Nobody was
// invited where there are any of those.
pub spec fn carries_the_wave(wave: Forecast, start: Forecast, before: State, after: State) -> Bool {
  flow = wave.plan.matching
  room.is_schedule(flow.couriers, flow.links)
    and wave.neighborhoods == start.neighborhoods
    and (every id: Text {
      wave.neighborhoods.has(id) or invited_in(before, after, id) == 0
    })
    and every at, id in wave.neighborhoods {
      count = invited_in(before, after, id)
      start.plan.unmatched.get(at) is some(unmatched)
        and carried(flow.links, at) == expected_with(before, id, count) - unmatched
        and (unmatched == 0 or count == 0)
    }
}

// Whether each neighborhood either had its whole line invited, or couldn't have its orders carried
// with one more invitation, however the couriers were rearranged.
pub spec fn leaves_no_room(wave: Forecast, before: State, after: State) -> Bool {
  flow = wave.plan.matching
  every at, id in wave.neighborhoods {
    count = invited_in(before, after, id)
    count == before.headcount(id).waiting
      or flow.lacks_room(at, expected_with(before, id, count + 1) - carried(flow.links, at))
  }
}

pub spec fn invites_just(ids: [Text], counts: [Size], before: State, after: State) -> Bool {
  ids.size == counts.size
    and (every at, id in ids { invited_in(before, after, id) == counts[at] })
    and every id: Text { ids.has(id) or invited_in(before, after, id) == 0 }
}

// What's proved of a plan is true of the rows, if a wave invites just as many as it says.
pub proof fn a_followed_plan_holds(wave: Forecast, start: Forecast, before: State, after: State) {
  spec plan = wave.plan

  require describes(wave, before) and invites_just(wave.neighborhoods, plan.invited, before, after)
  require wave.neighborhoods == start.neighborhoods and plan.unmatched == start.plan.unmatched

  claim carries_the_wave(wave, start, before, after)
  claim if every at in 0..plan.waiting.size { plan.is_full(at) } {
    leaves_no_room(wave, before, after)
  }
}
