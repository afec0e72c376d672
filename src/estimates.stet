// What a forecast's numbers have to be, in terms of the stored rows. This is for proofs, and
// mustn't call the code in forecast.stet that it judges. Orders are in ten-thousandths.
import ./forecast { Forecast }
import ./matching { Supply }
import ./planning { Demand }
import ./state { Courier, State }

// Whether the forecast has every neighborhood and courier once, each with the right numbers.
pub spec fn describes(city: Forecast, state: State) -> Bool {
  has_the_neighborhoods(city.neighborhoods, state)
    and has_the_demands(city.plan.demands, city.neighborhoods, state)
    and has_the_couriers(city.plan.matching.couriers, city.neighborhoods, state)
}

pub spec fn has_the_neighborhoods(ids: [Text], state: State) -> Bool {
  (every id: Text { ids.has(id) == (state.neighborhoods.row(id) is not none) })
    and every at in 0..ids.size {
      every earlier in 0..at { ids[earlier] != ids[at] }
    }
}

pub spec fn has_the_demands(demands: [Demand], ids: [Text], state: State) -> Bool {
  demands.size == ids.size and every at, demand in demands { is_demand_in(demand, ids[at], state) }
}

pub spec fn is_demand_in(demand: Demand, id: Text, state: State) -> Bool {
  people = state.headcount(id)
  demand.expected == orders_from(state, id, people.members, people.invited)
    and demand.per_invitation == orders_from(state, id, members: 0, invited: 1)
    and demand.waiting == people.waiting
}

// A member counts in full, and an unanswered invitation for the policy's percentage of one.
pub spec fn orders_from(state: State, id: Text, members: Int, invited: Int) -> Int {
  neighborhood = state.neighborhoods.row(id) else return 0
  hundredths_of_members = 100 * members + state.policy.acceptance_percent * invited
  hundredths_of_members * neighborhood.orders_per_member.units
}

pub spec fn has_the_couriers(supplies: [Supply], ids: [Text], state: State) -> Bool {
  rows = state.couriers.entries()
  supplies.size == rows.size and every at, supply in supplies { is_offer(supply, rows[at].1, ids) }
}

pub spec fn is_offer(supply: Supply, courier: Courier, ids: [Text]) -> Bool {
  supply.orders == courier.hours.units * courier.orders_per_hour.units
    and supply.neighborhoods.size == courier.neighborhoods.size
    and every at, number in supply.neighborhoods {
      number < ids.size and ids[number] == courier.neighborhoods[at]
    }
}
