// Estimates the city's weekly orders from the stored data, and matches them to its couriers.
import ./estimates
import ./matching { Supply }
import ./planning { Demand, Plan }
import ./state { Hours, OrdersPerHour, State }

// Plans count in this type's units. Hundredths of an hour at hundredths of an order an hour are a
// whole number of them, and so is a percentage of a member's orders, so nothing is ever rounded.
pub type Orders = Decimal(4)

// The lists have the ids of the plan's neighborhoods and couriers, in its order.
pub data Forecast { neighborhoods: List<Text>, couriers: List<Text>, plan: Plan }

pub fn Forecast.of(state: State) -> Forecast {
  claim estimates.describes(result, state)
  claim every count in result.plan.invited { count == 0 }

  // The first turn goes to the longest wait, or one neighborhood would get all of each small wave.
  neighborhoods = state.neighborhoods.all().keys().sorted_by(id => first_ticket(state, id))
  var numbers = Map<Text, Size>()
  for number, id in neighborhoods {
    invariant every known, at in numbers { at < neighborhoods.size and neighborhoods[at] == known }

    numbers[id] = number
  }

  supplies = state.couriers.all().values().map(courier => Supply {
    orders: capacity(courier.hours, courier.orders_per_hour),
    slots: courier.neighborhoods.map(
      id => numbers.get(id) else panic("a courier's neighborhoods exist")
    ),
  })

  waiting = neighborhoods.map(id => state.headcount(id).waiting)
  demands = List.filled_by(neighborhoods.size, at => demand_in(state, at, neighborhoods[at]))
  plan = Plan(waiting, demands, supplies)
  Forecast { neighborhoods, couriers: state.couriers.all().keys(), plan }
}

// The ids of the neighborhoods that are short of couriers.
pub fn Forecast.paused(self) -> Set<Text> {
  Set.of(@plan.paused().map(at => copy @neighborhoods[at]))
}

// If nobody is waiting, this is the ticket that the next person to join would get.
fn first_ticket(state: State, neighborhood: Str) -> Int {
  (_, person) = state.first_in_line(neighborhood) else return state.last_ticket + 1
  person.ticket
}

pub fn capacity(hours: Hours, orders_per_hour: OrdersPerHour) -> Size {
  hours.units * orders_per_hour.units
}

fn demand_in(state: State, at: Size, id: Str) -> Demand {
  claim estimates.is_demand_in(result, id, state)

  neighborhood = state.neighborhoods.get(id) else panic("the id came from this table")
  per_member = neighborhood.orders_per_member.units * 100
  per_invitation = neighborhood.orders_per_member.units * state.policy.acceptance_percent
  people = state.headcount(id)
  Demand {
    neighborhood: at,
    expected: people.members * per_member + people.invited * per_invitation,
    per_invitation,
  }
}
