// What managers see of the city's capacity.
import json { Json }
import server/http { Request, Staff }
import server/verbs { Verbs }
import ./forecast { Forecast, Orders }
import ./state { database, State }

pub fn add_routes(edit router: http.Router<Text>) { router.read("GET /capacity", show_capacity) }

data Capacity is Json {
  expected_orders: Orders,
  offered_orders: Orders,
  unmatched_orders: Orders,
  neighborhoods: List<NeighborhoodCapacity>,
}

data NeighborhoodCapacity {
  id: Text,
  is_paused: Bool,
  members: Int,
  invited: Int,
  waiting: Int,
  next_wave: Int,
  expected_orders: Orders,
  couriers: Map<Text, Orders>,  // one way to carry those orders
}

fn show_capacity(_: Staff<Text>, request: Request) -> Capacity {
  database.read(request, state => capacity_of(state))
}

fn capacity_of(state: State) -> Capacity {
  city = Forecast.of(state)
  paused = city.paused()
  couriers = couriers_by_neighborhood(city)
  var wave = copy city.plan
  wave.invite(state.policy.max_wave_size)

  var neighborhoods = List<NeighborhoodCapacity>()
  for at, id in city.neighborhoods {
    people = state.headcount(id)
    neighborhoods.push(NeighborhoodCapacity {
      id,
      is_paused: paused.has(id),
      members: people.members,
      invited: people.invited,
      waiting: people.waiting,
      next_wave: wave.invited[at],
      expected_orders: Orders.units(city.plan.demands[at].expected),
      couriers: couriers[at],
    })
  }

  Capacity {
    expected_orders: Orders.units(city.plan.demands.sum(demand => demand.expected)),
    offered_orders: Orders.units(city.plan.matching.couriers.sum(supply => supply.orders)),
    unmatched_orders: Orders.units(city.plan.unmatched.sum()),
    neighborhoods: neighborhoods.sorted_by(neighborhood => neighborhood.id[..]),
  }
}

fn couriers_by_neighborhood(city: Forecast) -> List<Map<Text, Orders>> {
  var couriers = List.filled(city.neighborhoods.size, Map<Text, Orders>())
  for link in city.plan.matching.links {
    if link.orders > 0 {
      couriers[link.slot][city.couriers[link.courier]] = Orders.units(link.orders)
    }
  }

  couriers
}
