// What managers see of the city's capacity.
import json { Json }
import server/http { Request, Staff }
import server/verbs { Verbs }
import ./forecast { Forecast, Orders }
import ./state { database, State }

pub fn add_routes(edit router: http.Router<Text>) { router.read("GET /capacity", show_capacity) }

data Capacity is Json {
  expected_orders: Orders,
  offered_orders: Orders,
  unmatched_orders: Orders,
  neighborhoods: List<NeighborhoodCapacity>,
}

data NeighborhoodCapacity {
  id: Text,
  is_paused: Bool,
  members: Int,
  invited: Int,
  waiting: Int,
  next_wave: Int,
  expected_orders: Orders,
  couriers: Map<Text, Orders>,  // one way to carry those orders
  periods: List<PeriodCapacity>,
}

data PeriodCapacity {
  id: Text,
  expected_orders: Orders,
  is_short: Bool,
  couriers: Map<Text, Orders>,
}

fn show_capacity(_: Staff<Text>, request: Request) -> Capacity {
  database.read(request, state => capacity_of(state))
}

fn capacity_of(state: State) -> Capacity {
  city = Forecast.of(state)
  paused = city.paused()
  short = city.plan.short_slots()
  couriers = couriers_by_slot(city)
  var wave = copy city.plan
  wave.invite(state.policy.max_wave_size)

  var neighborhoods = List<NeighborhoodCapacity>()
  for at, id in city.neighborhoods {
    people = state.headcount(id)
    slots = forecast.slots_in([at], city.periods, none)
    neighborhoods.push(NeighborhoodCapacity {
      id,
      is_paused: paused.has(id),
      members: people.members,
      invited: people.invited,
      waiting: people.waiting,
      next_wave: wave.invited[at],
      expected_orders: Orders.units(slots.sum(slot => city.plan.demands[slot].expected)),
      couriers: total_over(slots, couriers),
      periods: List.filled_by(city.periods.size, period => PeriodCapacity {
        id: city.periods[period],
        expected_orders: Orders.units(city.plan.demands[slots[period]].expected),
        is_short: short.has(slots[period]),
        couriers: couriers[slots[period]],
      }),
    })
  }

  Capacity {
    expected_orders: Orders.units(city.plan.demands.sum(demand => demand.expected)),
    offered_orders: Orders.units(city.plan.matching.supplies.sum(supply => supply.orders)),
    unmatched_orders: Orders.units(city.plan.unmatched.sum()),
    neighborhoods: neighborhoods.sorted_by(neighborhood => neighborhood.id[..]),
  }
}

fn couriers_by_slot(city: Forecast) -> List<Map<Text, Orders>> {
  var couriers = List.filled(city.plan.demands.size, Map<Text, Orders>())
  for link in city.plan.matching.links {
    if link.orders > 0 {
      courier = city.courier_of(link.supply)
      couriers[link.slot].get_or_insert(courier, 0) += Orders.units(link.orders)
    }
  }

  couriers
}

fn total_over(slots: [Size], couriers: [Map<Text, Orders>]) -> Map<Text, Orders> {
  var totals = Map<Text, Orders>()
  for slot in slots {
    for courier, orders in couriers[slot] { totals.get_or_insert(courier, 0) += orders }
  }

  totals
}
