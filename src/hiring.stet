// Tells managers where another courier would admit the most people.
import json { Json }
import server/http { Request, Staff }
import server/verbs { Verbs }
import ./forecast { Forecast, Orders }
import ./matching { Supply }
import ./state { database, Hours, OrdersPerHour, State }

pub fn add_routes(edit router: http.Router<Text>) { router.read("GET /hiring", advise) }

data Recruit is http.Query {
  hours: Hours = 20,
  orders_per_hour: OrdersPerHour = 2,
  period: Text? = none,  // of all their hours, unless those are free
}

// What a recruit who worked in just this neighborhood would do for the whole city.
data Placement {
  neighborhood: Text,
  admits: Int,  // people, beyond those that today's couriers have room for
  covers_unmatched_orders: Orders,
  waiting: Int,  // people in this neighborhood
}

data Advice is Json { placements: List<Placement> }

fn advise(_: Staff<Text>, request: Request, recruit: Recruit) -> Advice {
  database.read(request, state => {
    if recruit.period is some(id) { state.check_periods([id]) }
    Advice { placements: rank_placements(state, recruit) }
  })
}

fn rank_placements(state: State, recruit: Recruit) -> List<Placement> {
  everyone = state.people.size()
  orders = forecast.capacity(recruit.hours, recruit.orders_per_hour)
  var city = Forecast.of(state), placements = List<Placement>()
  period = recruit.period.map(id => city.periods.find(id) else panic("the period was checked"))
  city.plan.invite(everyone)

  for at, neighborhood in city.neighborhoods {
    var trial = copy city.plan
    trial.add_supply(Supply { orders, slots: forecast.slots_in([at], city.periods, period) })
    trial.invite(everyone)
    placements.push(Placement {
      neighborhood,
      admits: trial.invited.sum() - city.plan.invited.sum(),
      covers_unmatched_orders: Orders.units(city.plan.unmatched.sum() - trial.unmatched.sum()),
      waiting: city.plan.waiting[at],
    })
  }

  placements.sorted_by(
    it => (-it.admits, -it.covers_unmatched_orders, -it.waiting, it.neighborhood[..])
  )
}
