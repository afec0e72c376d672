// The routes by which managers record the hours that couriers offer.
import error
import json { Json }
import server/http { Request, Response, Staff }
import server/verbs { Verbs }
import ./state { Courier, database, Hours, Id, OrdersPerHour, Reach }

pub fn add_routes(edit router: http.Router<Text>) {
  router.read("GET /couriers", list)
  router.write("PUT /couriers/:id", save)
  router.write("DELETE /couriers/:id", remove)
}

data CourierForm is Json {
  hours: Hours,
  orders_per_hour: OrdersPerHour,
  neighborhoods: Reach,
  shifts: Map<Text, Hours>?,
}

data CourierView is Json {
  id: Text,
  hours: Hours,
  orders_per_hour: OrdersPerHour,
  neighborhoods: Reach,
  shifts: Map<Text, Hours>?,
}

data Couriers is Json { couriers: List<CourierView> }

fn view(id: Str, take courier: Courier) -> CourierView {
  Courier { hours, orders_per_hour, neighborhoods, shifts } = take courier
  CourierView { id, hours, orders_per_hour, neighborhoods, shifts }
}

fn list(_: Staff<Text>, request: Request) -> Couriers {
  database.read(request, state => Couriers {
    couriers: state.couriers.all().map(row => view(row.key(), row.value())),
  })
}

fn save(manager: Staff<Text>, request: Request, id: Id, form: CourierForm) -> Response {
  CourierForm { hours, orders_per_hour, neighborhoods, shifts } = form
  database.write(request, manager, (state, _) => {
    for neighborhood in neighborhoods { state.check_neighborhood(neighborhood) }
    courier = Courier { hours, orders_per_hour, neighborhoods, shifts }
    state.check_periods(courier.named_periods())
    error.check(courier.free_hours() >= 0, "the shifts may not add up to more than `hours`")
    state.couriers.put(id, courier)
    http.json_of(200, view(id, courier))
  })
}

fn remove(manager: Staff<Text>, request: Request, id: Id) -> Response {
  database.write(request, manager, (state, _) => {
    if not state.couriers.has(id) { fail error.not_found() }
    state.couriers.remove(id)
    http.empty(204)
  })
}
