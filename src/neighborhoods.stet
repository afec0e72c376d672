// The routes by which managers describe the city's neighborhoods.
import json { Json }
import server/http { Request, Response, SignedIn, Staff }
import server/verbs { Verbs }
import ./state { database, Id, Neighborhood, OrdersPerMember }

pub fn add_routes(edit router: http.Router<Text>) {
  router.read("GET /neighborhoods", list)
  router.write("PUT /neighborhoods/:id", save)
}

data NeighborhoodForm is Json { orders_per_member: OrdersPerMember }
data NeighborhoodView is Json { id: Text, orders_per_member: OrdersPerMember }
data Neighborhoods is Json { neighborhoods: List<NeighborhoodView> }

fn view(id: Str, neighborhood: Neighborhood) -> NeighborhoodView {
  NeighborhoodView { id, orders_per_member: neighborhood.orders_per_member }
}

fn list(_: SignedIn<Text>, request: Request) -> Neighborhoods {
  database.read(request, state => Neighborhoods {
    neighborhoods: state.neighborhoods.all().map(row => view(row.key(), row.value())),
  })
}

fn save(manager: Staff<Text>, request: Request, id: Id, form: NeighborhoodForm) -> Response {
  database.write(request, manager, (state, _) => {
    neighborhood = Neighborhood { orders_per_member: form.orders_per_member }
    state.neighborhoods.put(id, neighborhood)
    http.json_of(200, view(id, neighborhood))
  })
}
