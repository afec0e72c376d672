// The routes by which managers describe the city's neighborhoods.
import error
import json { Json }
import server/http { Request, Response, SignedIn, Staff }
import server/verbs { Verbs }
import ./state { database, Id, Neighborhood, OrdersPerMember, Share }

pub fn add_routes(edit router: http.Router<Text>) {
  router.read("GET /neighborhoods", list)
  router.write("PUT /neighborhoods/:id", save)
}

data NeighborhoodForm is Json { orders_per_member: OrdersPerMember, shares: Map<Text, Share>? }

data NeighborhoodView is Json {
  id: Text,
  orders_per_member: OrdersPerMember,
  shares: Map<Text, Share>?,
}

data Neighborhoods is Json { neighborhoods: List<NeighborhoodView> }

fn view(id: Str, take neighborhood: Neighborhood) -> NeighborhoodView {
  Neighborhood { orders_per_member, shares } = take neighborhood
  NeighborhoodView { id, orders_per_member, shares }
}

fn list(_: SignedIn<Text>, request: Request) -> Neighborhoods {
  database.read(request, state => Neighborhoods {
    neighborhoods: state.neighborhoods.all().map(row => view(row.key(), row.value())),
  })
}

fn save(manager: Staff<Text>, request: Request, id: Id, form: NeighborhoodForm) -> Response {
  database.write(request, manager, (state, _) => {
    neighborhood = Neighborhood { orders_per_member: form.orders_per_member, shares: form.shares }
    state.check_periods(neighborhood.named_periods())
    error.check(neighborhood.shares_add_up(), "the shares must add up to 100")
    state.neighborhoods.put(id, neighborhood)
    http.json_of(200, view(id, neighborhood))
  })
}
