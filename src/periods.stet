// The routes by which managers name the city's times of day, and say when its orders come.
import error
import json { Json }
import server/http { Request, Response, Staff }
import server/verbs { Verbs }
import ./state { CityShares, database }

pub fn add_routes(edit router: http.Router<Text>) {
  router.read("GET /periods", show)
  router.write("PUT /periods", save)
}

data Periods is Json { shares: CityShares }

fn show(_: Staff<Text>, request: Request) -> Periods {
  database.read(request, state => Periods { shares: state.periods })
}

fn save(manager: Staff<Text>, request: Request, form: Periods) -> Response {
  database.write(request, manager, (state, _) => {
    state.periods = form.shares
    if not state.has_every_named_period() {
      fail error.conflict("a neighborhood or a courier still names a period", code: "period_in_use")
    }

    http.json_of(200, form)
  })
}
