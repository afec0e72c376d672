// The routes by which managers tune the launch.
import server/http { Request, Response, Staff }
import server/verbs { Verbs }
import ./state { database, Policy }

pub fn add_routes(edit router: http.Router<Text>) {
  router.read("GET /policy", show)
  router.write("PATCH /policy", update)
}

fn show(_: Staff<Text>, request: Request) -> Policy {
  database.read(request, state => state.policy)
}

fn update(manager: Staff<Text>, request: Request, patch: http.Patch<Policy>) -> Response {
  database.write(request, manager, (state, _) => {
    // allow(mass-assignment): the policy is just the settings that managers choose.
    state.policy = patch.applied_to(state.policy)
    http.json_of(200, state.policy)
  })
}
