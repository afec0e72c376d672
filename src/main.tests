// Tests of the whole server.
import json
import server/access_test { Customer }
import server/request_search
import server/scenarios { anonymous, power_loss, start, wait }
import ./model { Launch, Place, Rider }
import ./scenes {
  accept_for, add_courier, add_neighborhood, app, invited_so_far, join_line, line_up, manager,
  refer, release_wave, set_policy, status_of, with_server,
}

fn set_up(name: Str) -> Customer {
  add_neighborhood(name)
  add_courier(name, 3, [name])
  for number in 0..6 { line_up(name, ["{name}-{number}"]) }
  _ = release_wave()
  _ = accept_for("{name}-0")
  _ = refer("{name}-5", by: "{name}-0")
  Customer { people: [manager(), app()] }
}

test "no sequence of requests breaks a rule" (seed: request_search.Seed) with scenarios {
  request_search.run(with_server, seed, set_up)
}

const app_routes: List<Str> = [
  "GET /neighborhoods",
  "GET /invitations",
  "POST /people",
  "GET /people/ann",
  "POST /people/ann/referral",
  "POST /people/ann/accept",
  "POST /people/ann/withdraw",
]

const manager_routes: List<Str> = [
  "PUT /neighborhoods/docks",
  "GET /couriers",
  "PUT /couriers/cy",
  "DELETE /couriers/cy",
  "POST /imports",
  "GET /policy",
  "PATCH /policy",
  "POST /waves",
  "GET /capacity",
  "GET /hiring",
]

test "strangers are refused everywhere, and the app on the managers' routes" with scenarios {
  with_server(() => {
    guesser = anonymous().with_header("authorization", "Bearer [REDACTED]")
    for route in app_routes + manager_routes {
      [method, path] = route.words().list() else panic("a route has two words")
      expect anonymous().call(method, path, "").status() == 401
      expect guesser.call(method, path, "").status() == 401
      expect (app().call(method, path, "").status() == 403) == manager_routes.has(route)
    }
  })
}

const population = 15
type Who = Int where 0 <= it < population
type RiderName = cy | di | ed
type FewHours = Int where 0 <= it <= 12

type Action =
  | join(Who, Place)
  | refer(Who, by: Who)
  | accept(Who)
  | withdraw(Who)
  | hire(RiderName, FewHours, Place, Place)
  | lose(RiderName)
  | wave
  | wait
  | lose_power

type Actions = List<Action> where it.size <= 30

// Takes an action on both the server and the model.
fn act(edit launch: Launch, action: Action) {
  match action {
    :join(who, place) =>
      expect (join_line(place.name, "p{who}").status() == 201) == launch.join("p{who}", place)
    :refer(who, by) =>
      expect (refer("p{who}", "p{by}").status() == 200) == launch.refer("p{who}", "p{by}")
    :accept(who) => expect (accept_for("p{who}").status() == 200) == launch.accept("p{who}")
    :withdraw(who) => expect (app().post("/people/p{who}/withdraw", "").status() == 200)
      == launch.withdraw("p{who}")
    :hire(rider, orders, first, second) => {
      places = Place.all.filter(place => place == first or place == second)
      add_courier(rider.name, orders, places.map(place => copy place.name))
      launch.riders[rider.name] = Rider { orders, places }
    }
    :lose(rider) => {
      was_removed = manager().delete("/couriers/{rider.name}").status() == 204
      expect was_removed == (launch.riders.swap_remove(rider.name) is not none)
    }
    :wave => {
      _ = release_wave()
      launch.wave()
      expect invited_so_far() == launch.invited
    }
    :wait => {
      wait(35m)
      launch.wait(35)
    }
    :lose_power => {
      power_loss()
      start([])
    }
  }
}

// Starts with lines, a member and some referrals, so that a few actions can reach every rule.
fn begin_launch() -> Launch {
  set_policy(
    json.object()
      .put("acceptance_percent", model.acceptance_percent)
      .put("referral_percent", model.referral_percent)
      .put("invitation_hours", model.invitation_minutes / 60)
      .put("max_wave_size", model.max_wave_size)
      .finish()
  )
  for place in Place.all { add_neighborhood(place.name, place.orders_per_member) }

  var launch = Launch {}
  for who in 0..population { act(edit launch, :join(who, Place.all[who % 3])) }
  for action in [Action.hire(:cy, 5, :docks, :hill), :wave, :accept(0)] { act(edit launch, action) }
  for who in 11..population { act(edit launch, :refer(who, by: 0)) }
  launch
}

test "the server invites the same people as a plain model" (actions: Actions) with scenarios {
  with_server(() => {
    var launch = begin_launch()
    for action in actions + [Action.wave] { act(edit launch, action) }
    for resident in launch.residents { expect status_of(resident.id) == resident.standing.name }
  })
}
