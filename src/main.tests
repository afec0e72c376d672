// A search through all of the server's routes at once.
import server/access_test { Customer }
import server/request_search
import server/scenarios
import ./scenes {
  accept_for, add_courier, add_neighborhood, app, line_up, manager, refer, release_wave,
  with_server,
}

fn set_up(name: Str) -> Customer {
  add_neighborhood(name)
  add_courier(name, 3, [name])
  for number in 0..6 { line_up(name, ["{name}-{number}"]) }
  _ = release_wave()
  _ = accept_for("{name}-0")
  _ = refer("{name}-5", by: "{name}-0")
  Customer { people: [manager(), app()] }
}

test "no sequence of requests breaks a rule" (seed: request_search.Seed) with scenarios {
  request_search.run(with_server, seed, set_up)
}
