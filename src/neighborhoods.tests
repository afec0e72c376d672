import server/scenarios { anonymous, kill, start }
import ./scenes { add_neighborhood, app, manager, with_server }

test "a neighborhood's latest estimate survives a crash" with scenarios {
  with_server(() => {
    add_neighborhood("docks", 1)
    add_neighborhood("docks", 2)
    kill()
    start([])
    expect app().get("/neighborhoods").body
      == `{"neighborhoods":[{"id":"docks","orders_per_member":2.00}]}`
  })
}

test "an estimate has to be in range" with scenarios {
  with_server(() => {
    for orders in ["0", "-1", "0.09", "50.01", "1.234"] {
      expect manager().put("/neighborhoods/docks", "\{\"orders_per_member\":{orders}}").status()
        == 400
    }
  })
}

test "only a manager describes a neighborhood" with scenarios {
  with_server(() => {
    expect app().put("/neighborhoods/docks", `{"orders_per_member":1}`).status() == 403
    expect anonymous().put("/neighborhoods/docks", `{"orders_per_member":1}`).status() == 401
  })
}

test "a city has at most 200 neighborhoods" with scenarios {
  with_server(() => {
    for number in 0..200 { add_neighborhood("n{number}") }
    expect manager().put("/neighborhoods/docks", `{"orders_per_member":1}`).status() == 409
  })
}
