import server/scenarios { anonymous, kill, start }
import ./scenes { add_neighborhood, app, manager, put_shares, set_periods, with_server }

test "a neighborhood's latest estimate survives a crash" with scenarios {
  with_server(() => {
    add_neighborhood("docks", 1)
    add_neighborhood("docks", 2)
    kill()
    start([])
    expect app().get("/neighborhoods").body
      == `{"neighborhoods":[{"id":"docks","orders_per_member":2.00}]}`
  })
}

test "an estimate has to be in range" with scenarios {
  with_server(() => {
    for orders in ["0", "-1", "0.09", "50.01", "1.234"] {
      expect manager().put("/neighborhoods/docks", "\{\"orders_per_member\":{orders}}").status()
        == 400
    }
  })
}

test "only a manager describes a neighborhood" with scenarios {
  with_server(() => {
    expect app().put("/neighborhoods/docks", `{"orders_per_member":1}`).status() == 403
    expect anonymous().put("/neighborhoods/docks", `{"orders_per_member":1}`).status() == 401
  })
}

test "a city has at most 200 neighborhoods" with scenarios {
  with_server(() => {
    for number in 0..200 { add_neighborhood("n{number}") }
    expect manager().put("/neighborhoods/docks", `{"orders_per_member":1}`).status() == 409
  })
}

test "a neighborhood shows its own shares until it's put without them" with scenarios {
  with_server(() => {
    set_periods(`{"lunch":25,"dinner":75}`)
    shown = `{"id":"mill","orders_per_member":1.00,"shares":{"lunch":100}}`
    expect put_shares("mill", 1, `{"lunch":100}`).body == shown
    kill()
    start([])
    expect app().get("/neighborhoods").json_at("neighborhoods.0") == shown
    add_neighborhood("mill")
    expect not app().get("/neighborhoods").contains("shares")
  })
}

test "a neighborhood's shares name the city's periods, and add up to 100" with scenarios {
  with_server(() => {
    set_periods(`{"lunch":25,"dinner":75}`)
    for (shares, code) in [
      (`{"brunch":100}`, "unknown_period"),
      (`{"lunch":100,"brunch":0}`, "unknown_period"),
      (`{"lunch":100,"not an id":1}`, "unknown_period"),
      (`{"lunch":99}`, "bad_request"),
      (`{"lunch":100,"dinner":1}`, "bad_request"),
      (`{"lunch":101,"dinner":-1}`, "bad_request"),
      (`{"lunch":99.5,"dinner":0.5}`, "bad_request"),
      (`{}`, "bad_request"),
    ] {
      reply = put_shares("mill", 1, shares)
      expect reply.status() == 400 and reply.text_at("error") == code
    }

    expect app().get("/neighborhoods").int_at("neighborhoods.size") == 0
  })
}
