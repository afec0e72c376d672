import tasks
import server/scenarios { kill, start }
import ./scenes {
  add_courier, add_neighborhood, manager, put_periods, put_shares, put_shifts, set_periods,
  with_server,
}

test "a city starts with no periods, and each set of them replaces the last" with scenarios {
  with_server(() => {
    expect manager().get("/periods").body == `{"shares":{}}`
    expect put_periods(`{"lunch":25,"dinner":75}`).body == `{"shares":{"lunch":25,"dinner":75}}`
    six = `{"a":0,"b":10,"c":20,"d":30,"e":39,"f":1}`
    set_periods(six)
    kill()
    start([])
    expect manager().get("/periods").json_at("shares") == six
    set_periods("\{}")
    expect manager().get("/periods").body == `{"shares":{}}`
  })
}

test "there are up to six periods, named like ids, whose whole shares add up to 100"
    with scenarios {
  with_server(() => {
    set_periods(`{"lunch":100}`)
    for shares in [
      `{"lunch":25,"dinner":74}`,
      `{"lunch":25,"dinner":76}`,
      `{"lunch":0}`,
      `{"lunch":101,"dinner":-1}`,
      `{"lunch":24.5,"dinner":75.5}`,
      `{"lunch":50,"lunch":50}`,
      `{"late night":100}`,
      `{"":100}`,
      `{"a":0,"b":10,"c":20,"d":30,"e":39,"f":1,"g":0}`,
      "null",
    ] {
      expect put_periods(shares).status() == 400
    }

    expect manager().put("/periods", "\{}").status() == 400
    expect manager().get("/periods").json_at("shares") == `{"lunch":100}`
  })
}

test "a period isn't dropped while it's named, even with a zero" with scenarios {
  with_server(() => {
    set_periods(`{"lunch":25,"dinner":75}`)
    add_neighborhood("docks")
    naming = if each(true, false) {
      put_shares("docks", 1, `{"lunch":100,"dinner":0}`)
    } else {
      put_shifts("cy", 5, ["docks"], `{"dinner":0}`)
    }

    expect naming.status() == 200
    refused = put_periods(each(`{"lunch":100}`, `{"lunch":25,"supper":75}`, `{}`))
    expect refused.status() == 409 and refused.text_at("error") == "period_in_use"
    expect manager().get("/periods").json_at("shares") == `{"lunch":25,"dinner":75}`

    set_periods(`{"lunch":50,"dinner":0,"late":50}`)
    add_neighborhood("docks")
    add_courier("cy", 5, ["docks"])
    set_periods(`{}`)
  })
}

test "if a period is dropped just as it's named, only one of the two is done" with scenarios {
  with_server(() => {
    set_periods(`{"lunch":25,"dinner":75}`)
    add_neighborhood("docks")
    statuses = simulate(only: [], () => tasks.map_index(2, at => {
      if at == 0 { return put_periods(`{"lunch":100}`).status() }
      put_shifts("cy", 5, ["docks"], `{"dinner":5}`).status()
    }))

    expect statuses == [200, 400] or statuses == [409, 200]
  })
}
