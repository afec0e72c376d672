import tasks
import server/scenarios { kill, Reply, start }
import ./scenes {
  accept_for, add_courier, add_neighborhood, app, capacity, invited_so_far, line_up, manager,
  NeighborhoodCapacity, put_periods, put_shares, put_shifts, release_wave, set_periods, set_policy,
  set_shifts, status_of, with_server,
}

test "a city starts with no periods, and each set of them replaces the last" with scenarios {
  with_server(() => {
    expect manager().get("/periods").body == `{"shares":{}}`
    expect put_periods(`{"lunch":25,"dinner":75}`).body == `{"shares":{"lunch":25,"dinner":75}}`
    six = `{"a":0,"b":10,"c":20,"d":30,"e":39,"f":1}`
    set_periods(six)
    kill()
    start([])
    expect manager().get("/periods").json_at("shares") == six
    set_periods("\{}")
    expect manager().get("/periods").body == `{"shares":{}}`
  })
}

test "there are up to six periods, named like ids, whose whole shares add up to 100"
    with scenarios {
  with_server(() => {
    set_periods(`{"lunch":100}`)
    for shares in [
      `{"lunch":25,"dinner":74}`,
      `{"lunch":25,"dinner":76}`,
      `{"lunch":0}`,
      `{"lunch":101,"dinner":-1}`,
      `{"lunch":24.5,"dinner":75.5}`,
      `{"lunch":50,"lunch":50}`,
      `{"late night":100}`,
      `{"":100}`,
      `{"a":0,"b":10,"c":20,"d":30,"e":39,"f":1,"g":0}`,
      "null",
    ] {
      expect put_periods(shares).status() == 400
    }

    expect manager().put("/periods", "\{}").status() == 400
    expect manager().get("/periods").json_at("shares") == `{"lunch":100}`
  })
}

test "a period isn't dropped while it's named, even with a zero" with scenarios {
  with_server(() => {
    set_periods(`{"lunch":25,"dinner":75}`)
    add_neighborhood("docks")
    naming = if each(true, false) {
      put_shares("docks", 1, `{"lunch":100,"dinner":0}`)
    } else {
      put_shifts("cy", 5, ["docks"], `{"dinner":0}`)
    }

    expect naming.status() == 200
    refused = put_periods(each(`{"lunch":100}`, `{"lunch":25,"supper":75}`, `{}`))
    expect refused.status() == 409 and refused.text_at("error") == "period_in_use"
    expect manager().get("/periods").json_at("shares") == `{"lunch":25,"dinner":75}`

    set_periods(`{"lunch":50,"dinner":0,"late":50}`)
    add_neighborhood("docks")
    add_courier("cy", 5, ["docks"])
    set_periods(`{}`)
  })
}

test "if a period is dropped just as it's named, only one of the two is done" with scenarios {
  with_server(() => {
    set_periods(`{"lunch":25,"dinner":75}`)
    add_neighborhood("docks")
    statuses = simulate(only: [], () => tasks.map_index(2, at => {
      if at == 0 { return put_periods(`{"lunch":100}`).status() }
      put_shifts("cy", 5, ["docks"], `{"dinner":5}`).status()
    }))

    expect statuses == [200, 400] or statuses == [409, 200]
  })
}

fn shown(id: Str) -> NeighborhoodCapacity {
  capacity().neighborhoods.first_where(it => it.id == id) else panic("the report has them all")
}

// Each period's orders, as in "dinner 6, late 3 short".
fn orders_in(id: Str) -> Text {
  shown(id).periods
    .map(it => {
      mark = if it.is_short { " short" } else { "" }
      "{it.id} {it.expected_orders.text().without_trailing_zeros()}{mark}"
    })
    .join(", ")
}

fn add_people(neighborhood: Str, count: Int) {
  for number in 0..count { line_up(neighborhood, ["{neighborhood}-{number}"]) }
}

fn wave_by_neighborhood() -> Text { manager().post("/waves", "").json_at("neighborhoods") }

fn advice(query: Str) -> Reply { manager().get("/hiring?hours=3&orders_per_hour=1&{query}") }

fn admitted(query: Str) -> Int { advice(query).int_at("placements.0.admits") }

test "a launch is held to each period's couriers, as shares and shifts change" with scenarios {
  with_server(() => {
    add_neighborhood("docks", 2)
    add_people("docks", 15)
    add_courier("cy", 20, ["docks"])
    expect shown("docks").next_wave == 10 and shown("docks").periods.is_empty()
    set_periods(`{"lunch":25,"dinner":75}`)
    expect shown("docks").next_wave == 10

    set_shifts("cy", 20, ["docks"], `{"lunch":14,"dinner":6}`)
    expect release_wave() == 4
    expect not shown("docks").is_paused and orders_in("docks") == "dinner 6, lunch 2"
    expect ["period=lunch", "period=dinner", "", "period="].map(it => admitted(it)) == [0, 2, 2, 2]
    expect advice("period=brunch").status() == 400
    expect advice("period=brunch").text_at("error") == "unknown_period"

    set_shifts("cy", 20, ["docks"], `{"lunch":11,"dinner":6}`)
    expect release_wave() == 2

    expect put_shares("mill", 1, `{"lunch":100}`).status() == 200
    add_people("mill", 15)
    set_shifts("cy", 20, ["docks", "mill"], `{"lunch":11,"dinner":6}`)
    expect wave_by_neighborhood() == `{"mill":8}`

    members = invited_so_far()
    for id in members { expect accept_for(id).status() == 200 }
    set_shifts("cy", 20, ["docks", "mill"], `{"lunch":14,"dinner":6}`)
    expect capacity().unmatched_orders == 3
    expect shown("docks").is_paused and orders_in("docks") == "dinner 9 short, lunch 3"
    expect not shown("mill").is_paused and wave_by_neighborhood() == `{"mill":3}`
    expect members.size == 14 and members.all(id => status_of(id) == "member")
    expect advice("period=dinner").json_at("placements.0")
      == `{"neighborhood":"docks","admits":0,"covers_unmatched_orders":3.000000,"waiting":9}`

    for shares in [`{"lunch":100}`, `{}`] {
      expect put_periods(shares).text_at("error") == "period_in_use"
    }

    expect put_periods(`{"lunch":25,"dinner":74}`).status() == 400
    expect put_shifts("cy", 20, ["docks"], `{"lunch":15,"dinner":6}`).status() == 400
    expect put_shifts("cy", 20, ["docks"], `{"brunch":1}`).text_at("error") == "unknown_period"
    expect app().get("/periods").status() == 403
    expect app().put("/periods", `{"shares":{}}`).status() == 403
    set_periods(`{"lunch":25,"dinner":50,"late":25}`)
    kill()
    start([])
    expect orders_in("docks") == "dinner 6, late 3 short, lunch 3"
    expect orders_in("mill") == "dinner 0, late 0, lunch 11"
  })
}

test "a free hour isn't counted twice, nor held for an invitation that doesn't fit" with scenarios {
  with_server(() => {
    set_periods(`{"lunch":50,"dinner":50}`)
    add_neighborhood("docks", 2)
    expect put_shares("mill", 1, `{"dinner":100}`).status() == 200
    set_shifts("cy", 3, ["docks", "mill"], `{"lunch":1,"dinner":1}`)
    add_people("docks", 3)
    expect wave_by_neighborhood() == `{"docks":1}`
    add_people("mill", 3)
    expect wave_by_neighborhood() == `{"mill":1}`
  })
}

test "orders are split among the periods with no rounding" with scenarios {
  with_server(() => {
    set_periods(`{"lunch":33,"dinner":67}`)
    set_policy(`{"acceptance_percent":33}`)
    _ = manager().put("/neighborhoods/docks", `{"orders_per_member":0.33}`)
    add_courier("cy", 1, ["docks"])
    add_people("docks", 1)
    expect release_wave() == 1
    expect orders_in("docks") == "dinner 0.072963, lunch 0.035937"
    expect shown("docks").expected_orders == 0.1089
  })
}
