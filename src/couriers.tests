import server/scenarios { kill, start }
import ./scenes {
  add_courier, add_neighborhood, courier_form, manager, put_shifts, set_periods, with_server,
}

test "a courier's offer can be changed and removed" with scenarios {
  with_server(() => {
    for id in ["docks", "hill"] { add_neighborhood(id) }
    add_courier("cy", 10, ["docks"])
    add_courier("cy", 20, ["docks", "hill"])
    expect manager().get("/couriers").json_at("couriers")
      == `[{"id":"cy","hours":20.00,"orders_per_hour":1.00,"neighborhoods":["docks","hill"]}]`

    expect manager().delete("/couriers/cy").status() == 204
    expect manager().delete("/couriers/cy").status() == 404
    expect manager().get("/couriers").int_at("couriers.size") == 0
  })
}

test "an offer has to fit in a week, and name known neighborhoods once each" with scenarios {
  with_server(() => {
    add_neighborhood("docks")
    for form in [
      courier_form(169, ["docks"]),
      courier_form(-1, ["docks"]),
      courier_form(10, []),
      courier_form(10, ["docks", "docks"]),
      courier_form(10, ["docks", "atlantis"]),
    ] {
      expect manager().put("/couriers/cy", form).status() == 400
    }
  })
}

test "a courier shows their shifts until they're put without them" with scenarios {
  with_server(() => {
    add_neighborhood("docks")
    set_periods(`{"lunch":25,"dinner":75}`)
    shifts = each(`{"lunch":13.99,"dinner":6.01}`, `{"dinner":0.00}`, `{}`)
    expect put_shifts("cy", 20, ["docks"], shifts).json_at("shifts") == shifts
    kill()
    start([])
    expect manager().get("/couriers").json_at("couriers.0.shifts") == shifts
    add_courier("cy", 20, ["docks"])
    expect not manager().get("/couriers").contains("shifts")
  })
}

test "shifts name the city's periods, and fit in the courier's hours" with scenarios {
  with_server(() => {
    add_neighborhood("docks")
    set_periods(`{"lunch":25,"dinner":75}`)
    for (shifts, code) in [
      (`{"brunch":0}`, "unknown_period"),
      (`{"lunch":14,"dinner":6,"brunch":1}`, "unknown_period"),
      (`{"lunch":14.01,"dinner":6}`, "bad_request"),
      (`{"lunch":21,"dinner":-1}`, "bad_request"),
      (`{"lunch":1.001}`, "bad_request"),
    ] {
      reply = put_shifts("cy", 20, ["docks"], shifts)
      expect reply.status() == 400 and reply.text_at("error") == code
    }

    expect manager().get("/couriers").int_at("couriers.size") == 0
  })
}
