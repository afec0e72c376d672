import server/scenarios
import ./scenes { add_courier, add_neighborhood, courier_form, manager, with_server }

test "a courier's offer can be changed and removed" with scenarios {
  with_server(() => {
    for id in ["docks", "hill"] { add_neighborhood(id) }
    add_courier("cy", 10, ["docks"])
    add_courier("cy", 20, ["docks", "hill"])
    expect manager().get("/couriers").json_at("couriers")
      == `[{"id":"cy","hours":20.00,"orders_per_hour":1.00,"neighborhoods":["docks","hill"]}]`

    expect manager().delete("/couriers/cy").status() == 204
    expect manager().delete("/couriers/cy").status() == 404
    expect manager().get("/couriers").int_at("couriers.size") == 0
  })
}

test "an offer has to fit in a week, and name known neighborhoods once each" with scenarios {
  with_server(() => {
    add_neighborhood("docks")
    for form in [
      courier_form(169, ["docks"]),
      courier_form(-1, ["docks"]),
      courier_form(10, []),
      courier_form(10, ["docks", "docks"]),
      courier_form(10, ["docks", "atlantis"]),
    ] {
      expect manager().put("/couriers/cy", form).status() == 400
    }
  })
}
