import server/scenarios
import ./scenes {
  accept_for, add_courier, add_neighborhood, line_up, manager, release_wave, set_policy,
  with_server,
}

// The docks and the hill share Cy, whose hours have dropped from 4 to 3. The park has Di to itself.
fn fall_short() {
  set_policy(`{"acceptance_percent":50}`)
  for id in ["docks", "hill", "park"] { add_neighborhood(id, 2) }
  add_courier("cy", 4, ["docks", "hill"])
  line_up("docks", ["a", "b"])
  line_up("hill", ["c"])
  expect release_wave() == 3
  _ = accept_for("a")

  add_courier("cy", 3, ["docks", "hill"])
  add_courier("di", 1, ["park"])
  line_up("docks", ["d"])
  line_up("park", ["e", "f", "g", "h", "i"])
}

test "the report shows a shortfall, whom it pauses, and what the next wave would do"
    with scenarios {
  with_server(() => {
    fall_short()
    report = json.decode<Capacity>(manager().get("/capacity").body)
    expect report.expected_orders == 4
      and report.offered_orders == 4
      and report.unmatched_orders == 1
    expect report.neighborhoods.map(it => (it.is_paused, it.next_wave))
      == [(true, 0), (true, 0), (false, 1)]
    expect report.neighborhoods[0] == NeighborhoodCapacity {
      id: "docks",
      is_paused: true,
      members: 1,
      invited: 1,
      waiting: 1,
      next_wave: 0,
      expected_orders: 3,
      couriers: Map.of_pairs([("cy", Orders.units(3_000_000))]),
      periods: [],
    }

    expect manager().post("/waves", "").body == `{"invited":1,"neighborhoods":{"park":1}}`
  })
}
