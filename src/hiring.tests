import server/scenarios
import ./scenes {
  add_courier, add_neighborhood, line_up, manager, open_docks, release_wave, with_server,
}

fn placements_for(hours: Int) -> List<Placement> {
  json.decode<Advice>(manager().get("/hiring?hours={hours}&orders_per_hour=1").body).placements
}

fn ranking_for(hours: Int) -> List<Text> {
  placements_for(hours).map(it => "{it.neighborhood} {it.admits}")
}

test "a recruit where nobody waits can admit people elsewhere, by freeing a courier"
    with scenarios {
  with_server(() => {
    for id in ["center", "docks", "hill", "park"] { add_neighborhood(id) }
    add_courier("cy", 3, ["center", "docks", "hill"])
    line_up("center", ["a", "b", "c"])
    _ = release_wave()
    line_up("docks", ["d"])
    line_up("hill", ["e", "f"])
    expect ranking_for(5) == ["center 3", "hill 2", "docks 1", "park 0"]

    expect release_wave() == 0
    add_courier("di", 5, ["center"])
    expect release_wave() == 3
  })
}

test "a recruit gets no credit for people that there's already room for" with scenarios {
  with_server(() => {
    open_docks(2, ["a", "b", "c"])
    expect ranking_for(5) == ["docks 1"]
  })
}

test "unless it's told otherwise, the advice is for 20 hours at 2 orders each" with scenarios {
  with_server(() => {
    add_neighborhood("docks", 10)
    line_up("docks", ["a", "b", "c", "d", "e", "f"])
    expect manager().get("/hiring").int_at("placements.0.admits") == 4
    expect manager().get("/hiring?hours=19.99").int_at("placements.0.admits") == 3
    expect manager().get("/hiring?hours=168.01").status() == 400
    expect manager().get("/hiring?orders_per_hour=0").status() == 400
  })
}

test "a recruit covers a shortfall before admitting anyone" with scenarios {
  with_server(() => {
    for id in ["docks", "hill"] { add_neighborhood(id) }
    add_courier("cy", 2, ["hill"])
    line_up("hill", ["a", "b", "c", "d"])
    _ = release_wave()
    _ = manager().delete("/couriers/cy")
    expect ranking_for(3) == ["hill 1", "docks 0"]
    expect placements_for(1)[0]
      == Placement { neighborhood: "hill", admits: 0, covers_unmatched_orders: 1, waiting: 2 }
  })
}

test "a period is unknown to a city that has none, even if it has no neighborhoods" with scenarios {
  with_server(
    () => expect manager().get("/hiring?period=lunch").text_at("error") == "unknown_period"
  )
}
