import tasks
import server/scenarios { kill, start }
import ./scenes {
  add_neighborhood, app, crowd, import_to_docks, join_line, line_up, manager, position, post_import,
  with_server, withdraw_for,
}

test "each neighborhood has its own line, which survives a crash" with scenarios {
  with_server(() => {
    for id in ["docks", "hill"] { add_neighborhood(id) }
    line_up("docks", ["zed", "ann"])
    line_up("hill", ["bo"])
    kill()
    start([])
    line_up("docks", ["cy"])
    expect ["zed", "ann", "cy", "bo"].map(id => position(id)) == [1, 2, 3, 1]
  })
}

test "nobody holds two places, and someone who comes back goes to the back" with scenarios {
  with_server(() => {
    for id in ["docks", "hill"] { add_neighborhood(id) }
    line_up("docks", ["ann", "bo"])
    expect join_line("hill", "ann").status() == 409
    expect join_line("atlantis", "cy").status() == 400
    expect withdraw_for("ann").text_at("status") == "withdrawn"
    expect position("bo") == 1
    expect join_line("docks", "ann").int_at("position") == 2
  })
}

test "people who join at the same time get different places" with scenarios {
  with_server(() => {
    add_neighborhood("docks")
    places = simulate(
      only: [],
      () => tasks.map_index(3, i => join_line("docks", "p{i}").int_at("position")),
    )
    expect places.sorted() == [1, 2, 3]
  })
}

test "an import keeps its order, and adds everyone or nobody" with scenarios {
  with_server(() => {
    add_neighborhood("docks")
    expect import_to_docks(["zed", "ann"]).int_at("joined") == 2
    expect position("zed") == 1 and position("ann") == 2

    refused = import_to_docks(["bo", "ann"])
    expect refused.status() == 409 and refused.text_at("field") == "people[1]"
    expect app().get("/people/bo").status() == 404
  })
}

test "an import that names someone twice, or too many people, or nobody, adds nobody"
    with scenarios {
  with_server(() => {
    add_neighborhood("docks")
    twice = import_to_docks(["ann", "bo", "ann"])
    expect twice.status() == 409 and twice.text_at("error") == "already_joined"
    expect twice.text_at("field") == "people[2]"

    expect post_import(crowd(2_001, ["docks"])).status() == 400
    nobody = import_to_docks([])
    expect nobody.status() == 201 and nobody.body == `{"joined":0}`
    expect manager().get("/capacity").int_at("neighborhoods.0.waiting") == 0
  })
}

test "people can withdraw at the same time, and again after coming back" with scenarios {
  with_server(() => {
    add_neighborhood("docks")
    line_up("docks", ["p0", "p1", "p2"])
    for _ in 0..2 {
      replies = simulate(only: [], () => tasks.map_index(3, i => withdraw_for("p{i % 2}")))
      expect replies.all(reply => reply.text_at("status") == "withdrawn") and position("p2") == 1
      line_up("docks", ["p0", "p1"])
    }
  })
}
