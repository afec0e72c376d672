import tasks
import server/scenarios { kill, start, wait }
import ./scenes {
  accept_for, add_courier, add_neighborhood, app, fill_docks, invited_so_far, line_up, manager,
  open_docks, position, release_wave, set_policy, status_of, with_server, withdraw_for,
}

test "a wave invites in waiting order, and unanswered invitations keep their room" with scenarios {
  with_server(() => {
    add_neighborhood("docks", 2)
    line_up("docks", ["zed", "ann", "bo"])
    expect release_wave() == 0
    add_courier("cy", 5, ["docks"])
    expect release_wave() == 2
    expect release_wave() == 0
    expect invited_so_far() == ["zed", "ann"]
  })
}

test "an invitation counts for its chance of being accepted, with no rounding" with scenarios {
  with_server(() => {
    set_policy(`{"acceptance_percent":30}`)
    _ = manager().put("/neighborhoods/docks", `{"orders_per_member":0.37}`)
    line_up("docks", ["a", "b", "c", "d"])

    // Each invitation adds 0.111 orders.
    _ = manager()
      .put("/couriers/cy", `{"hours":3.32,"orders_per_hour":0.1,"neighborhoods":["docks"]}`)
    expect release_wave() == 2
    _ = manager()
      .put("/couriers/cy", `{"hours":3.33,"orders_per_hour":0.1,"neighborhoods":["docks"]}`)
    expect release_wave() == 1
  })
}

test "small waves go to whichever neighborhood has waited longest" with scenarios {
  with_server(() => {
    for id in ["docks", "hill"] { add_neighborhood(id) }
    add_courier("cy", 9, ["docks", "hill"])
    line_up("hill", ["a"])
    line_up("docks", ["b"])
    line_up("hill", ["c"])
    line_up("docks", ["d"])
    set_policy(`{"max_wave_size":1}`)
    for _ in 0..3 { expect release_wave() == 1 }
    expect invited_so_far() == ["a", "b", "c"]
  })
}

test "waves at the same time don't use the same room twice" with scenarios {
  with_server(() => {
    open_docks(2, ["a", "b", "c", "d"])
    expect simulate(only: [], () => tasks.map_index(3, _ => release_wave())).sum() == 2
    expect invited_so_far() == ["a", "b"]
  })
}

test "whatever fails, a wave is saved whole or not at all" with scenarios {
  with_server(() => {
    open_docks(2, ["a", "b", "c", "d"])
    reply = simulate(() => manager().post("/waves", ""))
    saved = invited_so_far()
    expect saved == ["a", "b"] or (saved.is_empty() and reply.end is not :status(200))
    _ = release_wave()
    expect invited_so_far() == ["a", "b"]
  })
}

test "a wave that's repeated with the same key is released once, even after a crash"
    with scenarios {
  with_server(() => {
    open_docks(3, ["ann", "bo", "cat"])
    set_policy(`{"max_wave_size":1}`)
    expect_one_invited(key: "first")
    kill()
    start([])
    expect_one_invited(key: "first")
    expect invited_so_far() == ["ann"]
    expect_one_invited(key: "second")
    expect invited_so_far() == ["ann", "bo"]
  })
}

fn expect_one_invited(key: Str) {
  reply = manager().with_header("idempotency-key", key).post("/waves", "")
  expect reply.status() == 200 and reply.body == `{"invited":1,"neighborhoods":{"docks":1}}`
}

test "a declined invitation frees its room at once" with scenarios {
  with_server(() => {
    fill_docks(2, ["a", "b", "c", "d"])
    expect withdraw_for("a").status() == 200
    expect release_wave() == 1
    expect accept_for("a").text_at("error") == "not_invited"
  })
}

test "losing a courier pauses invitations until the members are covered again" with scenarios {
  with_server(() => {
    fill_docks(2, ["a", "b", "c", "d"])
    _ = accept_for("a")
    expect manager().delete("/couriers/cy").status() == 204
    expect accept_for("b").status() == 200  // An invitation that was sent is still good.
    expect withdraw_for("a").text_at("error") == "is_member"
    expect release_wave() == 0
    expect status_of("a") == "member" and status_of("b") == "member"

    add_courier("di", 2, ["docks"])
    expect release_wave() == 0
    add_courier("ed", 1, ["docks"])
    expect release_wave() == 1
  })
}

test "while waves are automatic, room is used and recycled without a manager" with scenarios {
  with_server(() => {
    open_docks(2, ["a", "b", "c", "d"])
    wait(30m)
    expect invited_so_far().is_empty()

    set_policy(`{"automatic_waves":true,"invitation_hours":1}`)
    wait(11m)
    expect invited_so_far() == ["a", "b"]
    _ = accept_for("a")
    wait(75m)
    expect invited_so_far() == ["a", "b", "c"]

    set_policy(`{"automatic_waves":false}`)
    wait(2h)
    expect status_of("c") == "lapsed" and status_of("d") == "waiting"
  })
}

test "nobody loses their place or their invitation while automatic waves are paused"
    with scenarios {
  with_server(() => {
    open_docks(2, ["ann", "bo", "cat", "dev"])
    set_policy(`{"automatic_waves":true}`)
    expect release_wave() == 2 and invited_so_far() == ["ann", "bo"]
    deadline = app().get("/people/bo").text_at("expires_at")
    expect accept_for("ann").status() == 200
    expect manager().delete("/couriers/cy").status() == 204

    wait(2h)
    expect status_of("ann") == "member" and status_of("bo") == "invited"
    expect app().get("/people/bo").text_at("expires_at") == deadline
    expect position("cat") == 1 and position("dev") == 2

    wait(4 * 24h)
    expect status_of("bo") == "lapsed" and invited_so_far() == ["ann", "bo"]
    expect position("cat") == 1 and position("dev") == 2

    add_courier("cy", 2, ["docks"])
    wait(10m)
    expect invited_so_far() == ["ann", "bo", "cat"] and position("dev") == 1
  })
}
