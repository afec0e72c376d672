import server/scenarios { kill, move_clock, start, wait }
import ./scenes {
  accept_for, add_courier, app, fill_docks, import_crowd, invited_so_far, line_up, manager,
  open_docks, release_wave, set_policy, status_of, with_server,
}

test "a lapsed invitation's room goes to the next in line, and a member's doesn't" with scenarios {
  with_server(() => {
    fill_docks(2, ["a", "b", "c", "d"])
    wait(71h)
    expect accept_for("c").text_at("error") == "not_invited"
    expect accept_for("a").text_at("status") == "member"
    expect release_wave() == 0

    kill()
    wait(2h)
    start([])
    expect accept_for("b").text_at("error") == "lapsed"
    wait(1m)
    expect status_of("a") == "member" and status_of("b") == "lapsed"
    line_up("docks", ["b"])
    expect release_wave() == 1
    expect invited_so_far() == ["a", "b", "c"]
    expect app().get("/people/b").int_at("position") == 2
  })
}

test "an invitation keeps its deadline when the policy changes" with scenarios {
  with_server(() => {
    open_docks(2, ["a", "b", "c", "d"])
    set_policy(`{"invitation_hours":2}`)
    _ = release_wave()
    set_policy(each(`{"invitation_hours":1}`, `{"invitation_hours":3}`))
    wait(119m)
    expect release_wave() == 0 and accept_for("a").status() == 200
    wait(1m)
    expect accept_for("b").text_at("error") == "lapsed"
    wait(1s)
    expect release_wave() == 1
  })
}

test "a manager's wave gets the room of invitations that aren't yet marked as lapsed"
    with scenarios {
  with_server(() => {
    fill_docks(2, ["a", "b", "c", "d"])
    move_clock(73h)  // The job takes a moment to notice.
    expect release_wave() == 2
  })
}

test "an automatic wave gets the room of invitations that expired during an outage" with scenarios {
  with_server(() => {
    fill_docks(2, ["a", "b", "c", "d"])
    set_policy(`{"automatic_waves":true}`)
    kill()
    wait(73h)
    start([])
    wait(1m)
    expect invited_so_far() == ["a", "b", "c", "d"]
  })
}

// Invitations last whole hours, so those of an automatic wave expire just as another is due.
test "an automatic wave gets the room of invitations that have only just expired" with scenarios {
  with_server(() => {
    open_docks(2, ["a", "b", "c", "d"])
    set_policy(`{"automatic_waves":true,"invitation_hours":1}`)
    wait(11m)
    expect invited_so_far() == ["a", "b"]
    wait(1h)
    expect invited_so_far() == ["a", "b", "c", "d"]
  })
}

test "a wave is refused, and not cut short, while it has too many invitations to recycle"
    with scenarios {
  with_server(() => {
    _ = manager().put("/neighborhoods/docks", `{"orders_per_member":0.1}`)
    for id in ["a", "b", "c", "d"] { add_courier(id, 168, ["docks"]) }
    import_crowd(5_001, ["docks"])
    expect release_wave() == 5_000 and release_wave() == 1
    line_up("docks", ["zed"])
    move_clock(73h)
    refused = manager().post("/waves", "")
    expect refused.status() == 503 and refused.text_at("error") == "recycling"
    expect refused.text_at("message") == "expired invitations are being recycled, so try again"
    wait(1m)
    expect release_wave() == 1
  })
}
