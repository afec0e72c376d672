import json
import server/scenarios
import ./scenes {
  accept_for, add_courier, admit, fill_docks, invited_so_far, join_line, line_up, open_docks, refer,
  release_wave, set_policy, with_server, withdraw_for,
}

test "referrals' turns are spread evenly" {
  expect List.filled_by(10, sent => sent).filter(sent => is_referral_turn(sent, 30)) == [3, 6, 9]
}

test "referrals get their share and no more, whatever the size of the waves" with scenarios {
  size = each(1, 3, 8)
  with_server(() => {
    open_docks(20)
    admit("mo")
    set_policy(json.object().put("referral_percent", 25).put("max_wave_size", size).finish())
    line_up("docks", ["a", "b", "c", "d", "e", "f", "g", "h", "i"])
    for id in ["i", "h", "g", "b"] { expect refer(id, by: "mo").text_at("referred_by") == "mo" }
    while release_wave() > 0 {}

    // Every fourth invitation is a referral's. B's own turn comes sooner than that.
    expect invited_so_far() == ["mo", "a", "b", "g", "c", "d", "e", "h", "f", "i"]
  })
}

test "referrals' unused turns go to the line, and aren't saved up" with scenarios {
  with_server(() => {
    open_docks(20)
    admit("mo")
    set_policy(`{"referral_percent":50}`)
    line_up("docks", ["a", "b", "c"])
    expect release_wave() == 3
    line_up("docks", ["d", "e", "f", "g"])
    for id in ["f", "g"] { _ = refer(id, by: "mo") }
    _ = release_wave()
    expect invited_so_far() == ["mo", "a", "b", "c", "d", "f", "e", "g"]
  })
}

test "only a member refers, and only someone who is waiting" with scenarios {
  with_server(() => {
    open_docks(20)
    admit("mo")
    line_up("docks", ["a", "b"])
    for by in ["a", "b", "nobody"] { expect refer("a", by).text_at("error") == "not_a_member" }
    expect refer("mo", by: "mo").text_at("error") == "not_waiting"
    expect refer("nobody", by: "mo").status() == 404
  })
}

test "the first referral is the one on record, until its person leaves and joins again"
    with scenarios {
  with_server(() => {
    fill_docks(2, ["ann", "bo", "cat", "dev"])
    for id in ["ann", "bo"] { expect accept_for(id).status() == 200 }
    for by in ["ann", "bo"] {
      reply = refer("cat", by)
      expect reply.status() == 200
      expect reply.text_at("referred_by") == "ann" and reply.int_at("position") == 1
    }

    expect withdraw_for("cat").status() == 200
    back = join_line("docks", "cat")
    expect back.status() == 201
      and back.int_at("position") == 2
      and not back.contains("referred_by")
    expect refer("cat", by: "bo").text_at("referred_by") == "bo"
  })
}

test "a new share for referrals doesn't make up for earlier invitations" with scenarios {
  with_server(() => {
    open_docks(4, ["ann", "bo", "cat", "dev", "eve", "fay", "gus", "hal", "ida"])
    set_policy(`{"referral_percent":0,"max_wave_size":1}`)
    expect release_wave() == 1 and accept_for("ann").status() == 200
    for id in ["gus", "hal", "ida"] { expect refer(id, by: "ann").status() == 200 }
    set_policy(`{"max_wave_size":5000}`)
    expect release_wave() == 3 and invited_so_far() == ["ann", "bo", "cat", "dev"]

    set_policy(`{"referral_percent":50}`)
    add_courier("cy", 7, ["docks"])
    expect release_wave() == 3
    expect invited_so_far() == ["ann", "bo", "cat", "dev", "eve", "gus", "fay"]
  })
}
