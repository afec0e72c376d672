import tasks
import time
import server/saved_state
import server/scenarios { anonymous, kill, move_clock, start, wait }
import ./scenes {
  accept_for, add_courier, add_neighborhood, admit, app, import_crowd, invite, invited_so_far,
  line_up, manager, open_docks, position, refer, release_wave, restore_for, set_periods, set_policy,
  set_shifts, status_of, with_server, withdraw_for,
}
import ./state { Courier, Neighborhood, Person }
import ./status { Status }

// ## The rules
// These break them on purpose, as promises.tests does the others. They're here because only this
// module can note a request.

// Ann asked to withdraw once, and has joined again since.
fn is_allowed(status: Status, askers: [Str], withdrawn: [Str], wish: Wish = :withdraw) -> Bool {
  var before = State { last_ticket: 2 }
  for at, id in ["ann", "bo"] {
    before.people.put(id, Person { neighborhood: "docks", ticket: at + 1, status })
  }

  before.wishes.note(:withdraw, "ann")

  var after = copy before, tx = saved_state.fake_tx("app", Moment.epoch())
  for id in askers { after.wishes.note(wish, id) }
  ending: Status = if status is :invited(end) { :declined(end) } else { :withdrawn }
  for id in withdrawn {
    _ = after.people.update(id, person => { person.status = ending })
  }

  saved_state.run_rules(before, after, edit tx)
  tx.broken_rule is none
}

test "a withdrawal takes a new request about that very person" {
  status = each(Status.waiting, Status.invited(Moment.epoch() + 72h), Status.lapsed)
  (id, other) = each(("ann", "bo"), ("bo", "ann"))
  expect is_allowed(status, askers: [id], withdrawn: [id])
  expect not is_allowed(status, askers: [], withdrawn: [id])
  expect not is_allowed(status, askers: [other], withdrawn: [id])
  expect not is_allowed(status, askers: [id], withdrawn: [id, other])
  expect not is_allowed(status, askers: [id], withdrawn: [id], wish: :restore)
}

const deadline = Moment.epoch() + 72h
const restored = Person { neighborhood: "docks", ticket: 1, status: :invited(deadline) }

// Makes Ann, who has this status, into `person`. Her courier can carry `orders` in either
// neighborhood.
fn may_restore(
  status: Status = :declined(deadline),
  person: Person = restored,
  asked: (Wish, Text)? = (:restore, "ann"),
  now: Moment = deadline - 1ms,
  orders: state.Hours = 1,
) -> Bool {
  var before = State { last_ticket: 1 }
  neighborhoods: List<state.Id> = ["docks", "hill"]
  for id in neighborhoods {
    before.neighborhoods.put(id, Neighborhood { orders_per_member: 1 })
  }

  before.couriers.put("cy", Courier {
    hours: orders,
    orders_per_hour: 1,
    neighborhoods: neighborhoods,
  })

  before.people.put("ann", Person { ..restored, status })
  before.wishes.note(:restore, "ann")

  var after = copy before, tx = saved_state.fake_tx("app", now)
  if asked is some((wish, id)) { after.wishes.note(wish, id) }
  after.people.put("ann", person)
  saved_state.run_rules(before, after, edit tx)
  tx.broken_rule is none
}

test "a restore takes a decline, a new request about that very person, time and room" {
  expect may_restore()
  expect not may_restore(status: each(Status.waiting, Status.lapsed, Status.withdrawn))
  expect not may_restore(asked: none)
  expect not may_restore(asked: (:restore, "bo"))
  expect not may_restore(asked: (:withdraw, "ann"))
  expect not may_restore(now: deadline)
  expect not may_restore(orders: 0.99)
}

test "an invitation only comes back as it was" {
  expect not may_restore(person: Person { ..restored, status: :invited(deadline + 1h) })
  expect not may_restore(person: Person { ..restored, neighborhood: "hill" })
  expect not may_restore(person: Person { ..restored, referred_by: "mo" })
}

// ## The routes

fn leave(id: Str) {
  reply = withdraw_for(id)
  expect reply.text_at("status") == "withdrawn" and not reply.contains("expires_at")
}

fn shown(id: Str) -> Text { app().get("/people/{id}").body }

fn expect_restored(id: Str, as_before: Str) {
  reply = restore_for(id)
  expect reply.status() == 200 and reply.text_at("status") == "invited"
  expect reply.body == as_before and shown(id) == as_before
}

fn expect_refused(id: Str, code: Str) {
  before = shown(id)
  reply = restore_for(id)
  expect reply.status() == 409 and reply.text_at("error") == code and shown(id) == before
}

fn expect_invited_in_docks(count: Int) {
  report = manager().get("/capacity")
  expect report.int_at("neighborhoods.0.invited") == count
  expect report.json_at("neighborhoods.0.expected_orders") == "{count}.000000"
}

test "a restored invitation counts again, and isn't listed again" with scenarios {
  with_server(() => {
    open_docks(20)
    invite(["ann", "bo"])
    (ann, list) = (shown("ann"), app().get("/invitations").body)
    leave("ann")
    expect_invited_in_docks(1)
    for _ in 0..2 {
      expect_restored("ann", ann)
      expect_invited_in_docks(2)
      expect app().get("/invitations").body == list
    }
  })
}

test "a decline can be taken back after a repeat or a restart, and more than once" with scenarios {
  with_server(() => {
    open_docks(20)
    invite(["bo"])
    bo = shown("bo")
    leave("bo")
    leave("bo")
    kill()
    start([])
    expect_restored("bo", bo)
    leave("bo")
    expect accept_for("bo").text_at("error") == "not_invited"
    expect manager().post("/people/bo/restore", "").body == bo
    expect accept_for("bo").text_at("status") == "member"
    expect_refused("bo", "not_declined")
  })
}

test "leaving the line can't be taken back" with scenarios {
  with_server(() => {
    open_docks(20)
    line_up("docks", ["cal"])
    expect_refused("cal", "not_declined")
    leave("cal")
    expect_refused("cal", "not_declined")
    expect restore_for("nobody").status() == 404
    expect anonymous().post("/people/cal/restore", "").status() == 401
  })
}

test "joining again gives up a declined invitation for good" with scenarios {
  with_server(() => {
    open_docks(20)
    invite(["dee"])
    leave("dee")
    line_up("docks", ["dee"])
    expect_refused("dee", "not_declined")
    leave("dee")
    expect_refused("dee", "not_declined")
  })
}

test "a declined invitation keeps its deadline when the policy changes" with scenarios {
  with_server(() => {
    open_docks(20)
    set_policy(`{"invitation_hours":1}`)
    invite(["eve", "fay"])
    eve = app().get("/people/eve")
    leave("eve")
    leave("fay")
    set_policy(`{"invitation_hours":72}`)
    wait(30m)
    expect_restored("eve", eve.body)

    expires_at = time.parse(eve.text_at("expires_at")) else panic("a deadline is a time")
    wait(expires_at - Clock.now())
    expect_refused("fay", "lapsed")
    wait(1m)
    expect status_of("fay") == "withdrawn" and status_of("eve") == "lapsed"
    expect_refused("eve", "not_declined")
  })
}

test "a restore keeps its referral, moves nobody and uses no turn" with scenarios {
  with_server(() => {
    open_docks(20)
    set_policy(`{"referral_percent":50,"max_wave_size":1}`)
    admit("ann")
    line_up("docks", ["bo", "cal", "dee", "eve"])
    for id in ["dee", "eve"] { expect refer(id, by: "ann").status() == 200 }
    expect release_wave() == 1
    leave("dee")
    expect restore_for("dee").text_at("referred_by") == "ann"
    expect position("bo") == 1 and position("cal") == 2 and position("eve") == 3
    expect release_wave() == 1 and release_wave() == 1
    expect invited_so_far() == ["ann", "dee", "bo", "eve"]
  })
}

test "a restore is refused while a wave has given its room to someone else" with scenarios {
  with_server(() => {
    open_docks(1)
    invite(["ann"])
    ann = shown("ann")
    leave("ann")
    invite(["bo"])
    expect_refused("ann", "no_room")
    expect_invited_in_docks(1)

    line_up("docks", ["cal"])
    leave("bo")
    expect_restored("ann", ann)
    expect release_wave() == 0
  })
}

test "a restore needs room in every period, but an invitation that's held needs none"
    with scenarios {
  with_server(() => {
    set_periods(`{"lunch":25,"dinner":75}`)
    open_docks(2)
    invite(["ann", "bo"])
    (ann, bo) = (shown("ann"), shown("bo"))
    leave("ann")
    set_shifts("cy", 2, ["docks"], `{"lunch":0.51}`)
    expect_refused("ann", "no_room")
    expect manager().delete("/couriers/cy").status() == 204
    expect_refused("ann", "no_room")
    expect_restored("bo", bo)
    set_shifts("cy", 2, ["docks"], `{"lunch":0.5}`)
    expect_restored("ann", ann)
  })
}

test "a restore may move couriers around, but takes none from orders elsewhere" with scenarios {
  with_server(() => {
    for id in ["docks", "hill"] { add_neighborhood(id) }
    add_courier("cy", 1, ["docks", "hill"])
    invite(["ann"])
    ann = shown("ann")
    leave("ann")
    line_up("hill", ["bo"])
    expect release_wave() == 1
    expect_refused("ann", "no_room")
    add_courier("di", 1, ["hill"])
    expect_restored("ann", ann)
  })
}

test "a restore gets the room of expired invitations, or says that there are too many to tell"
    with scenarios {
  expired = each(5_000, 5_001)
  with_server(() => {
    open_docks(60)
    invite(["ann"])
    ann = shown("ann")
    leave("ann")
    import_crowd(expired, ["docks"])
    set_policy(`{"invitation_hours":1,"acceptance_percent":1}`)
    expect release_wave() + release_wave() == expired
    set_policy(`{"acceptance_percent":100}`)
    add_courier("cy", 1, ["docks"])
    move_clock(2h)
    if expired > 5_000 {
      expect_refused("ann", "recycling")
      wait(1m)
    }

    expect_restored("ann", ann)
  })
}

test "two restores and a wave that race for one room get it once between them" with scenarios {
  with_server(() => {
    open_docks(1)
    for id in ["ann", "bo"] {
      invite([id])
      leave(id)
    }

    line_up("docks", ["cal"])
    admitted = simulate(only: [], () => tasks.map_index(3, at => {
      if at == 2 { return release_wave() }
      reply = restore_for(["ann", "bo"][at])
      expect reply.status() == 200 or reply.text_at("error") == "no_room"
      Int(reply.status() == 200)
    }))

    expect admitted.sum() == 1
    expect_invited_in_docks(1)
  })
}
