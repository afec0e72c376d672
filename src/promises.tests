// These break each rule on purpose. The routes never do, so nothing else would notice if a rule
// were weakened or removed.
import server/saved_state
import ./state { Courier, Neighborhood }
import ./status { Status }

const deadline = Moment.epoch() + 72h

// Mo is a member and Ivy is invited, which leaves room for one more. Ann, Bo and Ray are waiting.
fn docks() -> State {
  var city = State {}
  city.neighborhoods.put("docks", Neighborhood { orders_per_member: 1 })
  city.couriers.put("cy", Courier { hours: 3, orders_per_hour: 1, neighborhoods: ["docks"] })
  for ticket, id in ["mo", "ivy", "ann", "bo", "ray"] {
    city.people.put(id, Person { neighborhood: "docks", ticket })
  }

  set_status(edit city, "mo", :member)
  invite(edit city, ["ivy"])
  _ = city.people.update("ray", person => { person.referred_by = "mo" })
  city
}

fn set_status(edit city: State, id: Str, new_status: Status) {
  _ = city.people.update(id, person => { person.status = new_status })
}

fn invite(edit city: State, ids: [Str]) {
  for id in ids { set_status(edit city, id, :invited(deadline)) }
}

fn is_allowed(make_edit: fn(edit State), now: Moment = Moment.epoch()) -> Bool {
  before = docks()
  var after = copy before, tx = saved_state.fake_tx("mia", now)
  make_edit(edit after)
  saved_state.run_rules(before, after, edit tx)
  tx.broken_rule is none
}

test "a member stays, though a courier may go" {
  expect is_allowed(city => city.couriers.remove("cy"))
  expect not is_allowed(city => city.people.remove("mo"))
  expect not is_allowed(city => set_status(edit city, "mo", :waiting))
}

test "membership takes an invitation that's in time" {
  expect is_allowed(city => set_status(edit city, "ivy", :member))
  expect not is_allowed(city => set_status(edit city, "ivy", :member), now: deadline)
  expect not is_allowed(city => set_status(edit city, "ann", :member))
}

test "an invitation doesn't lapse early" {
  expect is_allowed(city => set_status(edit city, "ivy", :lapsed), now: deadline)
  expect not is_allowed(city => set_status(edit city, "ivy", :lapsed), now: deadline - 1ms)
}

test "only a referral jumps the line" {
  expect is_allowed(city => invite(edit city, ["ann"]))
  expect is_allowed(city => invite(edit city, ["ray"]))
  expect not is_allowed(city => invite(edit city, ["bo"]))
}

test "a wave that overloads the couriers isn't saved" {
  expect not is_allowed(city => invite(edit city, ["ann", "bo"]))
}
