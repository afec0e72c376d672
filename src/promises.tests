// These break each rule on purpose. The routes never do, so nothing else would notice if a rule
// were weakened or removed.
import server/saved_state
import ./state { Courier, Hours, Neighborhood, ReferralPercent, Share }
import ./status { Status }

const deadline = Moment.epoch() + 72h

// Mo is a member and Ivy is invited, which leaves room for one more. Dee has declined, Wes has left
// the line, and Ann, Bo and Ray are waiting.
fn docks() -> State {
  var city = State {}
  city.periods = Map.of_pairs([("lunch", 25), ("dinner", 75)])
  city.neighborhoods.put("docks", Neighborhood { orders_per_member: 1 })
  city.couriers.put("cy", Courier { hours: 3, orders_per_hour: 1, neighborhoods: ["docks"] })
  for id in ["mo", "ivy", "dee", "wes", "ann", "bo", "ray"] { join(edit city, id) }

  set_status(edit city, "mo", :member)
  set_status(edit city, "dee", :declined(deadline))
  set_status(edit city, "wes", :withdrawn)
  invite(edit city, ["ivy"])
  set_referrer(edit city, "ray", "mo")
  city
}

fn join(edit city: State, id: Str) {
  city.last_ticket += 1
  city.people.put(id, Person { neighborhood: "docks", ticket: city.last_ticket })
}

fn set_referrer(edit city: State, id: Str, referrer: Text?) {
  _ = city.people.update(id, person => { person.referred_by = referrer })
}

fn set_status(edit city: State, id: Str, new_status: Status) {
  _ = city.people.update(id, person => { person.status = new_status })
}

fn invite(edit city: State, ids: [Str]) {
  for id in ids {
    set_status(edit city, id, :invited(deadline))
    list(edit city, entry_for(id))
  }
}

fn entry_for(person: Str) -> Invitation {
  Invitation { person, neighborhood: "docks", sent_at: Moment.epoch(), expires_at: deadline }
}

fn list(edit city: State, take entry: Invitation) {
  city.invitations.insert((city.invitations.size() + 1).zero_pad(3), entry)
}

fn is_allowed(
  make_edit: fn(edit State),
  now: Moment = Moment.epoch(),
  referral_percent: ReferralPercent = 20,
) -> Bool {
  var before = docks()
  before.policy.referral_percent = referral_percent
  var after = copy before, tx = saved_state.fake_tx("mia", now)
  make_edit(edit after)
  saved_state.run_rules(before, after, edit tx)
  tx.broken_rule is none
}

test "a member stays, though a courier may go" {
  expect is_allowed(city => city.couriers.remove("cy"))
  expect not is_allowed(city => city.people.remove("mo"))
  expect not is_allowed(city => set_status(edit city, "mo", :waiting))
}

test "membership takes an invitation that's in time" {
  expect is_allowed(city => set_status(edit city, "ivy", :member))
  expect not is_allowed(city => set_status(edit city, "ivy", :member), now: deadline)
  expect not is_allowed(city => set_status(edit city, "ann", :member))
}

test "an invitation doesn't lapse early" {
  expect is_allowed(city => set_status(edit city, "ivy", :lapsed), now: deadline)
  expect not is_allowed(city => set_status(edit city, "ivy", :lapsed), now: deadline - 1ms)
}

test "a deadline isn't moved, even once it has passed" {
  now = each(Moment.epoch(), deadline)
  moved = each(deadline - 1h, deadline + 1h)
  expect not is_allowed(city => set_status(edit city, "ivy", :invited(moved)), now)
}

test "a decline is of the invitation that its person had, and isn't edited" {
  id = each("ivy", "dee", "wes", "ann")
  declined = each(deadline, deadline + 1h)
  before = docks()
  var after = copy before
  set_status(edit after, id, :declined(declined))
  expect declines_are_real(before, after) == ((id == "ivy" or id == "dee") and declined == deadline)
  expect not is_allowed(city => _ = city.people.update("dee", it => { it.neighborhood = "hill" }))
}

test "nobody is moved, renumbered or dropped from the line" {
  expect not is_allowed(city => set_status(edit city, "ann", :withdrawn))
  expect not is_allowed(city => set_status(edit city, "ann", :lapsed))
  expect not is_allowed(city => city.people.remove("ann"))
  id = each("ann", "ivy")
  expect not is_allowed(city => _ = city.people.update(id, it => { it.neighborhood = "hill" }))
  expect not is_allowed(city => _ = city.people.update(id, it => { it.ticket = 0 }))
  expect not is_allowed(city => join(edit city, id))
}

test "a neighborhood may change, but isn't removed from under its line" {
  expect is_allowed(city => city.neighborhoods.put("docks", Neighborhood { orders_per_member: 2 }))
  expect not is_allowed(city => city.neighborhoods.remove("docks"))
}

test "a newcomer goes to the back, and so does someone who returns" {
  id = each("zed", "wes", "dee")
  expect is_allowed(city => join(edit city, id))
  for step in [-1, 0, 1] {
    expect not is_allowed(city => {
      city.people.put(id, Person { neighborhood: "docks", ticket: city.last_ticket + step })
    })
  }

  expect not is_allowed(city => set_status(edit city, "wes", :waiting))
  expect not is_allowed(city => { city.last_ticket -= 1 })
}

test "only a member's referral is recorded, and it isn't replaced" {
  expect is_allowed(city => set_referrer(edit city, "bo", "mo"))
  expect not is_allowed(city => set_referrer(edit city, "bo", each("ivy", "bo", "nobody")))
  expect not is_allowed(city => set_referrer(edit city, "ivy", "mo"))
  expect not is_allowed(city => set_referrer(edit city, "ray", none))
  expect not is_allowed(city => {
    join(edit city, "zed")
    set_referrer(edit city, "zed", "mo")
  })
}

test "whoever is invited is listed once, and nobody else is" {
  expect not is_allowed(city => set_status(edit city, "ann", :invited(deadline)))
  expect not is_allowed(city => list(edit city, entry_for(each("ann", "ivy", "nobody"))))
  expect not is_allowed(city => invite(edit city, ["ann", "ann"]))
}

test "the list tells the truth about an invitation" {
  right = entry_for("ann")
  entry = each(
    right,
    Invitation { ..right, person: "bo" },
    Invitation { ..right, neighborhood: "hill" },
    Invitation { ..right, sent_at: deadline },
    Invitation { ..right, expires_at: deadline + 1h },
  )
  expect (entry == right) == is_allowed(city => {
    set_status(edit city, "ann", :invited(deadline))
    list(edit city, entry)
  })
}

test "the list only grows, and only at its end" {
  expect not is_allowed(city => city.invitations.remove("001"))
  expect not is_allowed(city => {
    set_status(edit city, "ann", :invited(deadline))
    city.invitations.put(each("000", "001"), entry_for("ann"))
  })
}

test "an invitation goes to someone who waits, for as long as the policy says" {
  expect not is_allowed(city => invite(edit city, [each("wes", "dee", "nobody")]))
  expect not is_allowed(city => {
    set_status(edit city, "ann", :invited(deadline - 1h))
    list(edit city, Invitation { ..entry_for("ann"), expires_at: deadline - 1h })
  })
}

test "only a referral jumps the line" {
  expect is_allowed(city => invite(edit city, ["ann"]))
  expect not is_allowed(city => invite(edit city, ["bo"]))
  expect is_allowed(city => invite(edit city, ["ray"]), referral_percent: 50)
  expect not is_allowed(city => invite(edit city, ["bo"]), referral_percent: 50)
}

// Ivy had the first invitation, so the next is a referral's if their share is half or more.
test "a referral's turn goes to a referral, and no other turn does" {
  referral_percent = each(0, 49, 50, 100)
  is_their_turn = referral_percent >= 50
  expect is_allowed(city => invite(edit city, ["ray"]), referral_percent: referral_percent)
    == is_their_turn
  expect is_allowed(city => invite(edit city, ["ann"]), referral_percent: referral_percent)
    != is_their_turn
}

test "a wave can't raise the referrals' share for itself" {
  expect not is_allowed(city => {
    city.policy.referral_percent = 100
    invite(edit city, ["ray"])
  })
}

test "a wave that overloads the couriers isn't saved" {
  expect not is_allowed(city => invite(edit city, ["ann", "bo"]))
}

fn set_share(edit city: State, period: Text, share: Share) {
  _ = city.neighborhoods.update("docks", it => { it.shares = Map.of_pairs([(period, share)]) })
}

fn set_shift(edit city: State, period: Text, hours: Hours) {
  _ = city.couriers.update("cy", it => { it.shifts = Map.of_pairs([(period, hours)]) })
}

test "shares and shifts have to add up, in periods that the city has" {
  expect is_allowed(city => set_share(edit city, "lunch", 100))
  expect not is_allowed(city => set_share(edit city, "lunch", 99))
  expect not is_allowed(city => set_share(edit city, "brunch", 100))
  expect is_allowed(city => set_shift(edit city, "lunch", 3))
  expect not is_allowed(city => set_shift(edit city, "lunch", 3.01))
  expect not is_allowed(city => set_shift(edit city, "brunch", 3))

  var before = docks()
  set_shift(edit before, "lunch", 0)
  var dropped = copy before
  dropped.periods = Map()
  expect not shares_and_shifts_fit(before, dropped)
}

test "nor is a wave saved that overloads them in just one period" {
  dinner = each(Hours.units(224), Hours.units(225))
  expect (dinner == 2.25) == is_allowed(city => {
    set_shift(edit city, "lunch", 3 - dinner)
    invite(edit city, ["ann"])
  })
}
