// These break the rule on purpose, as promises.tests does the others. They're here because only
// this module can note a request.
import server/saved_state
import ./state { Person, State }
import ./status { Status }

// Ann asked to withdraw once, and has joined again since.
fn is_allowed(status: Status, askers: [Str], withdrawn: [Str]) -> Bool {
  var before = State { last_ticket: 2 }
  for at, id in ["ann", "bo"] {
    before.people.put(id, Person { neighborhood: "docks", ticket: at + 1, status })
  }

  before.withdrawals.note("ann")

  var after = copy before, tx = saved_state.fake_tx("app", Moment.epoch())
  for id in askers { after.withdrawals.note(id) }
  ending: Status = if status is :invited(deadline) { :declined(deadline) } else { :withdrawn }
  for id in withdrawn {
    _ = after.people.update(id, person => { person.status = ending })
  }

  saved_state.run_rules(before, after, edit tx)
  tx.broken_rule is none
}

test "a withdrawal takes a new request about that very person" {
  status = each(Status.waiting, Status.invited(Moment.epoch() + 72h), Status.lapsed)
  (id, other) = each(("ann", "bo"), ("bo", "ann"))
  expect is_allowed(status, askers: [id], withdrawn: [id])
  expect not is_allowed(status, askers: [], withdrawn: [id])
  expect not is_allowed(status, askers: [other], withdrawn: [id])
  expect not is_allowed(status, askers: [id], withdrawn: [id, other])
}
