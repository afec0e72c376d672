// Marks expired invitations as lapsed. They then no longer count in the forecast, which recycles
// their room. A job does that as each falls due, and a wave or a restore doesn't wait for it.
import error
import server/http
import server/jobs
import server/saved_state { Tx }
import ./estimates
import ./state { database, Person, State }

pub fn add_job(edit router: http.Router<Text>) {
  router.background(
    () => jobs.when_due(database, state => state.people.times(it => it.lapses), lapse)
  )
}

// If the clock has gone back since the job fell due, this changes nothing and is run again later.
fn lapse(edit state: State, edit tx: Tx, id: Str) {
  _ = state.people.update(id, person => {
    if person.status is :invited(deadline) and tx.now >= deadline { person.status = :lapsed }
  })
}

const most_recycled = 5_000  // which is a whole wave's, and as many as a change has time for

// Frees the room of expired invitations that the job hasn't reached yet. Returns false if there
// were too many, as after an outage.
pub fn try_recycling(edit state: State, edit tx: Tx) -> Bool {
  claim only_lapses(old state, state, tx.now)
  claim if result { estimates.invitations_are_in_time(state, tx.now) }

  for id in state.due_to_lapse(tx.now, most_recycled) { lapse(edit state, edit tx, id) }
  state.due_to_lapse(tx.now, 1).is_empty()
}

// If there are too many, a wave is refused until the job has caught up.
pub fn recycle_for_wave(edit state: State, edit tx: Tx) {
  claim only_lapses(old state, state, tx.now)
  claim if succeeds { estimates.invitations_are_in_time(state, tx.now) }

  if not try_recycling(edit state, edit tx) { fail still_recycling(:wave) }
}

pub type Refused = wave | restore

// The refusal for a change that had too many to recycle. The two statuses differ on purpose, since
// every refusal of a restore is a 409.
pub fn still_recycling(refused: Refused) -> error.Error {
  code: error.Sentence = "recycling"
  advice: Literal = "expired invitations are being recycled, so try again"
  match refused {
    :wave => error.with_client_message(
      error.unavailable("too many invitations have expired at once", code),
      advice,
    )
    :restore => error.conflict("{advice}", code)
  }
}

pub spec fn only_lapses(before: State, after: State, now: Moment) -> Bool {
  every id: Text {
    after.people.row(id) == before.people.row(id)
      or (before.people.row(id) is some(was)
        and was.status is :invited(deadline)
        and deadline <= now
        and after.people.row(id) == Person { ..was, status: :lapsed })
  }
}
