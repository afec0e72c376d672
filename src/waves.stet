// Releases waves of invitations, and lists them for the app to pass on.
import json { Json }
import server/http { Request, Response, SignedIn, Staff }
import server/jobs
import server/saved_state { Tx }
import server/verbs { Verbs }
import ./forecast { Forecast }
import ./line
import ./promises
import ./state { database, Invitation, Person, State }

pub fn add_routes(edit router: http.Router<Text>) {
  router.write("POST /waves", release_now)
  router.read("GET /invitations", list_invitations)
  router.background(() => jobs.every(database, "automatic wave", 10m, release_if_automatic))
}

data Wave is Json { invited: Int, neighborhoods: Map<Text, Int> }

fn release_now(manager: Staff<Text>, request: Request) -> Response {
  database.write(request, manager, (state, tx) => http.json_of(200, release(edit state, edit tx)))
}

fn release_if_automatic(edit state: State, edit tx: Tx) {
  if not state.policy.automatic_waves { return }
  wave = release(edit state, edit tx)
  if wave.invited > 0 {
    tx.log_after_commit("an automatic wave invited {wave.invited}")
  }
}

// A wave is planned and saved in one change, so that no courier can leave in between.
fn release(edit state: State, edit tx: Tx) -> Wave {
  var city = Forecast.of(state), neighborhoods = Map<Text, Int>()
  city.plan.invite(state.policy.max_wave_size)
  for at, id in city.neighborhoods {
    invariant is_part_of_a_wave(old state, state, tx.now) and tx.now == (old tx).now

    count = city.plan.invited[at]
    if count > 0 { neighborhoods[id] = count }
    for _ in 0..count {
      invariant is_part_of_a_wave(old state, state, tx.now) and tx.now == (old tx).now

      invite_next(edit state, edit tx, id)
    }
  }

  Wave { invited: city.plan.invited.sum(), neighborhoods }
}

// What `State.rules` needs to know of a wave's invitations so far.
spec fn is_part_of_a_wave(before: State, after: State, now: Moment) -> Bool {
  only_invites(before, after)
    and lists_only_these(before, after, now)
    and promises.lists_everyone_once(before, after)
}

spec fn lists_only_these(before: State, after: State, now: Moment) -> Bool {
  every id: Text {
    after.invitations.row(id) == before.invitations.row(id)
      or (before.invitations.row(id) is none
        and after.invitations.row(id) is some(entry)
        and promises.is_real(before, after, entry, now))
  }
}

// All that has happened to anyone is that they were waiting, and are now invited.
spec fn only_invites(before: State, after: State) -> Bool {
  every id: Text {
    after.people.row(id) == before.people.row(id)
      or (before.people.row(id) is some(was)
        and after.people.row(id) is some(person)
        and was.status is :waiting
        and person.status is :invited(_)
        and person == Person { ..was, status: person.status })
  }
}

fn invite_next(edit state: State, edit tx: Tx, neighborhood: Str) {
  for_referral =
    line.is_referral_turn(state.invitations_sent(neighborhood), state.policy.referral_percent)
  (id, _) = line.next_to_invite(state, neighborhood, for_referral)
    else panic("a plan only invites those who wait")
  expires_at = tx.now + 1h * state.policy.invitation_hours
  _ = state.people.update(id, person => { person.status = :invited(expires_at) })
  state.invitations.insert(tx.new_id(), Invitation {
    person: id,
    neighborhood,
    sent_at: tx.now,
    expires_at,
  })
}

type PageSize = Int where 1 <= it <= 1_000
data Wanted is http.Query { after: Text = "", limit: PageSize = 100 }

data InvitationView is Json {
  id: Text,
  person: Text,
  neighborhood: Text,
  sent_at: Moment,
  expires_at: Moment,
}

data Invitations is Json { invitations: List<InvitationView> }

// Ids sort by age, so the app gets each invitation once if it passes the last id that it has seen.
fn list_invitations(_: SignedIn<Text>, request: Request, wanted: Wanted) -> Invitations {
  database.read(request, state => {
    rows = state.invitations.all().after(wanted.after).limit(wanted.limit)
    Invitations { invitations: rows.map(row => view(row.key(), row.value())) }
  })
}

fn view(id: Str, take invitation: Invitation) -> InvitationView {
  Invitation { person, neighborhood, sent_at, expires_at } = take invitation
  InvitationView { id, person, neighborhood, sent_at, expires_at }
}
