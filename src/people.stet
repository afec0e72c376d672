// The routes by which the company's app acts for its customers.
import error
import json { Json }
import server/http { Created, Reply, Request, Response, SignedIn, Staff }
import server/verbs { Verbs }
import ./state { database, Id, Person, State }
import ./status { Refusal }

pub fn add_routes(edit router: http.Router<Text>) {
  router.write("POST /people", join)
  router.read("GET /people/:id", show)
  router.write("POST /people/:id/referral", refer)
  router.write("POST /people/:id/accept", accept)
  router.with(
    http.Options { max_body: 1 << 20 },
    group => group.write("POST /imports", import_people),
  )
}

pub data PersonView {
  id: Text,
  neighborhood: Text,
  status: Text,
  position: Int?,  // in their neighborhood's line, from 1
  expires_at: Moment?,
  referred_by: Text?,
}

pub PersonView is Json

pub fn view(state: State, id: Str) -> PersonView {
  person = error.found(state.people.get(id))
  PersonView {
    id,
    neighborhood: person.neighborhood,
    status: person.status.word(),
    position: if person.status is :waiting { state.count_ahead_of(person) + 1 } else { none },
    expires_at: if person.status is :invited(deadline) { deadline } else { none },
    referred_by: person.referred_by,
  }
}

fn show(_: SignedIn<Text>, request: Request, id: Id) -> PersonView {
  database.read(request, state => view(state, id))
}

data Newcomer is Json { id: Id, neighborhood: Id }

fn add_to_line(edit state: State, newcomer: Newcomer) {
  state.check_neighborhood(newcomer.neighborhood)
  if state.people.get(newcomer.id) is some(known) and not known.status.has_left() {
    fail error.conflict("this person has already joined", code: "already_joined")
  }

  state.last_ticket += 1
  state.people.put(newcomer.id, Person {
    neighborhood: newcomer.neighborhood,
    ticket: state.last_ticket,
  })
}

fn join(caller: SignedIn<Text>, request: Request, newcomer: Newcomer) -> Response {
  database.write(request, caller, (state, _) => {
    add_to_line(edit state, newcomer)
    Created(view(state, newcomer.id)).respond()
  })
}

type Newcomers = List<Newcomer> where it.size <= 2_000
data Import is Json { people: Newcomers }
data Imported is Json { joined: Int }

// Adds part of an existing waiting list, in its order. If one person is refused, nobody is added.
fn import_people(manager: Staff<Text>, request: Request, batch: Import) -> Response {
  database.write(request, manager, (state, _) => {
    add_all_to_line(edit state, batch.people)
    Created(Imported { joined: batch.people.size }).respond()
  })
}

fn add_all_to_line(edit state: State, newcomers: [Newcomer]) {
  for at, newcomer in newcomers {
    invariant every id: Text {
      state.people.row(id) == (old state).people.row(id) or has_just_joined(old state, state, id)
    }

    add_to_line(edit state, newcomer) catch e { fail error.with_field(e, "people[{at}]") }
  }
}

spec fn has_just_joined(before: State, after: State, id: Text) -> Bool {
  before.people.row(id)?.status is none | some(:lapsed | :withdrawn | :declined(_))
    and after.people.row(id) is some(person)
    and person.status is :waiting
    and person.referred_by is none
    and before.last_ticket < person.ticket <= after.last_ticket
}

data Referral is Json { by: Id }

fn refer(caller: SignedIn<Text>, request: Request, id: Id, referral: Referral) -> Response {
  database.write(request, caller, (state, _) => {
    var person = error.found(state.people.get(id))
    if state.people.get(referral.by)?.status is not some(:member) {
      fail error.conflict("only a member can refer someone", code: "not_a_member")
    }

    if person.status is not :waiting {
      fail error.conflict("this person isn't waiting", code: "not_waiting")
    }

    if person.referred_by is none { person.referred_by = referral.by }
    state.people.put(id, person)
    http.json_of(200, view(state, id))
  })
}

fn accept(caller: SignedIn<Text>, request: Request, id: Id) -> Response {
  database.write(request, caller, (state, tx) => {
    var person = error.found(state.people.get(id))
    person.status = person.status.after_accepting(tx.now) catch refusal { fail conflict(refusal) }
    state.people.put(id, person)
    http.json_of(200, view(state, id))
  })
}

pub fn conflict(refusal: Refusal) -> error.Error {
  match refusal {
    :not_invited => error.conflict("this person has no invitation", code: "not_invited")
    :lapsed => error.conflict("the invitation has lapsed", code: "lapsed")
    :is_member => error.conflict("this person is already a member", code: "is_member")
    :not_declined => error.conflict("this person has no decline to take back", code: "not_declined")
  }
}
