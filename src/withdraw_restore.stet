// The routes by which someone leaves the line, declines an invitation or takes a decline back.
// `State.rules` refuses to withdraw or restore anyone whose request wasn't noted in the same
// change, and only these routes can note one.
import error
import server/http { Request, Response, SignedIn }
import server/saved_state { Tx }
import server/store
import server/verbs { Verbs }
import ./estimates
import ./forecast
import ./lapses
import ./people
import ./state { database, Id, State }

// The routes are added apart, so that each claim ties one path to its handler.
pub fn add_withdraw_route(edit router: http.Router<Text>) {
  claim before http.Router.adds(_, route, _) { route.text == "POST /people/:id/withdraw" }

  router.write("POST /people/:id/withdraw", withdraw)
}

pub fn add_restore_route(edit router: http.Router<Text>) {
  claim before http.Router.adds(_, route, _) { route.text == "POST /people/:id/restore" }

  router.with(
    http.Options { cpu: forecast.planning_time },
    group => group.write("POST /people/:id/restore", restore),
  )
}

pub type Wish = withdraw | restore
data Asked { wish: Wish, count: Int }

// The person who last asked for either, and how many times in a row. The count tells a new request
// from an earlier one of theirs. It's only read within a change, so it isn't saved.
pub type Wishes { latest: store.Table<Text, Asked, store.Unsaved> = store.Table() }

pub Wishes is store.Tables

pub fn Wishes.new() -> Wishes { Wishes {} }

pub fn Wishes.has_new(self, before: Wishes, wish: Wish, id: Str) -> Bool {
  @count(id) > before.count(id) and @latest.get(id)?.wish == wish
}

fn Wishes.count(self, id: Str) -> Int { @latest.get(id)?.count else 0 }

fn Wishes.note(edit self, wish: Wish, id: Str) {
  claim every other: Text { @latest.has(other) == (other == id) }
  claim @latest.row(id)?.wish == wish

  count = @count(id) + 1
  @latest.clear()
  @latest.put(id, Asked { wish, count })
}

fn withdraw(caller: SignedIn<Text>, request: Request, id: Id) -> Response {
  claim before Wishes.note(_, wish, noted) { wish is :withdraw and noted == id }

  database.write(request, caller, (state, _) => {
    var person = error.found(state.people.get(id))
    person.status = person.status.after_withdrawing() catch refusal {
      fail people.conflict(refusal)
    }

    state.wishes.note(:withdraw, id)
    state.people.put(id, person)
    http.json_of(200, people.view(state, id))
  })
}

fn restore(caller: SignedIn<Text>, request: Request, id: Id) -> Response {
  claim before Wishes.note(_, wish, noted) { wish is :restore and noted == id }

  database.write(request, caller, (state, tx) => {
    var person = error.found(state.people.get(id))
    status = person.status.after_restoring(tx.now) catch refusal { fail people.conflict(refusal) }
    if status != person.status {
      check_room(edit state, edit tx, person.neighborhood)
      person.status = status
      state.wishes.note(:restore, id)
      state.people.put(id, person)
    }

    http.json_of(200, people.view(state, id))
  })
}

// A decline frees its room, so a wave may have given that away since. Or couriers may have left.
fn check_room(edit state: State, edit tx: Tx, neighborhood: Text) {
  claim lapses.only_lapses(old state, state, tx.now)
  claim succeeds == estimates.has_room_in(forecast.Forecast.of(state), state, neighborhood)

  is_recycled = lapses.try_recycling(edit state, edit tx)
  if forecast.has_room(state, neighborhood) { return }
  if not is_recycled { fail lapses.still_recycling(:restore) }
  fail error.conflict("the couriers have no room for this invitation now", code: "no_room")
}
