// The route by which someone leaves the line or declines an invitation. `State.rules` refuses to
// withdraw anyone whose request wasn't noted in the same change, and only this route can note one.
import error
import server/http { Request, Response, SignedIn }
import server/store
import server/verbs { Verbs }
import ./people
import ./state { database, Id }

pub fn add_routes(edit router: http.Router<Text>) {
  claim before http.Router.adds(_, route, _) { route.text == "POST /people/:id/withdraw" }

  router.write("POST /people/:id/withdraw", withdraw)
}

// The person who last asked to withdraw, and how many times in a row. The count tells a new request
// from an earlier one of theirs. It's only read within a change, so it isn't saved.
pub type Requests { latest: store.Table<Text, Int, store.Unsaved> = store.Table() }

pub Requests is store.Tables

pub fn Requests.new() -> Requests { Requests {} }

pub fn Requests.has_new(self, before: Requests, id: Str) -> Bool { @count(id) > before.count(id) }

fn Requests.count(self, id: Str) -> Int { @latest.get(id) else 0 }

fn Requests.note(edit self, id: Str) {
  claim every other: Text { @latest.has(other) == (other == id) }

  count = @count(id) + 1
  @latest.clear()
  @latest.put(id, count)
}

fn withdraw(caller: SignedIn<Text>, request: Request, id: Id) -> Response {
  claim before Requests.note(_, noted) { noted == id }

  database.write(request, caller, (state, _) => {
    var person = error.found(state.people.get(id))
    person.status = person.status.after_withdrawing() catch refusal {
      fail people.conflict(refusal)
    }

    state.withdrawals.note(id)
    state.people.put(id, person)
    http.json_of(200, people.view(state, id))
  })
}
