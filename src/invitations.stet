// The list of the invitations that were sent, which the app reads to learn whom to tell.
import error
import json { Json }
import server/http { Request, SignedIn }
import server/verbs { Verbs }
import ./state { database, Invitation, State }

pub fn add_routes(edit router: http.Router<Text>) { router.read("GET /invitations", list) }

type PageSize = Int where 1 <= it <= 1_000
data Wanted is http.Query { after: Text = "", limit: PageSize = 100 }

data InvitationView is Json {
  id: Text,
  person: Text,
  neighborhood: Text,
  sent_at: Moment,
  expires_at: Moment,
}

data Invitations is Json { invitations: List<InvitationView> }

fn list(_: SignedIn<Text>, request: Request, wanted: Wanted) -> Invitations {
  database.read(request, state => {
    page = read_on(state, wanted.after, wanted.limit)
    Invitations { invitations: page.map(((id, invitation)) => view(id, invitation)) }
  })
}

// Ids sort by age, so the app gets each invitation once if it passes the last id that it has seen.
fn read_on(state: State, last_seen: Text, limit: PageSize) -> List<(Text, Invitation)> {
  claim succeeds == (last_seen == "" or state.invitations.row(last_seen) is not none)

  // The page has only later invitations, in order, and none of them twice.
  claim if succeeds {
    result.size <= limit
      and every (id, entry) in result { id > last_seen and state.invitations.row(id) == entry }
  }

  claim if succeeds {
    every at in 1..result.size { result[at - 1].0 < result[at].0 }
  }

  // A later one is only left out if the page is full, and then it comes after the page's last.
  claim if succeeds {
    every id: Text {
      if id > last_seen and state.invitations.row(id) is some(entry) {
        result.has((id, entry)) or (result.size == limit and id > result[limit - 1].0)
      }
    }
  }

  error.check(
    last_seen.is_empty() or state.invitations.has(last_seen),
    "`after` isn't the id of an invitation",
    code: "unknown_invitation",
  )
  state.invitations.all().after(last_seen).limit(limit).to_list()
}

fn view(id: Str, take invitation: Invitation) -> InvitationView {
  Invitation { person, neighborhood, sent_at, expires_at } = take invitation
  InvitationView { id, person, neighborhood, sent_at, expires_at }
}
