import tasks
import server/scenarios { anonymous, kill, start, wait }
import ./scenes {
  accept_for, add_courier, app, fill_docks, line_up, listed, open_docks, release_wave, set_policy,
  status_of, with_server, withdraw_for,
}

fn invitation_ids() -> List<Text> {
  feed = app().get("/invitations")
  List.filled_by(feed.int_at("invitations.size"), at => feed.text_at("invitations.{at}.id"))
}

test "the app can read the invitations a page at a time" with scenarios {
  with_server(() => {
    fill_docks(2, ["a", "b", "c", "d"])
    first = app().get("/invitations?limit=1")
    expect first.int_at("invitations.size") == 1
    rest = app().get("/invitations?after={first.text_at("invitations.0.id")}")
    expect rest.int_at("invitations.size") == 1 and rest.text_at("invitations.0.person") == "b"
  })
}

test "an id that isn't on the list of invitations is refused" with scenarios {
  with_server(() => {
    fill_docks(3, ["ann", "bo", "cat", "dev"])
    ids = invitation_ids()
    cut_short = ids[0].first_bytes(ids[0].size - 1)
    for last_seen in ["undefined", "null", "1", "ann", "{cut_short}", "0", "{ids[2]}x"] {
      reply = app().get("/invitations?after={last_seen}")
      expect reply.status() == 400 and reply.text_at("error") == "unknown_invitation"
    }
  })
}

test "a query that can't be read, or whose limit is out of range, is a bad request" with scenarios {
  with_server(() => {
    fill_docks(2, ["a", "b", "c", "d"])
    first = invitation_ids()[0]
    for query in ["limit=0", "limit=1001", "after=%FF", "after={first}&after={first}"] {
      reply = app().get("/invitations?{query}")
      expect reply.status() == 400 and reply.text_at("error") == "bad_request"
    }
  })
}

test "the list is read from its start or from any of its ids, and only with a token"
    with scenarios {
  with_server(() => {
    fill_docks(3, ["ann", "bo", "cat", "dev"])
    ids = invitation_ids()
    expect listed("") == ["ann", "bo", "cat"] and listed("after=") == ["ann", "bo", "cat"]
    expect listed("after={ids[0]}&limit=1") == ["bo"]
    expect listed("after={ids[2]}").is_empty()
    expect anonymous().get("/invitations?after=undefined").status() == 401
  })
}

test "an invitation's id stays good, whatever became of its person" with scenarios {
  with_server(() => {
    fill_docks(3, ["ann", "bo", "cat", "dev"])
    ids = invitation_ids()
    expect withdraw_for("bo").status() == 200
    line_up("docks", ["bo"])
    expect accept_for("cat").status() == 200
    kill()
    start([])
    expect release_wave() == 1
    expect listed("after={ids[1]}") == ["cat", "dev"]

    wait(400 * 24h)
    expect status_of("ann") == "lapsed"
    expect listed("after={ids[0]}") == ["bo", "cat", "dev"] and listed("after={ids[2]}") == ["dev"]
  })
}

// What an app may do to an id before it sends it back.
type Slip = keep | replace(Text) | cut(u8) | prepend(Text) | append(Text) | alter(u8) | shout

fn Slip.applied_to(self, id: Text) -> Text {
  match self {
    :keep => id
    :replace(text) => text
    :cut(size) => id.first_bytes(Int(size) % id.size)
    :prepend(text) => text + id
    :append(text) => id + text
    :alter(digit) => "{id.first_bytes(id.size - 1)}{Int(digit % 16).hex(1)}"
    :shout => id.upper_ascii()
  }
}

type Seen = Int where 0 <= it < 3
type ShortPage = Int where 1 <= it <= 4

fn check_reading(seen: Seen, slip: Slip, limit: ShortPage) {
  with_server(() => {
    fill_docks(3, ["ann", "bo", "cat", "dev"])
    ids = invitation_ids()
    last_seen = slip.applied_to(ids[seen])
    query = "after={last_seen.percent_encode()}&limit={limit}"
    everyone: List<Text> = ["ann", "bo", "cat"]
    if last_seen.is_empty() {
      expect listed(query) == everyone.first_items(limit)
    } else if ids.find(last_seen) is some(at) {
      expect listed(query) == everyone[at + 1..].first_items(limit)
    } else {
      reply = app().get("/invitations?{query}")
      expect reply.status() == 400 and reply.text_at("error") == "unknown_invitation"
    }
  })
}

test "the app gets what comes next, or is told that its id isn't on the list" (
  seen: Seen,
  slip: Slip,
  limit: ShortPage,
) with scenarios {
  check_reading(seen, slip, limit)
}

test "an id is refused if it's padded, or too long to be a table's key" with scenarios {
  check_reading(0, each(Slip.append(" "), Slip.replace(" "), Slip.replace("a".repeat(9_000))), 1)
}

test "an app that reads on while waves go out gets each invitation once" with scenarios {
  with_server(() => {
    open_docks(2, ["a", "b", "c", "d"])
    set_policy(`{"max_wave_size":1}`)
    add_courier("di", 2, ["docks"])
    told = simulate(only: [], () => tasks.map_index(3, at => {
      if at == 0 { return read_one_by_one(4) }
      expect release_wave() + release_wave() == 2
      List<Text>()
    }))

    expect told[0] == ["a", "b", "c", "d"]
  })
}

fn read_one_by_one(count: Int) -> List<Text> {
  var told = List<Text>(), last_seen = ""
  while told.size < count {
    page = app().get("/invitations?after={last_seen}&limit=1")
    if page.int_at("invitations.size") == 0 { continue }
    told.push(page.text_at("invitations.0.person"))
    last_seen = page.text_at("invitations.0.id")
  }

  told
}
