// Watches everyone through a launch, mostly on automatic waves, to see that neither time nor a
// request about something else takes their place or their invitation. It needs no model of a wave.
import json { Json }
import random
import server/scenarios { kill, start, wait }
import ./scenes {
  accept_for, add_courier, add_neighborhood, app, join_line, line_up, manager, refer, release_wave,
  restore_for, set_policy, with_server, withdraw_for,
}

const everyone: List<Text> = ["ann", "bo", "cat", "dev", "eve", "fay", "gus", "hal"]
const neighborhoods: List<Text> = ["docks", "hill"]

data Shown is Json { neighborhood: Text, status: Text, position: Int?, expires_at: Moment? }
data Sent { person: Text, expires_at: Moment }
data Feed is Json { invitations: List<Sent> }
data Sighting { people: Map<Text, Shown>, invitations: List<Sent> }

fn look() -> Sighting {
  var people = Map<Text, Shown>()
  for id in everyone {
    people[id] = json.decode<Shown>(app().get("/people/{id}").body)
  }

  feed = json.decode<Feed>(app().get("/invitations?limit=1000").body)
  Sighting { people, invitations: feed.invitations }
}

// Returns the person that the step let join, accept, withdraw or be restored, if it did.
fn take_step(edit rng: random.Rng) -> Text? {
  (id, other) = (everyone[rng.below(everyone.size)], everyone[rng.below(everyone.size)])
  (neighborhood, courier) = (neighborhoods[rng.below(2)], "c{rng.below(2)}")
  match rng.below(20) {
    0..=2 => if join_line(neighborhood, id).status() == 201 { return id }
    3 | 4 => if accept_for(id).status() == 200 { return id }
    5 => if withdraw_for(id).status() == 200 { return id }
    6 => _ = refer(id, by: other)
    7 => add_courier(
      courier,
      rng.below(4),
      if rng.below(2) == 0 { [neighborhood] } else { neighborhoods },
    )
    8 | 9 => _ = manager().delete("/couriers/{courier}")
    10 => add_neighborhood(neighborhood, 1 + rng.below(3))
    11 => set_policy(
      json.object()
        .put("automatic_waves", rng.below(4) > 0)
        .put("invitation_hours", 1 + rng.below(72))
        .finish()
    )
    12 => _ = release_wave()
    13 => {
      kill()
      wait(1h * rng.below(5))
      start([])
    }
    14 => wait(24h * (1 + rng.below(4)))
    15 | 16 => if restore_for(id).status() == 200 { return id }
    else => wait(1m * rng.below(90))
  }

  none
}

fn check_nothing_was_taken(id: Str, before: Sighting, after: Sighting) {
  (was, now) = (before.people[id], after.people[id])
  expect now.neighborhood == was.neighborhood

  sent = after.invitations[before.invitations.size..].first_where(it => it.person == id)
  deadline = if was.status == "waiting" { sent?.expires_at } else { was.expires_at }
  if deadline is some(end) {
    expect now.expires_at == end or (now.status == "lapsed" and Clock.now() >= end)
  } else {
    expect now.status == was.status and (now.position else 0) <= (was.position else 0)
  }
}

test "only my own request or my deadline takes my place or my invitation" (seed: u16)
    with scenarios {
  with_server(() => {
    for neighborhood in neighborhoods { add_neighborhood(neighborhood) }
    for at, id in everyone { line_up(neighborhoods[at % 2], [id]) }
    add_courier("c0", 3, neighborhoods)
    set_policy(`{"automatic_waves":true}`)
    expect release_wave() == 3 and accept_for("ann").status() == 200

    var rng = random.new(seed), before = look()
    for _ in 0..20 {
      asker = take_step(edit rng)
      after = look()
      for id in everyone {
        if asker != id { check_nothing_was_taken(id, before, after) }
      }

      before = after
    }
  })
}
