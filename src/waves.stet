// Releases waves of invitations, at a manager's request or automatically.
import json { Json }
import server/http { Request, Response, Staff }
import server/jobs
import server/saved_state { Tx }
import server/verbs { Verbs }
import ./estimates { invited_in }
import ./fairness { is_fair_wave }
import ./forecast { Forecast }
import ./lapses
import ./line
import ./promises
import ./state { database, Invitation, State }

pub fn add_routes(edit router: http.Router<Text>) {
  router.with(
    http.Options { cpu: forecast.planning_time },
    group => group.write("POST /waves", release_now),
  )
  router.background(() => jobs.every(database, "automatic wave", 10m, release_if_automatic))
}

data Wave is Json { invited: Int, neighborhoods: Map<Text, Int> }

fn release_now(manager: Staff<Text>, request: Request) -> Response {
  database.write(request, manager, (state, tx) => {
    lapses.recycle_for_wave(edit state, edit tx)
    http.json_of(200, release(edit state, edit tx))
  })
}

fn release_if_automatic(edit state: State, edit tx: Tx) {
  if not state.policy.automatic_waves { return }
  lapses.recycle_for_wave(edit state, edit tx)
  wave = release(edit state, edit tx)
  if wave.invited > 0 {
    tx.log_after_commit("an automatic wave invited {wave.invited}")
  }
}

// A wave is planned and saved in one change, so that no courier can leave in between.
fn release(edit state: State, edit tx: Tx) -> Wave {
  proved require estimates.invitations_are_in_time(state, tx.now)
  claim is_fair_wave(old state, state, tx.now) and tx.now == (old tx).now

  // The plan is a way for the couriers to carry what the saved rows expect.
  spec planned = plan_wave(old state)
  claim estimates.describes(planned, old state)
  claim estimates.carries_the_wave(planned, Forecast.of(old state), old state, state)
  claim result.invited == planned.plan.invited.sum()
    and result.invited <= state.policy.max_wave_size
  claim result.invited == state.policy.max_wave_size
    or estimates.leaves_no_room(planned, old state, state)

  city = plan_wave(state)
  send_invitations(edit state, edit tx, city.neighborhoods, city.plan.invited)
  proof estimates.a_followed_plan_holds(city, Forecast.of(old state), old state, state)

  var neighborhoods = Map<Text, Int>()
  for at, count in city.plan.invited {
    if count > 0 { neighborhoods[city.neighborhoods[at]] = count }
  }

  Wave { invited: city.plan.invited.sum(), neighborhoods }
}

fn plan_wave(state: State) -> Forecast {
  spec plan = result.plan
  claim estimates.describes(result, state)
  claim result.neighborhoods == Forecast.of(state).neighborhoods
  claim result.periods == Forecast.of(state).periods
  claim plan.unmatched == Forecast.of(state).plan.unmatched
  claim plan.invited.sum() <= state.policy.max_wave_size
  claim plan.invited.sum() == state.policy.max_wave_size
    or every at in 0..plan.waiting.size { plan.is_full(at) }

  var city = Forecast.of(state)
  city.plan.invite(state.policy.max_wave_size)
  city
}

fn send_invitations(edit state: State, edit tx: Tx, neighborhoods: [Text], counts: [Size]) {
  proved require estimates.are_distinct(neighborhoods) and counts.size == neighborhoods.size
  claim is_fair_wave(old state, state, tx.now) and tx.now == (old tx).now
  claim estimates.invites_just(neighborhoods, counts, old state, state)

  for at, id in neighborhoods {
    invariant is_fair_wave(old state, state, tx.now) and tx.now == (old tx).now

    spec earlier = state
    for sent in 0..counts[at] {
      invariant every other: Text {
        invited_in(old state, state, other)
          == invited_in(old state, earlier, other) + if other == id { sent } else { 0 }
      }

      spec so_far = state
      invite_next(edit state, edit tx, id)
      proof fairness.fair_waves_add_up(old state, so_far, state, tx.now)
    }
  }
}

fn invite_next(edit state: State, edit tx: Tx, neighborhood: Str) {
  claim is_fair_wave(old state, state, tx.now) and tx.now == (old tx).now
  claim every other: Text {
    invited_in(old state, state, other) == Int(other == neighborhood)
  }

  sent = state.invitations_sent(neighborhood)
  for_referral = line.is_referral_turn(sent, state.policy.referral_percent)
  (id, _) = line.next_to_invite(state, neighborhood, for_referral)
    else panic("a plan only invites those who wait")
  expires_at = tx.now + 1h * state.policy.invitation_hours
  _ = state.people.update(id, person => { person.status = :invited(expires_at) })
  state.invitations.insert(tx.new_id(), Invitation {
    person: id,
    neighborhood,
    sent_at: tx.now,
    expires_at,
  })

  // The proof of the referrals' share relies on this.
  if state.invitations_sent(neighborhood) != sent + 1 { panic("an invitation takes one turn") }

  // The parts of a fair wave are proved one at a time, which keeps each search short.
  prove fairness.only_invites(old state, state)
  prove fairness.lists_only_these(old state, state, tx.now)
  prove promises.lists_everyone_once(old state, state)
  prove fairness.only_referrals_jump(old state, state)
  prove fairness.sent_to(old state, neighborhood) == sent
  prove fairness.sent_to(state, neighborhood) == sent + 1
  prove every other: Text {
    other == neighborhood or fairness.sent_to(state, other) == fairness.sent_to(old state, other)
  }

  prove every other: Text {
    if state.people.row(other) is some(waiter)
        and waiter.status is :waiting
        and waiter.neighborhood != neighborhood {
      fairness.is_fair_to(waiter, old state, state)
    }
  }

  prove every other: Text {
    if state.people.row(other) is some(waiter)
        and waiter.status is :waiting
        and waiter.neighborhood == neighborhood {
      fairness.is_fair_to(waiter, old state, state)
    }
  }

  prove fairness.referrals_have_their_share(old state, state)
}
