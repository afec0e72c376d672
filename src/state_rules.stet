// How the rules about the stored data are enforced. promises.stet says what each of them means.
//
// - `keeps_rule` checks each change, and its `proved require` also has the rule proved of every
//   route and job. Use it wherever the prover can follow. The pair has to be in `rules` itself.
// - `guard_rule` only checks each change. It's for the rules that aren't proved in the form that
//   runs, and for the quotas, which an honest request can break.
part of state

pub State is saved_state.Stored {
  keeps_jobs = true

  // This runs after every change, whichever route or job made it. If a rule is broken, nothing is
  // saved.
  fn rules(before: State, after: State, edit tx: Tx) {
    // A new table won't compile until it's listed here.
    State {
      neighborhoods: _,
      couriers: _,
      people: _,
      invitations: _,
      periods: _,
      policy: _,
      last_ticket: _,
      probes: _,
      wishes: _,
    } = after

    // The line:
    newcomers_are_last = tx.keeps_rule(
      "a newcomer goes to the back of the line",
      promises.newcomers_go_to_the_back(before, after),
    )
    proved require newcomers_are_last

    places_are_kept =
      tx.keeps_rule("nobody's place in line changes", promises.places_are_kept(before, after))
    proved require places_are_kept

    neighborhoods_stay =
      tx.keeps_rule("a neighborhood is never removed", promises.neighborhoods_stay(before, after))
    proved require neighborhoods_stay

    referred_by_members = tx.keeps_rule(
      "a referral comes from a member, and stays on record",
      promises.referrals_come_from_members(before, after),
    )
    proved require referred_by_members

    // The list of invitations:
    listed_are_real = tx.keeps_rule(
      "a listed invitation was really sent",
      promises.listed_invitations_are_real(before, after, tx.now),
    )
    proved require listed_are_real

    stay_listed = tx.keeps_rule(
      "the list of invitations is only added to",
      promises.invitations_stay_listed(before, after),
    )
    proved require stay_listed

    // Lapsing, withdrawing and restoring:
    invitations_last = tx.keeps_rule(
      "an unanswered invitation lasts until its deadline",
      promises.invitations_last(before, after, tx.now),
    )
    proved require invitations_last

    withdrawn_on_request = tx.keeps_rule(
      "nobody is withdrawn without a request to withdraw them",
      promises.withdrawals_were_requested(before, after),
    )
    proved require withdrawn_on_request

    declines_are_real = tx.keeps_rule(
      "a decline is of the invitation that its person had",
      promises.declines_are_real(before, after),
    )
    proved require declines_are_real

    restored_on_request = tx.keeps_rule(
      "only a declined invitation comes back, as it was, in time and on request",
      promises.restores_undo_declines(before, after, tx.now),
    )
    proved require restored_on_request

    // Members:
    accepted_in_time = tx.keeps_rule(
      "a new member had an invitation that was in time",
      promises.new_members_accepted_in_time(before, after, tx.now),
    )
    proved require accepted_in_time

    members_stay = tx.keeps_rule("a member stays a member", promises.members_stay(before, after))
    proved require members_stay

    // Periods:
    periods_fit = tx.keeps_rule(
      "shares and shifts fit the city's periods",
      promises.shares_and_shifts_fit(before, after),
    )
    proved require periods_fit

    guard_unproved_rules(before, after, edit tx)
    guard_quotas(after, edit tx)

    // These never run, so they can be about every row, and not just those that changed.
    if not tx.skips_proof {
      proved require if promises.tickets_give_an_order(before) {
        promises.tickets_give_an_order(after)
      }

      proved require promises.lists_everyone_once(before, after)

      spec came_first = fairness.the_invited_came_first(before)
      proved require if came_first or fairness.restores_nobody(before, after) {
        fairness.only_referrals_jump(before, after)
      }

      proved require if came_first and promises.tickets_give_an_order(before) {
        fairness.the_invited_came_first(after)
      }
    }
  }
}

fn guard_unproved_rules(before: State, after: State, edit tx: Tx) {
  // These three gather a change's rows into lists, which a proof can't follow. So the first two are
  // proved in another form at the end of `rules`, and the third of each wave by `waves.release`.
  tx.guard_rule(
    "each invitation is listed once",
    promises.each_invitation_is_listed_once(before, after),
  )
  tx.guard_rule(
    "only referrals jump the line",
    promises.only_referrals_jump_the_line(before, after),
  )
  tx.guard_rule(
    "referrals get their share and no more",
    promises.referrals_keep_to_their_share(before, after),
  )

  // The store makes the ids, and a proof doesn't know that a new one sorts last.
  tx.guard_rule(
    "invitations are listed in order",
    promises.invitations_are_listed_in_order(before, after),
  )

  // This is a second opinion, from a fresh matching. What's proved is each wave's own plan.
  tx.guard_rule("the couriers can cope with a wave", promises.couriers_can_cope(before, after))
}

const max_neighborhoods = 200
const max_couriers = 2_000
const max_people = 1_000_000

// A rule that has a message refuses with 409. To break any other is a bug, and gets 500.
fn guard_quotas(after: State, edit tx: Tx) {
  tx.guard_rule(
    "the people are within their quota",
    after.people.size() <= max_people,
    message: "There are too many people.",
  )

  tx.guard_rule(
    "the couriers are within their quota",
    after.couriers.size() <= max_couriers,
    message: "There are too many couriers.",
  )

  tx.guard_rule(
    "the neighborhoods are within their quota",
    after.neighborhoods.size() <= max_neighborhoods,
    message: "There are too many neighborhoods.",
  )
}
