// Whom a wave may invite, in terms of the rows before and after it. This is for proofs, and
// promises.stet has the checks that run.
import ./promises
import ./state { Person, ReferralPercent, State }

pub spec fn is_fair_wave(before: State, after: State, now: Moment) -> Bool {
  only_invites(before, after)
    and lists_only_these(before, after, now)
    and promises.lists_everyone_once(before, after)
    and only_referrals_jump(before, after)
    and referrals_have_their_share(before, after)
}

// All that happens to anyone is that they were waiting, and are now invited.
pub spec fn only_invites(before: State, after: State) -> Bool {
  after.policy == before.policy
    and after.people.has_same_origin(before.people)
    and after.invitations.has_same_origin(before.invitations)
    and every id: Text {
      after.people.row(id) == before.people.row(id)
        or (before.people.row(id) is some(was)
          and after.people.row(id) is some(person)
          and was.status is :waiting
          and person.status is :invited(_)
          and person == Person { ..was, status: person.status })
    }
}

pub spec fn lists_only_these(before: State, after: State, now: Moment) -> Bool {
  every id: Text {
    after.invitations.row(id) == before.invitations.row(id)
      or (before.invitations.row(id) is none
        and after.invitations.row(id) is some(entry)
        and promises.is_real(before, after, entry, now))
  }
}

// Whoever is invited ahead of someone who joined before them was referred.
pub spec fn only_referrals_jump(before: State, after: State) -> Bool {
  every waiter_id: Text {
    every id: Text {
      if after.people.row(waiter_id) is some(waiter)
          and waiter.status is :waiting
          and after.people.row(id) is some(person)
          and is_invited_ahead_of(person, waiter)
          and before.people.row(id)?.status is not some(:invited(_)) {
        person.referred_by is not none
      }
    }
  }
}

// Whoever holds or has declined an invitation is ahead of all who wait in their line, or will join
// it, unless they were referred. That's why a restore passes nobody.
pub spec fn the_invited_came_first(state: State) -> Bool {
  every id: Text {
    if state.people.row(id) is some(person)
        and person.status is :invited(_) | :declined(_)
        and person.referred_by is none {
      person.ticket <= state.last_ticket and is_ahead_of_the_line(state, person)
    }
  }
}

spec fn is_ahead_of_the_line(state: State, person: Person) -> Bool {
  every id: Text {
    if state.people.row(id) is some(waiter)
        and waiter.status is :waiting
        and waiter.neighborhood == person.neighborhood {
      person.ticket <= waiter.ticket
    }
  }
}

pub proof fn a_new_city_has_passed_nobody() { claim the_invited_came_first(State {}) }

pub spec fn restores_nobody(before: State, after: State) -> Bool {
  every id: Text {
    not (promises.has_declined(before, id) and promises.is_invited(after, id))
  }
}

// Nobody is passed by more people than the referrals' share of their neighborhood's invitations,
// and a referred person is only left waiting if that share all went to other referred people.
pub spec fn referrals_have_their_share(before: State, after: State) -> Bool {
  every id: Text {
    if after.people.row(id) is some(waiter) and waiter.status is :waiting {
      is_fair_to(waiter, before, after)
    }
  }
}

pub spec fn is_fair_to(waiter: Person, before: State, after: State) -> Bool {
  neighborhood = waiter.neighborhood
  percent = before.policy.referral_percent
  share = kept_for_referrals(sent_to(after, neighborhood), percent)
    - kept_for_referrals(sent_to(before, neighborhood), percent)
  passers = after.people.sum_change(before.people, it => Int(is_invited_ahead_of(it, waiter)))
  referred =
    after.people.sum_change(before.people, it => Int(is_invited_by_referral(it, neighborhood)))

  passers is some(passed_by)
    and passed_by <= share
    and referred is some(served)
    and (waiter.referred_by is none or share <= served)
}

// How many of a neighborhood's first `sent` invitations are kept for referrals.
pub spec fn kept_for_referrals(sent: Int, percent: ReferralPercent) -> Int { sent * percent / 100 }

// As the store counts them, which is up to a limit.
pub spec fn sent_to(state: State, neighborhood: Text) -> Int {
  min(state.invitations.rows_with(it => it.neighborhood, neighborhood).size(), 1 << 50)
}

spec fn is_invited_ahead_of(person: Person, waiter: Person) -> Bool {
  person.status is :invited(_)
    and person.neighborhood == waiter.neighborhood
    and person.ticket > waiter.ticket
}

spec fn is_invited_by_referral(person: Person, neighborhood: Text) -> Bool {
  person.status is :invited(_)
    and person.neighborhood == neighborhood
    and person.referred_by is not none
}

// What's true of each invitation is true of a whole wave.
pub proof fn fair_waves_add_up(first: State, middle: State, last: State, now: Moment) {
  require is_fair_wave(first, middle, now), is_fair_wave(middle, last, now)
  claim is_fair_wave(first, last, now)
}
