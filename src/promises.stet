// The promises that `State.rules` holds every change to, whichever route or job made it.
import ./forecast { Forecast }
import ./state { Person, State }

pub fn members_stay(before: State, after: State) -> Bool {
  after.people.all_old_rows(before.people, person => person.status is not :member)
}

pub fn new_members_accepted_in_time(before: State, after: State, now: Moment) -> Bool {
  after.people.all_changes(before.people, (_, was, person) => {
    person?.status is not some(:member)
      or (was?.status is some(:invited(deadline)) and now < deadline)
  })
}

pub fn invitations_last(before: State, after: State, now: Moment) -> Bool {
  after.people.all_changes(before.people, (_, was, person) => {
    some(:invited(deadline)) = was?.status else return true
    now >= deadline or person?.status is some(:member | :withdrawn)
  })
}

pub fn only_referrals_jump_the_line(before: State, after: State) -> Bool {
  all_newly_invited(
    before,
    after,
    person => person.referred_by is not none or after.count_ahead_of(person) == 0,
  )
}

// This matches the orders afresh from the rows as they'd be saved, and doesn't trust the wave's
// plan.
pub fn couriers_can_cope(before: State, after: State) -> Bool {
  invites_nobody = all_newly_invited(before, after, _ => false)
  if invites_nobody { return true }

  paused = Forecast.of(after).paused()
  all_newly_invited(before, after, person => not paused.has(person.neighborhood))
}

fn all_newly_invited(before: State, after: State, rule: fn(Person) -> Bool) -> Bool {
  after.people.all_changes(before.people, (_, was, changed) => {
    person = changed else return true
    person.status is not :invited(_) or was?.status is some(:invited(_)) or rule(person)
  })
}
