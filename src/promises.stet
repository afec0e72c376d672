// The promises that `State.rules` holds every change to, whichever route or job made it.
import ./forecast { Forecast }
import ./state { Invitation, Person, State }

pub fn members_stay(before: State, after: State) -> Bool {
  after.people.all_old_rows(before.people, person => person.status is not :member)
}

pub fn new_members_accepted_in_time(before: State, after: State, now: Moment) -> Bool {
  after.people.all_changes(before.people, (_, was, person) => {
    person?.status is not some(:member)
      or (was?.status is some(:invited(deadline)) and now < deadline)
  })
}

pub fn invitations_last(before: State, after: State, now: Moment) -> Bool {
  after.people.all_changes(before.people, (_, was, person) => {
    some(:invited(deadline)) = was?.status else return true
    match person?.status {
      some(:invited(kept) | :declined(kept)) => kept == deadline
      some(:member) => true
      some(:lapsed) => now >= deadline
      some(:waiting | :withdrawn) | none => false
    }
  })
}

// A decline keeps all that its invitation had, and isn't edited afterward.
pub fn declines_are_real(before: State, after: State) -> Bool {
  after.people.all_changes(before.people, (_, was, changed) => {
    person = changed else return true
    :declined(deadline) = person.status else return true
    was == person or was == Person { ..person, status: :invited(deadline) }
  })
}

// Someone who waits leaves the line only by being invited or by withdrawing. Their neighborhood and
// ticket stay as they are until they've lapsed or withdrawn.
pub fn places_are_kept(before: State, after: State) -> Bool {
  after.people.all_changes(before.people, (_, was, changed) => {
    earlier = was else return true
    if earlier.status is :lapsed | :withdrawn | :declined(_) { return true }
    person = changed else return false
    person.neighborhood == earlier.neighborhood
      and person.ticket == earlier.ticket
      and not (earlier.status is :waiting and person.status is :lapsed)
  })
}

// Waves only go to the neighborhoods on record, so removing one would take its whole line's places.
pub fn neighborhoods_stay(before: State, after: State) -> Bool {
  after.neighborhoods.all_changes(before.neighborhoods, (_, _, changed) => changed is not none)
}

pub fn withdrawals_were_requested(before: State, after: State) -> Bool {
  after.people.all_changes(before.people, (id, was, person) => {
    person?.status is not some(:withdrawn | :declined(_))
      or was?.status == person?.status
      or after.wishes.has_new(before.wishes, :withdraw, id)
  })
}

// This covers every way of becoming invited, apart from out of the line.
pub fn restores_undo_declines(before: State, after: State, now: Moment) -> Bool {
  after.people.all_changes(before.people, (id, was, changed) => {
    person = changed else return true
    :invited(deadline) = person.status else return true
    if was?.status is some(:waiting | :invited(_)) { return true }
    was == Person { ..person, status: :declined(deadline) }
      and now < deadline
      and after.wishes.has_new(before.wishes, :restore, id)
  })
}

// This covers someone who comes back too, who mustn't bring their old ticket or referral.
pub fn newcomers_go_to_the_back(before: State, after: State) -> Bool {
  before.last_ticket <= after.last_ticket
    and after.people.all_changes(before.people, (_, was, changed) => {
      person = changed else return true
      person.status is not :waiting
        or was?.status is some(:waiting)
        or (before.last_ticket < person.ticket <= after.last_ticket and person.referred_by is none)
    })
}

// A later ticket then puts a newcomer behind everyone, and two who join in one change don't tie.
pub spec fn tickets_give_an_order(state: State) -> Bool {
  every id: Text {
    if state.people.row(id) is some(person) and person.status is :waiting {
      person.ticket <= state.last_ticket and holds_ticket_alone(state, id, person.ticket)
    }
  }
}

spec fn holds_ticket_alone(state: State, holder: Text, ticket: Int) -> Bool {
  every id: Text {
    if state.people.row(id) is some(other) and other.status is :waiting and other.ticket == ticket {
      id == holder
    }
  }
}

pub proof fn a_new_city_is_in_order() { claim tickets_give_an_order(State {}) }

pub fn referrals_come_from_members(before: State, after: State) -> Bool {
  after.people.all_changes(before.people, (_, was, changed) => {
    person = changed else return true
    if person.status is :waiting and was?.status is not some(:waiting) { return true }
    earlier = was else return person.referred_by is none
    person.referred_by == earlier.referred_by
      or (earlier.referred_by is none
        and person.status is :waiting
        and person.referred_by is some(referrer)
        and before.people.get(referrer)?.status is some(:member))
  })
}

pub fn invitations_stay_listed(before: State, after: State) -> Bool {
  after.invitations.all_old_rows(before.invitations, _ => false)
}

pub fn listed_invitations_are_real(before: State, after: State, now: Moment) -> Bool {
  after.invitations.all_changes(before.invitations, (_, _, added) => {
    entry = added else return true
    is_real(before, after, entry, now)
  })
}

// Whether the entry is about someone who was waiting, and has just been invited as it says.
pub fn is_real(before: State, after: State, entry: Invitation, now: Moment) -> Bool {
  person = after.people.get(entry.person) else return false
  before.people.get(entry.person)?.status is some(:waiting)
    and person.status == :invited(entry.expires_at)
    and person.neighborhood == entry.neighborhood
    and entry.sent_at == now
    and entry.expires_at == now + 1h * before.policy.invitation_hours
}

// The app reads on from the last id that it has seen, so it would miss an entry with a lower one.
pub fn invitations_are_listed_in_order(before: State, after: State) -> Bool {
  [latest] = before.invitations.all().reversed().limit(1).keys() else return true
  after.invitations.all_changes(before.invitations, (id, _, _) => id > latest)
}

pub fn each_invitation_is_listed_once(before: State, after: State) -> Bool {
  var listed = List<Text>()
  _ = after.invitations.all_changes(before.invitations, (_, _, added) => {
    if added is some(entry) { listed.push(entry.person) }
    true
  })

  listed.sorted() == newly_invited(before, after).by_wave.map(((id, _)) => copy id).sorted()
}

// The same, in the form that's proved.
pub spec fn lists_everyone_once(before: State, after: State) -> Bool {
  every id: Text {
    after.invitations.sum_change(before.invitations, entry => Int(entry.person == id))
      == Int(is_invited(after, id) and not is_invited(before, id) and not has_declined(before, id))
  }
}

pub spec fn is_invited(state: State, id: Text) -> Bool {
  state.people.row(id)?.status is some(:invited(_))
}

pub spec fn has_declined(state: State, id: Text) -> Bool {
  state.people.row(id)?.status is some(:declined(_))
}

pub fn only_referrals_jump_the_line(before: State, after: State) -> Bool {
  by_neighborhood(newly_invited(before, after).by_either()).all((neighborhood, invited) => {
    (_, front) = after.first_in_line(neighborhood) else return true
    invited.all(person => person.referred_by is not none or person.ticket <= front.ticket)
  })
}

// Each wave's share is exact, so under one policy the shares add up over any run of waves.
pub fn referrals_keep_to_their_share(before: State, after: State) -> Bool {
  percent = before.policy.referral_percent
  by_neighborhood(newly_invited(before, after).by_wave).all((neighborhood, invited) => {
    (_, front) = after.first_in_line(neighborhood) else return true
    sent = before.invitations_sent(neighborhood)
    share = (sent + invited.size) * percent / 100 - sent * percent / 100
    jumped = invited.count(person => person.ticket > front.ticket)
    referred = invited.count(person => person.referred_by is not none)
    jumped <= share and (referred >= share or after.first_referred(neighborhood) is none)
  })
}

// Orders in a period that the city doesn't have, or in none, would be left out of every forecast.
pub fn shares_and_shifts_fit(before: State, after: State) -> Bool {
  shares_fit = after.neighborhoods.all_changes(before.neighborhoods, (_, _, changed) => {
    neighborhood = changed else return true
    after.has_periods(neighborhood.named_periods()) and neighborhood.shares_add_up()
  })

  shifts_fit = after.couriers.all_changes(before.couriers, (_, _, changed) => {
    courier = changed else return true
    after.has_periods(courier.named_periods()) and courier.free_hours() >= 0
  })

  shares_fit and shifts_fit and (after.periods == before.periods or after.has_every_named_period())
}

// This matches the orders afresh from the rows as they'd be saved, and doesn't trust the wave's
// plan.
pub fn couriers_can_cope(before: State, after: State) -> Bool {
  invited = newly_invited(before, after).by_either()
  if invited.is_empty() { return true }

  paused = Forecast.of(after).paused()
  invited.all(((_, person)) => not paused.has(person.neighborhood))
}

fn by_neighborhood(invited: [(Text, Person)]) -> Map<Text, List<Person>> {
  var groups = Map<Text, List<Person>>()
  for (_, person) in invited { groups.get_or_insert(person.neighborhood, []).push(person) }

  groups
}

// The people whom one change makes invited. Those who were restored are kept apart, since their
// invitation was listed and had its turn when it was first sent.
data NewlyInvited { by_wave: List<(Text, Person)> = [], by_restore: List<(Text, Person)> = [] }

fn NewlyInvited.by_either(take self) -> List<(Text, Person)> {
  @by_wave.append(take @by_restore)
  @by_wave
}

fn newly_invited(before: State, after: State) -> NewlyInvited {
  var invited = NewlyInvited {}
  _ = after.people.all_changes(before.people, (id, was, changed) => {
    person = changed else return true
    if person.status is not :invited(_) { return true }
    match was?.status {
      some(:invited(_)) => {}
      some(:declined(_)) => invited.by_restore.push((id, person))
      else => invited.by_wave.push((id, person))
    }

    true
  })

  invited
}
