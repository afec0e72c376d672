// Chooses who gets a neighborhood's next invitation.
import ./fairness { kept_for_referrals }
import ./state { Person, ReferralPercent, State }

// Whether the invitation that follows the first `sent` is kept for a referral. Turns are counted
// across waves, so that a run of small waves gives referrals the same share as one large one.
pub fn is_referral_turn(sent: Size, percent: ReferralPercent) -> Bool {
  claim Int(result) == kept_for_referrals(sent + 1, percent) - kept_for_referrals(sent, percent)

  (sent + 1) * percent / 100 > sent * percent / 100
}

spec fn referral_turns(from: Size, to: Size, percent: ReferralPercent) -> Int {
  if to <= from { return 0 }
  referral_turns(from, to - 1, percent) + if is_referral_turn(to - 1, percent) { 1 } else { 0 }
}

// In any run of invitations, the referrals' turns are less than one away from their exact share.
pub proof fn referrals_get_their_share(from: Size, to: Size, percent: ReferralPercent) {
  require from <= to
  claim referral_turns(from, to, percent) == to * percent / 100 - from * percent / 100
  claim -100 < 100 * referral_turns(from, to, percent) - (to - from) * percent < 100

  if to > from { referrals_get_their_share(from, to - 1, percent) }
}

// A referral's turn that no referred person is waiting for goes to the front of the line.
pub fn next_to_invite(state: State, neighborhood: Str, for_referral: Bool) -> (Text, Person)? {
  claim if result is some((id, chosen)) {
    state.people.row(id) == chosen and waits_in(chosen, neighborhood)
  }

  // Nobody is passed over, except by a referred person on a referral's turn.
  claim every id: Text {
    if state.people.row(id) is some(other) and waits_in(other, neighborhood) {
      result is some((_, chosen))
        and (chosen.ticket <= other.ticket
          or (for_referral and chosen.referred_by is not none and other.referred_by is none))
    }
  }

  // On a referral's turn, it goes to the referred person who has waited longest.
  claim every id: Text {
    if for_referral
        and state.people.row(id) is some(other)
        and waits_in(other, neighborhood)
        and other.referred_by is not none {
      result is some((_, chosen))
        and chosen.referred_by is not none
        and chosen.ticket <= other.ticket
    }
  }

  referred = if for_referral { state.first_referred(neighborhood) } else { none }
  referred else state.first_in_line(neighborhood)
}

spec fn waits_in(person: Person, neighborhood: Str) -> Bool {
  person.status is :waiting and person.neighborhood == neighborhood
}
