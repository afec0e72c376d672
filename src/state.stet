// The stored data. Its part state_rules.stet has the rules that every change to it has to pass.
part state_rules

import error
import json { Json }
import server/saved_state { Tx }
import server/store
import ./estimates
import ./fairness
import ./promises
import ./status { Status }
import ./withdraw_restore

const id_bytes = ascii_set_where(c => c is 'a'..='z' | 'A'..='Z' | '0'..='9' | '-' | '_')

// The company's own id for a neighborhood, a period, a courier or a customer.
pub type Id = Text
  where 1 <= it.size <= 64 and it.bytes.all(byte => id_bytes.has(byte)),
    "must be 1 to 64 letters, digits, hyphens or underscores"

// The percentage of orders that come in one period.
pub type Share = Int where 0 <= it <= 100

pub type CityShares = Map<Id, Share>
  where it.size <= 6 and (it.is_empty() or it.values().sum() == 100),
    "must be up to 6 shares that add up to 100, or none"

pub type Hundredths = Decimal(2)
pub type OrdersPerMember = Hundredths where 0.1 <= it <= 50

pub data Neighborhood {
  orders_per_member: OrdersPerMember,  // in a week
  shares: Map<Text, Share>? = none,    // by period, unless it follows the city's
}

pub fn Neighborhood.named_periods(self) -> List<Text> { @shares?.keys() else [] }

pub fn Neighborhood.shares_add_up(self) -> Bool {
  shares = @shares else return true
  shares.values().sum() == 100
}

pub type Hours = Hundredths where 0 <= it <= 168
pub type OrdersPerHour = Hundredths where 0.1 <= it <= 10

pub type Reach = List<Id>
  where 1 <= it.size <= 25 and it.all(id => it.count(other => other == id) == 1),
    "must be 1 to 25 different neighborhoods"

// A courier's hours in a week may be split in any way among their neighborhoods.
pub data Courier {
  hours: Hours,
  orders_per_hour: OrdersPerHour,
  neighborhoods: Reach,
  shifts: Map<Text, Hours>? = none,  // those of the hours that are for just one period
}

pub fn Courier.named_periods(self) -> List<Text> { @shifts?.keys() else [] }

// The hours that may be used in any period.
pub fn Courier.free_hours(self) -> Hundredths {
  shifts = @shifts else return @hours
  Hundredths.units(@hours.units - shifts.values().sum(hours => hours.units))
}

// Tickets are handed out in the order that people join, so they are the waiting order.
pub data Person {
  neighborhood: Text,
  ticket: Int,
  status: Status = :waiting,
  referred_by: Text? = none,
}

pub data PersonIndexes {
  line: store.Index<(Text, Int)>,      // those who are waiting, by neighborhood and ticket
  referred: store.Index<(Text, Int)>,  // those of them who were referred
  invited: store.Index<Text>,          // by neighborhood
  members: store.Index<Text>,          // by neighborhood
  lapses: store.Due,
}

pub PersonIndexes is store.Indexes<Text, Person> {
  fn add_keys(edit self, _id: Text, person: Person) {
    // A forecast counts people by these two.
    claim every neighborhood: Text {
      is_here = neighborhood == person.neighborhood
      @members.has(neighborhood)
          == ((old @members).has(neighborhood) or (is_here and person.status is :member))
        and @invited.has(neighborhood)
          == ((old @invited).has(neighborhood) or (is_here and person.status is :invited(_)))
    }

    match person.status {
      :waiting => {
        place = (person.neighborhood, person.ticket)
        @line.add(place)
        if person.referred_by is not none { @referred.add(place) }
      }
      :invited(expires_at) => {
        @invited.add(person.neighborhood)
        @lapses.add(expires_at)
      }
      :member => @members.add(person.neighborhood)
      :lapsed | :withdrawn | :declined(_) => {}
    }
  }
}

// A record that an invitation was sent. What became of it is in the person's status.
pub data Invitation { person: Text, neighborhood: Text, sent_at: Moment, expires_at: Moment }

pub data InvitationIndexes { neighborhood: store.Index<Text> }

pub InvitationIndexes is store.Indexes<Text, Invitation> {
  fn add_keys(edit self, _id: Text, invitation: Invitation) {
    @neighborhood.add(invitation.neighborhood)
  }
}

pub type ReferralPercent = Int where 0 <= it <= 100
pub type AcceptancePercent = Int where 1 <= it <= 100
pub type InvitationHours = Int where 1 <= it <= 8_760
pub type WaveSize = Int where 1 <= it <= 5_000  // Other writers wait while a wave is saved.

pub data Policy {
  acceptance_percent: AcceptancePercent = 100,  // how much of a member an invitation counts for
  referral_percent: ReferralPercent = 20,
  invitation_hours: InvitationHours = 72,
  max_wave_size: WaveSize = 5_000,
  automatic_waves: Bool = false,  // off until managers have set the city up
}

pub Policy is Json

pub type State {
  pub neighborhoods: store.Table<Text, Neighborhood> = store.Table(),
  pub couriers: store.Table<Text, Courier> = store.Table(),
  pub people: store.Table<Text, Person, store.InMemory, PersonIndexes> = store.Table(),
  pub invitations: store.Table<Text, Invitation, store.InMemory, InvitationIndexes> = store.Table(),
  pub periods: CityShares = Map(),
  pub policy: Policy = Policy {},
  pub last_ticket: Int = 0,
  pub probes: Int = 0,  // only there to give the health check something to save
  // Who asked, in this change, to withdraw or to be restored.
  pub wishes: withdraw_restore.Wishes = withdraw_restore.Wishes(),
}

pub State is store.Tables { wishes as "withdrawals" }

pub const database = saved_state.Database<State>.new()

// Refuses a request whose body names a neighborhood that doesn't exist.
pub fn State.check_neighborhood(self, id: Str) {
  error.check(@neighborhoods.has(id), "there's no such neighborhood", code: "unknown_neighborhood")
}

pub fn State.has_periods(self, ids: [Text]) -> Bool { ids.all(id => @periods.has(id)) }

// Refuses a request that names a period that doesn't exist.
pub fn State.check_periods(self, ids: [Text]) {
  error.check(@has_periods(ids), "there's no such period", code: "unknown_period")
}

pub fn State.has_every_named_period(self) -> Bool {
  @neighborhoods.all().values().all(it => @has_periods(it.named_periods()))
    and @couriers.all().values().all(it => @has_periods(it.named_periods()))
}

// Counts those who joined this person's line before them, and are still waiting.
pub fn State.count_ahead_of(self, person: Person) -> Int {
  @people
    .all_by(it => it.line)
    .under(person.neighborhood)
    .before((person.neighborhood, person.ticket))
    .count()
}

pub fn State.first_in_line(self, neighborhood: Str) -> (Text, Person)? {
  @people.all_by(it => it.line).under(neighborhood).limit(1).to_list().first()
}

pub fn State.first_referred(self, neighborhood: Str) -> (Text, Person)? {
  @people.all_by(it => it.referred).under(neighborhood).limit(1).to_list().first()
}

pub fn State.invitations_sent(self, neighborhood: Str) -> Size {
  @invitations.count_by(it => it.neighborhood, neighborhood)
}

// Those whose invitation has reached its deadline, and isn't yet marked as lapsed.
pub fn State.due_to_lapse(self, now: Moment, limit: Size) -> List<Text> {
  claim if limit > 0 and result.is_empty() { estimates.invitations_are_in_time(self, now) }

  @people.all_by(it => it.lapses.index).through(now).limit(limit).keys()
}

pub data Headcount { waiting: Size, invited: Size, members: Size }

pub fn State.headcount(self, neighborhood: Str) -> Headcount {
  // The store counts no further than 1 << 50.
  claim result.members == min(@people.rows_with(it => it.members, neighborhood).size(), 1 << 50)
  claim result.invited == min(@people.rows_with(it => it.invited, neighborhood).size(), 1 << 50)

  Headcount {
    waiting: @people.all_by(it => it.line).under(neighborhood).count(),
    invited: @people.count_by(it => it.invited, neighborhood),
    members: @people.count_by(it => it.members, neighborhood),
  }
}
