// A slow, plain launch, written from the spec and NOTES.md. It calls none of the server's code.

import json { Json }

pub type Neighborhood = docks | hill | park

// Rates and hours are in hundredths here, and orders are in millionths.
pub type Rate = Int where 10 <= it <= 300
pub type Time = Int where 0 <= it <= 1_200

pub type Acceptance = Int where 1 <= it <= 100
pub type Share = Int where 0 <= it <= 100
pub type Lifetime = Int where 1 <= it <= 3
pub type WaveLimit = Int where 1 <= it <= 8

pub data Terms {
  acceptance_percent: Acceptance,
  referral_percent: Share,
  invitation_hours: Lifetime,
  max_wave_size: WaveLimit,
}

pub Terms is Json

pub type Standing = waiting | invited | member | lapsed | withdrawn

pub data Resident {
  id: Text,
  neighborhood: Neighborhood,
  standing: Standing = :waiting,
  is_referred: Bool = false,
  has_declined: Bool = false,
  minutes_left: Int = 0,
}

// Percentages of orders, or hundredths of an hour, by the name of a period.
pub type ByPeriod = Map<Text, Int>

pub data Courier {
  time: Int,
  rate: Int,
  neighborhoods: List<Neighborhood>,
  shifts: ByPeriod = Map(),
}

pub fn Courier.orders_in(self, time: Int) -> Int { time * @rate * 100 }

pub fn Courier.free_time(self) -> Int { @time - @shifts.values().sum() }

// Some orders that one neighborhood expects in one period.
pub data Rush { neighborhood: Neighborhood, period: Text, orders: Int }

pub data Launch {
  terms: Terms,
  orders_per_member: [Int; 3] = [0; 3],  // by neighborhood
  periods: ByPeriod = Map(),
  own_shares: Map<Neighborhood, ByPeriod> = Map(),
  residents: List<Resident> = [],  // in the order that they joined
  couriers: Map<Text, Courier> = Map(),
  invited: List<Text> = [],
  sent: [Int; 3] = [0; 3],  // by neighborhood
}

pub fn Launch.stands(self, id: Str, standings: [Standing]) -> Bool {
  @residents.any(it => it.id == id and standings.has(it.standing))
}

// This and the next six return whether the request is allowed.
pub fn Launch.join(edit self, id: Str, neighborhood: Neighborhood) -> Bool {
  if @stands(id, [:waiting, :invited, :member]) { return false }
  @residents.retain(it => it.id != id)
  @residents.push(Resident { id, neighborhood })
  true
}

pub fn Launch.refer(edit self, id: Str, by: Str) -> Bool {
  if not (@stands(id, [:waiting]) and @stands(by, [:member])) { return false }
  @resident(id).is_referred = true
  true
}

pub fn Launch.accept(edit self, id: Str) -> Bool {
  if @stands(id, [:invited]) { @resident(id).standing = :member }
  @stands(id, [:member])
}

pub fn Launch.withdraw(edit self, id: Str) -> Bool {
  if @stands(id, [:invited]) { @resident(id).has_declined = true }
  if @stands(id, [:waiting, :invited]) { @resident(id).standing = :withdrawn }
  @stands(id, [:withdrawn, :lapsed])
}

pub fn Launch.set_periods(edit self, shares: ByPeriod) -> Bool {
  named = @own_shares.values() + @couriers.values().map(courier => copy courier.shifts)
  if not named.all(it => names_only(it, shares)) { return false }
  @periods = shares
  true
}

pub fn Launch.set_shares(edit self, neighborhood: Neighborhood, shares: ByPeriod) -> Bool {
  if not names_only(shares, @periods) or shares.values().sum() != 100 { return false }
  @own_shares[neighborhood] = shares
  true
}

pub fn Launch.hire(edit self, name: Str, courier: Courier) -> Bool {
  if not names_only(courier.shifts, @periods) or courier.free_time() < 0 { return false }
  @couriers[name] = courier
  true
}

// Returns the code of the refusal, if there is one.
pub fn Launch.restore(edit self, id: Str) -> Text? {
  resident = copy @resident(id)
  if resident.standing is :invited { return none }
  if not resident.has_declined { return "not_declined" }
  if resident.minutes_left <= 0 { return "lapsed" }
  if not @has_room(resident.neighborhood) { return "no_room" }
  @resident(id).standing = :invited
  @resident(id).has_declined = false
  none
}

fn names_only(named: ByPeriod, periods: ByPeriod) -> Bool { named.all((id, _) => periods.has(id)) }

fn Launch.resident(self, id: Str) -> edit Resident {
  @residents.first_where(it => it.id == id) else panic("they have joined")
}

pub fn Launch.wait(edit self, minutes: Int) {
  for edit resident in @residents {
    resident.minutes_left -= minutes
    if resident.standing is :invited and resident.minutes_left <= 0 { resident.standing = :lapsed }
  }
}

pub fn Launch.wave(edit self) { @invite(@turns(), @terms.max_wave_size) }

fn Launch.turns(self) -> List<Neighborhood> {
  var turns = List<Neighborhood>()
  for resident in @residents {
    if resident.standing is :waiting { turns.push_unique(resident.neighborhood) }
  }

  turns
}

fn Launch.invite(edit self, turns: [Neighborhood], limit: Int) {
  var chosen = List.filled(turns.size, List<Text>())
  for _ in 0..limit {
    for turn, neighborhood in turns {
      if chosen.sum(ids => ids.size) == limit { break }
      if @invite_if_room(neighborhood) is some(id) { chosen[turn].push(id) }
    }
  }

  for ids in chosen { @invited.extend(ids) }
}

fn Launch.invite_if_room(edit self, neighborhood: Neighborhood) -> Text? {
  queue = @everyone(neighborhood, :waiting)
  var chosen = try queue.first()

  // Each invitation earns the referrals their percentage of a turn.
  credit = @sent[Int(neighborhood)] * @terms.referral_percent % 100 + @terms.referral_percent
  if credit >= 100 and queue.first_where(it => it.is_referred) is some(referred) {
    chosen = referred
  }

  if not @has_room(neighborhood) { return none }

  @sent[Int(neighborhood)] += 1
  @resident(chosen.id).standing = :invited
  @resident(chosen.id).minutes_left = 60 * @terms.invitation_hours
  chosen.id
}

fn Launch.has_room(self, neighborhood: Neighborhood) -> Bool {
  var demand = @demand()
  demand[Int(neighborhood)] += @orders_per_member[Int(neighborhood)] * @terms.acceptance_percent
    * 100
  @shortfall_of(@split(demand)) <= @shortfall()
}

pub fn Launch.everyone(self, neighborhood: Neighborhood, standing: Standing) -> List<Resident> {
  @residents.filter(it => it.neighborhood == neighborhood and it.standing == standing)
}

// The orders that each neighborhood expects.
pub fn Launch.demand(self) -> List<Int> {
  var demand = List.filled(Neighborhood.all.size, 0)
  for resident in @residents {
    percent = match resident.standing {
      :member => 100
      :invited => @terms.acceptance_percent
      :waiting | :lapsed | :withdrawn => 0
    }

    demand[Int(resident.neighborhood)] += @orders_per_member[Int(resident.neighborhood)] * percent
      * 100
  }

  demand
}

// Splits each neighborhood's orders among the periods, in the order of their names.
pub fn Launch.split(self, demand: [Int]) -> List<Rush> {
  var rushes = List<Rush>()
  for neighborhood in Neighborhood.all {
    orders = demand[Int(neighborhood)]
    if @periods.is_empty() {
      rushes.push(Rush { neighborhood, period: "any time", orders })
    }

    for period in @periods.keys().sorted() {
      share = (@own_shares.get(neighborhood) else @periods).get(period) else 0
      rushes.push(Rush { neighborhood, period, orders: orders * share / 100 })
    }
  }

  rushes
}

pub fn Launch.shortfall(self) -> Int { @shortfall_of(@split(@demand())) }

// Where and when the least drop in the orders would lessen the shortfall.
pub fn Launch.shortages(self) -> List<Rush> {
  rushes = @split(@demand())
  shortfall = @shortfall()
  rushes.filter(short => {
    fewer = rushes.map(it => Rush { ..it, orders: it.orders - Int(it == short) })
    @shortfall_of(fewer) < shortfall
  })
}

pub data Advice { neighborhood: Neighborhood, admits: Int, covers: Int, waiting: Int }

// Uses up today's room, and then tries a recruit in each neighborhood, whose first turn is as it is
// today.
pub fn Launch.advise(self, time: Int, rate: Int, period: Text?) -> List<Advice> {
  var full = copy self
  full.invite(@turns(), @residents.size)
  advice = Neighborhood.all.map(neighborhood => {
    var trial = copy full
    var recruit = Courier { time, rate, neighborhoods: [neighborhood] }
    if period is some(id) { recruit.shifts[id] = time }
    trial.couriers["recruit"] = recruit
    trial.invite(@turns(), @residents.size)
    Advice {
      neighborhood,
      admits: trial.invited.size - full.invited.size,
      covers: @shortfall() - trial.shortfall(),
      waiting: @everyone(neighborhood, :waiting).size,
    }
  })

  advice.sorted_by(it => (-it.admits, -it.covers, -it.waiting))
}

// The most by which any group of rushes exceeds the hours that could be used for one of them.
fn Launch.shortfall_of(self, rushes: [Rush]) -> Int {
  var offers = List<(Int, Int)>()  // orders, and the group that they could be for
  for _, courier in @couriers {
    reached = group_of(rushes, it => courier.neighborhoods.has(it.neighborhood))
    offers.push((courier.orders_in(courier.free_time()), reached))
    for period, time in courier.shifts {
      offers.push((courier.orders_in(time), reached & group_of(rushes, it => it.period == period)))
    }
  }

  var worst = 0
  for group in 0..(1 << rushes.size) {
    var excess = 0
    for at, rush in rushes {
      if ((group >> at) & 1) == 1 { excess += rush.orders }
    }

    for (orders, served) in offers {
      if (served & group) != 0 { excess -= orders }
    }

    worst = max(worst, excess)
  }

  worst
}

// A group has a bit for each rush.
fn group_of(rushes: [Rush], is_in: fn(Rush) -> Bool) -> Int {
  var group = 0
  for at, rush in rushes {
    if is_in(rush) { group += 1 << at }
  }

  group
}
