// What a forecast and a wave have to be, in terms of the stored rows. This is for proofs, and
// mustn't call the code in forecast.stet that it judges. Orders are in millionths.
import ./forecast { Forecast }
import ./matching { carried, Supply }
import ./planning { Demand }
import ./room
import ./state { Courier, State }

// Whether the forecast has every neighborhood, period and courier once, each with the right
// numbers.
pub spec fn describes(city: Forecast, state: State) -> Bool {
  has_the_neighborhoods(city.neighborhoods, state)
    and has_the_periods(city.periods, state)
    and city.plan.waiting == city.neighborhoods.map(id => state.headcount(id).waiting)
    and has_the_demands(city.plan.demands, city.neighborhoods, city.periods, state)
    and has_the_supplies(city.plan.matching.supplies, city.neighborhoods, city.periods, state)
}

pub spec fn has_the_neighborhoods(ids: [Text], state: State) -> Bool {
  (every id: Text { ids.has(id) == (state.neighborhoods.row(id) is not none) })
    and are_distinct(ids)
}

pub spec fn has_the_periods(ids: [Text], state: State) -> Bool {
  (every id: Text { ids.has(id) == state.periods.has(id) }) and are_distinct(ids)
}

pub spec fn are_distinct(ids: [Text]) -> Bool {
  every at in 0..ids.size {
    every earlier in 0..at { ids[earlier] != ids[at] }
  }
}

// Slots are numbered by neighborhood, and then by period. With no periods, each neighborhood has
// one.
pub spec fn neighborhood_of(slot: Int, periods: [Text]) -> Int { slot / max(1, periods.size) }

pub spec fn period_of(slot: Int, periods: [Text]) -> Int { slot % max(1, periods.size) }

pub spec fn has_the_demands(demands: [Demand], ids: [Text], periods: [Text], state: State) -> Bool {
  demands.size == ids.size * max(1, periods.size) and every slot, demand in demands {
    demand.neighborhood == neighborhood_of(slot, periods)
      and ids.get(demand.neighborhood) is some(id)
      and is_demand_in(demand, id, periods.get(period_of(slot, periods)), state)
  }
}

pub spec fn is_demand_in(demand: Demand, id: Text, period: Text?, state: State) -> Bool {
  people = state.headcount(id)
  demand.expected == orders_from(state, id, period, people.members, people.invited)
    and demand.per_invitation == orders_from(state, id, period, members: 0, invited: 1)
}

// A member counts in full, and an unanswered invitation for the policy's percentage of one.
pub spec fn orders_from(state: State, id: Text, period: Text?, members: Int, invited: Int) -> Int {
  neighborhood = state.neighborhoods.row(id) else return 0
  hundredths_of_members = 100 * members + state.policy.acceptance_percent * invited
  hundredths_of_members * neighborhood.orders_per_member.units * percent_in(state, id, period)
}

// How much of a neighborhood's orders come in this period, or else in the whole week.
spec fn percent_in(state: State, id: Text, period: Text?) -> Int {
  name = period else return 100
  match state.neighborhoods.row(id)?.shares {
    some(own) => own.get(name) else 0
    none => state.periods.get(name) else 0
  }
}

// Whether there's a supply for each courier's free hours, and then one for their shift in each
// period.
pub spec fn has_the_supplies(
  supplies: [Supply],
  ids: [Text],
  periods: [Text],
  state: State,
) -> Bool {
  rows = state.couriers.entries()
  supplies.size == rows.size * (1 + periods.size) and every at, supply in supplies {
    rows.size > 0 and is_offer(supply, rows[at % rows.size].1, at / rows.size - 1, ids, periods)
  }
}

// Whether this is the courier's shift in that period, or their free hours if the period is -1.
pub spec fn is_offer(
  supply: Supply,
  courier: Courier,
  period: Int,
  ids: [Text],
  periods: [Text],
) -> Bool {
  hours = hundredths_of_hours(courier, periods.get(period))
  supply.orders == hours * courier.orders_per_hour.units * 100 and every slot: Size {
    supply.slots.has(slot)
      == (hours > 0
        and goes_to(courier, ids, neighborhood_of(slot, periods))
        and (period == -1 or period == period_of(slot, periods)))
  }
}

pub spec fn goes_to(courier: Courier, ids: [Text], at: Int) -> Bool {
  ids.get(at) is some(id) and courier.neighborhoods.any(offered => offered == id)
}

spec fn hundredths_of_hours(courier: Courier, period: Text?) -> Int {
  shifts = courier.shifts else return if period is none { courier.hours.units } else { 0 }
  name = period else return courier.hours.units - shifts.values().sum(hours => hours.units)
  shifts.get(name)?.units else 0
}

// A forecast counts everyone who's marked as invited, so it's only right while this holds.
pub spec fn invitations_are_in_time(state: State, now: Moment) -> Bool {
  every id: Text {
    if state.people.row(id)?.status is some(:invited(deadline)) { now < deadline }
  }
}

// ## A wave, from the rows before and after it

// How many more people have an invitation in this neighborhood.
pub spec fn invited_in(before: State, after: State, id: Text) -> Int {
  after.people.sum_change(
    before.people,
    it => Int(it.status is :invited(_) and it.neighborhood == id),
  ) else 0
}

// The orders that a slot expects once the wave is sent, if its neighborhood gets `extra` more too.
spec fn expected_in_slot(
  wave: Forecast,
  before: State,
  after: State,
  slot: Int,
  extra: Int,
) -> Int {
  id = wave.neighborhoods.get(neighborhood_of(slot, wave.periods)) else return 0
  people = before.headcount(id)
  invited = people.invited + invited_in(before, after, id) + extra
  orders_from(before, id, wave.periods.get(period_of(slot, wave.periods)), people.members, invited)
}

// Whether the wave's matching keeps each supply within its offer, and carries all the orders
// that are now expected in each period, apart from those that had no supply before the wave
// either. Nobody was invited where there are any of those.
pub spec fn carries_the_wave(wave: Forecast, start: Forecast, before: State, after: State) -> Bool {
  flow = wave.plan.matching
  room.is_schedule(flow.supplies, flow.links)
    and wave.neighborhoods == start.neighborhoods
    and wave.periods == start.periods
    and (every id: Text {
      wave.neighborhoods.has(id) or invited_in(before, after, id) == 0
    })
    and every slot in 0..wave.plan.demands.size {
      start.plan.unmatched.get(slot) is some(unmatched)
        and wave.neighborhoods.get(neighborhood_of(slot, wave.periods)) is some(id)
        and carried(flow.links, slot) == expected_in_slot(wave, before, after, slot, 0) - unmatched
        and (unmatched == 0 or invited_in(before, after, id) == 0)
    }
}

// Whether each neighborhood either had its whole line invited, or couldn't have its orders carried
// in every period with one more invitation, however the couriers were rearranged.
pub spec fn leaves_no_room(wave: Forecast, before: State, after: State) -> Bool {
  every at, id in wave.neighborhoods {
    invited_in(before, after, id) == before.headcount(id).waiting
      or wave.plan.matching.lacks_room_across_slots(needed_for_one_more(wave, before, after, at))
  }
}

spec fn needed_for_one_more(wave: Forecast, before: State, after: State, at: Int) -> [Int] {
  range_list(0, wave.plan.demands.size).map(slot => {
    if neighborhood_of(slot, wave.periods) != at { return 0 }
    expected_in_slot(wave, before, after, slot, 1) - carried(wave.plan.matching.links, slot)
  })
}

pub spec fn invites_just(ids: [Text], counts: [Size], before: State, after: State) -> Bool {
  ids.size == counts.size
    and (every at, id in ids { invited_in(before, after, id) == counts[at] })
    and every id: Text { ids.has(id) or invited_in(before, after, id) == 0 }
}

// What's proved of a plan is true of the rows, if a wave invites just as many as it says.
pub proof fn a_followed_plan_holds(wave: Forecast, start: Forecast, before: State, after: State) {
  spec plan = wave.plan

  require describes(wave, before) and invites_just(wave.neighborhoods, plan.invited, before, after)
  require wave.neighborhoods == start.neighborhoods and wave.periods == start.periods
  require plan.unmatched == start.plan.unmatched

  claim carries_the_wave(wave, start, before, after)
  claim if every at in 0..plan.waiting.size { plan.is_full(at) } {
    leaves_no_room(wave, before, after)
  }

  prove every at in 0..plan.waiting.size {
    if plan.matching.lacks_room_across_slots(plan.needs(at)) {
      plan.matching.lacks_room_across_slots(needed_for_one_more(wave, before, after, at))
    }
  } by {
    spec needed = needed_for_one_more(wave, before, after, at)
    prove every slot in 0..plan.demands.size { plan.needs(at)[slot] == needed[slot] } by {
      a_slot_needs_what_its_rows_do(wave, before, after, at, slot)
    }

    room.more_orders_lack_room_too(
      plan.matching.supplies,
      plan.matching.links,
      plan.needs(at),
      needed,
    )
  }
}

// The arithmetic is done for one slot at a time, which keeps the search short.
proof fn a_slot_needs_what_its_rows_do(
  wave: Forecast,
  before: State,
  after: State,
  at: Int,
  slot: Int,
) {
  spec plan = wave.plan

  require describes(wave, before) and invites_just(wave.neighborhoods, plan.invited, before, after)
  require 0 <= slot < plan.demands.size

  claim plan.needs(at)[slot] == needed_for_one_more(wave, before, after, at)[slot]

  spec demand = plan.demands[slot]
  prove expected_in_slot(wave, before, after, slot, 1)
    == demand.expected + (plan.invited[demand.neighborhood] + 1) * demand.per_invitation
}

// ## A restore

// Whether some way of using the couriers carries all of this neighborhood's orders with one more
// invitation, in every period at once, and drops none elsewhere.
pub spec fn has_room_in(city: Forecast, state: State, id: Text) -> Bool {
  city.neighborhoods.find(id) is some(at)
    and not city.plan.matching.lacks_room_across_slots(needed_for_one_more(city, state, state, at))
}

pub proof fn a_plan_needs_what_the_rows_do(city: Forecast, state: State, at: Size) {
  spec flow = city.plan.matching
  spec needed = needed_for_one_more(city, state, state, at)

  require describes(city, state) and every count in city.plan.invited { count == 0 }

  claim flow.lacks_room_across_slots(city.plan.needs(at)) == flow.lacks_room_across_slots(needed)

  prove every slot in 0..city.plan.demands.size { city.plan.needs(at)[slot] == needed[slot] } by {
    // A forecast is a wave that invites nobody.
    a_slot_needs_what_its_rows_do(city, state, state, at, slot)
  }
}
