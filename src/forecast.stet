// Estimates the city's weekly orders from the stored data, and matches them to its couriers.
import ./estimates { goes_to, neighborhood_of, period_of }
import ./matching { Supply }
import ./planning { Demand, Plan }
import ./state { Courier, Hours, Neighborhood, OrdersPerHour, Share, State }

// Plans count in this type's units. Hundredths of an hour at hundredths of an order an hour are a
// whole number of them, and so is a period's share of a percentage of a member's orders, so nothing
// is ever rounded.
pub type Orders = Decimal(6)

// For any change that plans, which takes a hard city longer than the usual second. The store still
// makes a change give way once another writer has waited 10 s for it.
pub const planning_time = 30s

// The lists have the ids of the plan's neighborhoods, periods and couriers, in its order.
//
// The plan has a slot for each period of the first neighborhood, then of the second, and so on. Its
// supplies are every courier's free hours, then their shifts in the first period, and so on.
pub data Forecast {
  neighborhoods: List<Text>,
  periods: List<Text>,
  couriers: List<Text>,
  plan: Plan,
}

pub fn Forecast.of(state: State) -> Forecast {
  claim estimates.describes(result, state)
  claim every count in result.plan.invited { count == 0 }

  // The first turn goes to the longest wait, or one neighborhood would get all of each small wave.
  neighborhoods = state.neighborhoods.all().keys().sorted_by(id => first_ticket(state, id))
  periods = state.periods.keys().sorted()
  plan = Plan(
    neighborhoods.map(id => state.headcount(id).waiting),
    demands_in(state, neighborhoods, periods),
    supplies_in(state, neighborhoods, periods),
  )

  Forecast { neighborhoods, periods, couriers: state.couriers.all().keys(), plan }
}

// A city that has no periods is planned as if the whole week were one.
fn slots_each(periods: [Text]) -> Size { max(1, periods.size) }

// The slots of these neighborhoods in one period, or else in all of them.
pub fn slots_in(neighborhoods: [Size], periods: [Text], period: Size?) -> List<Size> {
  require if period is some(only) { only < periods.size }
  claim every slot: Size {
    result.has(slot)
      == (neighborhoods.any(at => at == neighborhood_of(slot, periods))
        and (period is none or period == period_of(slot, periods)))
  }

  width = slots_each(periods)
  if period is some(only) { return neighborhoods.map(at => at * width + only) }

  var slots = List<Size>()
  for done, at in neighborhoods {
    for slot in at * width..(at + 1) * width {
      invariant every other: Size {
        slots.has(other) == (neighborhoods[..done].has(other / width) or at * width <= other < slot)
      }

      slots.push(slot)
    }
  }

  slots
}

// The id of the courier whose shift or free hours this supply is.
pub fn Forecast.courier_of(self, supply: Size) -> Str { @couriers[supply % @couriers.size] }

// The ids of the neighborhoods that are short of couriers.
pub fn Forecast.paused(self) -> Set<Text> {
  Set.of(@plan.paused().map(at => copy @neighborhoods[at]))
}

// Whether the couriers could carry one more invitation's orders in this neighborhood.
pub fn has_room(state: State, neighborhood: Text) -> Bool {
  claim result == estimates.has_room_in(Forecast.of(state), state, neighborhood)

  city = Forecast.of(state)
  at = city.neighborhoods.find(neighborhood) else panic("a neighborhood is never removed")
  proof estimates.a_plan_needs_what_the_rows_do(city, state, at)
  city.plan.has_room(at)
}

// If nobody is waiting, this is the ticket that the next person to join would get.
fn first_ticket(state: State, neighborhood: Str) -> Int {
  (_, person) = state.first_in_line(neighborhood) else return state.last_ticket + 1
  person.ticket
}

pub fn capacity(hours: Hours, orders_per_hour: OrdersPerHour) -> Size {
  hours.units * orders_per_hour.units * 100
}

fn supplies_in(state: State, neighborhoods: [Text], periods: [Text]) -> List<Supply> {
  proved require estimates.are_distinct(neighborhoods)
  claim estimates.has_the_supplies(result, neighborhoods, periods, state)

  var numbers = Map<Text, Size>()
  for number, id in neighborhoods {
    invariant every known, at in numbers { at < neighborhoods.size and neighborhoods[at] == known }

    numbers[id] = number
  }

  couriers = state.couriers.all().values()
  reaches = couriers.map(
    courier => courier.neighborhoods.map(
      id => numbers.get(id) else panic("a courier's neighborhoods exist")
    )
  )

  prove every at, courier in couriers {
    every number: Size {
      reaches[at].has(number) == goes_to(courier, neighborhoods, number)
    }
  }

  List.filled_by(couriers.size * (1 + periods.size), supply => {
    at = supply % couriers.size
    supply_from(couriers[at], reaches[at], periods, Size.of(supply / couriers.size - 1))
  })
}

// The courier's shift in this period, or else their free hours.
fn supply_from(courier: Courier, reach: [Size], periods: [Text], period: Size?) -> Supply {
  require if period is some(only) { only < periods.size }
  claim every ids: List<Text> {
    if every number: Size { reach.has(number) == goes_to(courier, ids, number) } {
      estimates.is_offer(
        result,
        courier,
        if period is some(only) { Int(only) } else { -1 },
        ids,
        periods,
      )
    }
  }

  hours: Hours = match period {
    some(only) => courier.shifts?.get(periods[only]) else 0
    none => courier.free_hours()
  }

  // Hours that aren't there would only slow the matching down.
  slots = if hours > 0 { slots_in(reach, periods, period) } else { [] }
  Supply { orders: capacity(hours, courier.orders_per_hour), slots }
}

fn demands_in(state: State, neighborhoods: [Text], periods: [Text]) -> List<Demand> {
  claim estimates.has_the_demands(result, neighborhoods, periods, state)

  width = slots_each(periods)
  List.filled_by(neighborhoods.size * width, slot => {
    demand_in(state, slot / width, neighborhoods[slot / width], periods.get(slot % width))
  })
}

fn demand_in(state: State, at: Size, id: Str, period: Text?) -> Demand {
  claim result.neighborhood == at and estimates.is_demand_in(result, id, period, state)

  neighborhood = state.neighborhoods.get(id) else panic("the id came from this table")
  share = period_share(state, neighborhood, period)
  per_member = neighborhood.orders_per_member.units * 100
  per_invitation = neighborhood.orders_per_member.units * state.policy.acceptance_percent
  people = state.headcount(id)
  Demand {
    neighborhood: at,
    expected: (people.members * per_member + people.invited * per_invitation) * share,
    per_invitation: per_invitation * share,
  }
}

fn period_share(state: State, neighborhood: Neighborhood, period: Text?) -> Share {
  id = period else return 100
  if neighborhood.shares is some(own) { return own.get(id) else 0 }
  state.periods.get(id) else panic("the id came from these periods")
}
