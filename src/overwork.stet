// The harm that a plan must never do to a courier, stated from their stored offer: to count on them
// for more hours than they have, or to use one period's shift in another.
import ./estimates { describes, period_of }
import ./forecast { Forecast }
import ./matching { load }
import ./state { Courier, State }

// Whichever periods are set aside, a courier's orders in the others fit in the hours that they
// didn't offer for those. With none set aside, all of their orders fit in their week.
pub proof fn no_courier_is_overworked(city: Forecast, state: State, number: Size, aside: [Text]) {
  spec rows = state.couriers.entries()

  require describes(city, state) and number < rows.size

  spec courier = rows[number].1
  claim orders_outside(city, rows.size, number, aside, city.plan.matching.supplies.size)
    <= (courier.hours.units - shifts_in(courier, city.periods, aside, city.periods.size))
      * courier.orders_per_hour.units * 100

  each_supply_keeps_to_its_period(city, state, number, aside, city.periods.size)
  each_shift_counts_once(courier, city.periods, city.periods.size)
}

// The orders that one of the city's couriers carries outside the periods that are set aside, using
// the supplies that are numbered below `end`. The supplies go through all the couriers once for
// their free hours, and again for each period.
spec fn orders_outside(
  city: Forecast,
  courier_count: Int,
  number: Int,
  aside: [Text],
  end: Int,
) -> Int {
  city.plan.matching.links.sum(link => {
    is_theirs = courier_count > 0 and link.supply % courier_count == number and link.supply < end
    if is_theirs and not is_aside(city, period_of(link.slot, city.periods), aside) {
      link.orders
    } else {
      0
    }
  })
}

spec fn is_aside(city: Forecast, period: Int, aside: [Text]) -> Bool {
  city.periods.get(period) is some(id) and aside.has(id)
}

// Hundredths of an hour, in those of the first `count` periods that are in the group.
spec fn shifts_in(courier: Courier, periods: [Text], group: [Text], count: Int) -> Int {
  period = periods.get(count - 1) else return 0
  shifts_in(courier, periods, group, count - 1)
    + if group.has(period) { shift(courier, period) } else { 0 }
}

spec fn shift(courier: Courier, period: Text) -> Int { courier.shifts?.get(period)?.units else 0 }

proof fn each_supply_keeps_to_its_period(
  city: Forecast,
  state: State,
  number: Size,
  aside: [Text],
  count: Int,
) {
  spec rows = state.couriers.entries()

  require describes(city, state) and number < rows.size and 0 <= count <= city.periods.size

  spec courier = rows[number].1
  spec links = city.plan.matching.links
  spec supply = count * rows.size + number
  claim orders_outside(city, rows.size, number, aside, supply + 1)
    <= (
      courier.hours.units - all_shifts(courier)
        + shifts_in(courier, city.periods, city.periods, count)
        - shifts_in(courier, city.periods, aside, count)
    ) * courier.orders_per_hour.units * 100

  prove supply % rows.size == number
    and supply / rows.size == count
    and supply < city.plan.matching.supplies.size
  prove estimates.is_offer(
    city.plan.matching.supplies[supply],
    courier,
    count - 1,
    city.neighborhoods,
    city.periods,
  )
  prove every link in links {
    if supply - rows.size < link.supply < supply { link.supply % rows.size != number }
  }

  prove orders_outside(city, rows.size, number, aside, supply + 1)
    <= orders_outside(city, rows.size, number, aside, supply + 1 - rows.size)
      + if is_aside(city, count - 1, aside) { 0 } else { load(links, supply) }

  if count > 0 {
    each_supply_keeps_to_its_period(city, state, number, aside, count - 1)
  }
}

spec fn all_shifts(courier: Courier) -> Int {
  shifts = courier.shifts else return 0
  shifts.values().sum(hours => hours.units)
}

proof fn each_shift_counts_once(courier: Courier, periods: [Text], count: Int) {
  require estimates.are_distinct(periods) and 0 <= count <= periods.size
  claim shifts_in(courier, periods, periods, count)
    == if courier.shifts is some(shifts) {
      shifts.entry_list()
        .sum(entry => if periods[..count].has(entry.key) { entry.value.units } else { 0 })
    } else {
      0
    }

  if count > 0 { each_shift_counts_once(courier, periods, count - 1) }
}
