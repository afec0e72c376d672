// Takes the same actions on the whole server and on the plain launch in model.tests, and compares
// what they do.
import json { Json }
import random
import server/scenarios { power_loss, start, wait }
import ./model { Advice, ByPeriod, Courier, Launch, Neighborhood, Rate, Rush, Share, Terms, Time }
import ./scenes {
  accept_for, app, Capacity, capacity, invited_so_far, join_line, manager, Orders, put_periods,
  refer, release_wave, restore_for, set_policy, with_server, withdraw_for,
}

const population = 15
type Who = Int where 0 <= it < population
type CourierName = cy | di | ed

type Period = dinner | late | lunch

// Some shares of the periods. The last one that's named has the rest of the orders.
type Split = nothing | one(Period) | two(Period, Share, Period) | three(Share, Share)

fn Split.shares(self) -> ByPeriod {
  parts: List<(Period, Int)> = match self {
    :nothing => []
    :one(period) => [(period, 100)]
    :two(first, share, second) => [(first, share), (second, 100 - share)]
    :three(a, b) => [(:lunch, min(a, b)), (:late, (a - b).abs()), (:dinner, 100 - max(a, b))]
  }

  var shares = ByPeriod()
  for (period, share) in parts { shares.get_or_insert(period.name, 0) += share }
  shares
}

type Action =
  | join(Who, Neighborhood)
  | refer(Who, by: Who)
  | accept(Who)
  | withdraw(Who)
  | restore(Who)
  | hire(CourierName, Time, Rate, Neighborhood, Neighborhood)
  | lose(CourierName)
  | set_rate(Neighborhood, Rate)
  | set_terms(Terms)
  | set_periods(Split)
  | set_shares(Neighborhood, Split)
  | set_shift(CourierName, Period, Time)
  | ask_advice(Time, Rate, Period?)
  | wave
  | wait
  | lose_power

type Hundredths = Decimal(2)
type Actions = List<Action> where it.size <= 30

// Takes an action on both the server and the model.
fn act(edit launch: Launch, action: Action) {
  match action {
    :join(who, neighborhood) => expect (join_line(neighborhood.name, "p{who}").status() == 201)
      == launch.join("p{who}", neighborhood)
    :refer(who, by) =>
      expect (refer("p{who}", "p{by}").status() == 200) == launch.refer("p{who}", "p{by}")
    :accept(who) => expect (accept_for("p{who}").status() == 200) == launch.accept("p{who}")
    :withdraw(who) => expect (withdraw_for("p{who}").status() == 200) == launch.withdraw("p{who}")
    :restore(who) => {
      reply = restore_for("p{who}")
      match launch.restore("p{who}") {
        some(code) => expect reply.status() == 409 and reply.text_at("error") == code
        none => expect reply.status() == 200
      }
    }
    :hire(courier, time, rate, first, second) => {
      neighborhoods =
        Neighborhood.all.filter(neighborhood => neighborhood == first or neighborhood == second)
      hire(edit launch, courier, Courier { time, rate, neighborhoods })
    }
    :set_shift(name, period, time) => {
      var courier = copy (launch.couriers.get(name.name) else return)
      courier.shifts[period.name] = time
      hire(edit launch, name, courier)
    }
    :set_periods(split) => expect (put_periods(json.encode(split.shares())).status() == 200)
      == launch.set_periods(split.shares())
    :set_shares(neighborhood, split) => {
      form = json.object()
        .put("orders_per_member", Hundredths.units(launch.orders_per_member[Int(neighborhood)]))
        .put("shares", split.shares())
      expect (manager().put("/neighborhoods/{neighborhood.name}", form.finish()).status() == 200)
        == launch.set_shares(neighborhood, split.shares())
    }
    :lose(courier) => {
      was_removed = manager().delete("/couriers/{courier.name}").status() == 204
      expect was_removed == (launch.couriers.swap_remove(courier.name) is not none)
    }
    :set_rate(neighborhood, rate) => {
      form = json.object().put("orders_per_member", Hundredths.units(rate))
      expect manager().put("/neighborhoods/{neighborhood.name}", form.finish()).status() == 200
      launch.orders_per_member[Int(neighborhood)] = rate
      _ = launch.own_shares.swap_remove(neighborhood)
    }
    :set_terms(terms) => {
      set_policy(json.encode(terms))
      launch.terms = terms
    }
    :ask_advice(time, rate, period) =>
      compare_advice(launch, time, rate, period.map(it => copy it.name))
    :wave => {
      compare_capacity(launch)
      listed = launch.invited.size
      launch.wave()
      expect release_wave() == launch.invited.size - listed
      expect invited_so_far() == launch.invited
    }
    :wait => {
      wait(35m)
      launch.wait(35)
    }
    :lose_power => {
      power_loss()
      start([])
    }
  }
}

fn hire(edit launch: Launch, name: CourierName, courier: Courier) {
  var form = json.object()
    .put("hours", Hundredths.units(courier.time))
    .put("orders_per_hour", Hundredths.units(courier.rate))
    .put("neighborhoods", courier.neighborhoods.map(neighborhood => copy neighborhood.name))
  if not courier.shifts.is_empty() {
    shifts = courier.shifts.map((period, time) => (copy period, Hundredths.units(time)))
    form = form.put("shifts", Map.of_pairs(shifts))
  }

  expect (manager().put("/couriers/{name.name}", form.finish()).status() == 200)
    == launch.hire(name.name, courier)
}

// Starts with lines, a member and some referrals, so that a few actions can reach every rule.
fn begin_launch() -> Launch {
  terms = Terms {
    acceptance_percent: 60,
    referral_percent: 40,
    invitation_hours: 1,
    max_wave_size: 4,
  }

  var launch = Launch { terms }
  act(edit launch, :set_terms(terms))
  for at, neighborhood in Neighborhood.all {
    act(edit launch, :set_rate(neighborhood, 100 * (at + 1)))
  }

  for who in 0..population { act(edit launch, :join(who, Neighborhood.all[who % 3])) }
  for action in [Action.hire(:cy, 500, 100, :docks, :hill), :wave, :accept(0)] {
    act(edit launch, action)
  }

  for who in 11..population { act(edit launch, :refer(who, by: 0)) }
  launch
}

fn compare_people(launch: Launch) {
  for resident in launch.residents {
    shown = app().get("/people/{resident.id}")
    expect shown.text_at("status") == resident.standing.name
    if launch.everyone(resident.neighborhood, :waiting).find(resident) is some(ahead) {
      expect shown.int_at("position") == ahead + 1
    }
  }
}

fn compare_capacity(launch: Launch) {
  report = capacity()
  expect report.expected_orders.units == launch.demand().sum()
  expect report.offered_orders.units
    == launch.couriers.values().sum(courier => courier.orders_in(courier.time))
  expect report.unmatched_orders.units == launch.shortfall()
  expect report.neighborhoods.map(it => copy it.id) == Neighborhood.all.map(it => copy it.name)

  var next = copy launch
  next.wave()
  shortages = launch.shortages()
  for at, shown in report.neighborhoods {
    neighborhood = Neighborhood.all[at]
    expect shown.is_paused == shortages.any(it => it.neighborhood == neighborhood)
    expect shown.members == launch.everyone(neighborhood, :member).size
    expect shown.invited == launch.everyone(neighborhood, :invited).size
    expect shown.waiting == launch.everyone(neighborhood, :waiting).size
    expect shown.next_wave == shown.waiting - next.everyone(neighborhood, :waiting).size
    expect shown.expected_orders.units == launch.demand()[Int(neighborhood)]

    rushes = launch.split(launch.demand())
      .filter(it => it.neighborhood == neighborhood and launch.periods.has(it.period))
    expect shown.periods.map(
      it => (Rush { neighborhood, period: it.id, orders: it.expected_orders.units }, it.is_short)
    ) == rushes.map(rush => (copy rush, shortages.has(rush)))
  }

  check_couriers(report, launch)
  if not launch.periods.is_empty() { check_shifts(report, launch) }
}

// There are many ways to carry the orders, so this checks that the report's is one of them.
fn check_couriers(report: Capacity, launch: Launch) {
  var loads = Map<Text, Int>()
  for shown in report.neighborhoods {
    for name, orders in shown.couriers {
      expect orders > 0 and launch.couriers[name].neighborhoods.any(it => it.name == shown.id)
      loads.get_or_insert(name, 0) += orders.units
    }

    left = shown.expected_orders.units - shown.couriers.values().sum(orders => orders.units)
    expect left == 0 or (left > 0 and shown.is_paused)
  }

  expect loads.all(
    (name, orders) => orders <= launch.couriers[name].orders_in(launch.couriers[name].time)
  )
  expect loads.values().sum() == launch.demand().sum() - launch.shortfall()
}

// The periods' couriers add up to the neighborhoods', and what a courier carries beyond a period's
// shift has to come out of their free hours.
fn check_shifts(report: Capacity, launch: Launch) {
  var loads = Map<(Text, Text), Int>()
  for shown in report.neighborhoods {
    var totals = Map<Text, Orders>()
    for period in shown.periods {
      for name, orders in period.couriers {
        expect orders > 0
        totals.get_or_insert(name, 0) += orders
        loads.get_or_insert((name, period.id), 0) += orders.units
      }

      left = period.expected_orders.units - period.couriers.values().sum(orders => orders.units)
      expect left == 0 or (left > 0 and period.is_short)
    }

    expect totals == shown.couriers
  }

  for name, courier in launch.couriers {
    beyond_shifts = launch.periods.keys().sum(period => {
      max(
        0,
        (loads.get((name, period)) else 0) - courier.orders_in(courier.shifts.get(period) else 0),
      )
    })

    expect beyond_shifts <= courier.orders_in(courier.free_time())
  }
}

data Placements is Json { placements: List<Placement> }

data Placement {
  neighborhood: Neighborhood,
  admits: Int,
  covers_unmatched_orders: Orders,
  waiting: Int,
}

fn compare_advice(launch: Launch, time: Time, rate: Rate, period: Text?) {
  var query = "hours={Hundredths.units(time)}&orders_per_hour={Hundredths.units(rate)}"
  if period is some(id) { query += "&period={id}" }
  reply = manager().get("/hiring?{query}")
  if period is some(id) and not launch.periods.has(id) {
    expect reply.status() == 400 and reply.text_at("error") == "unknown_period"
    return
  }

  shown = json.decode<Placements>(reply.body).placements.map(it => Advice {
    neighborhood: it.neighborhood,
    admits: it.admits,
    covers: it.covers_unmatched_orders.units,
    waiting: it.waiting,
  })

  expect shown == launch.advise(time, rate, period)
}

fn compare(actions: [Action]) {
  with_server(() => {
    var launch = begin_launch()
    for action in actions + [Action.ask_advice(250, 150, none), :wave] { act(edit launch, action) }
    compare_people(launch)
  })
}

test "the server invites, reports and advises as a plain model does" (actions: Actions)
    with scenarios {
  compare(actions)
}

// Generated numbers seldom fill a courier's hours exactly, or favor a long and busy launch.
test "it does so through a long launch whose rates and policy keep changing" (seed: u16)
    with scenarios {
  var rng = random.new(seed)
  compare(List.filled_by(60, _ => busy_action(edit rng)))
}

fn busy_action(edit rng: random.Rng) -> Action {
  (who, other) = (rng.below(population), rng.below(population))
  (neighborhood, second) = (Neighborhood.all[rng.below(3)], Neighborhood.all[rng.below(3)])
  courier = CourierName.all[rng.below(3)]
  rate = 25 * (1 + rng.below(8))
  match rng.below(18) {
    0..=2 => :join(who, neighborhood)
    3 | 4 => :refer(who, by: if other < 10 { 0 } else { other })
    5 | 6 => :accept(who)
    7 => :withdraw(who)
    8 | 9 => :hire(courier, 50 * rng.below(11), rate, neighborhood, second)
    10 => :lose(courier)
    11 => :set_rate(neighborhood, rate)
    12 => :set_terms(Terms {
      acceptance_percent: 25 * (1 + rng.below(4)),
      referral_percent: 10 * rng.below(11),
      invitation_hours: 1 + rng.below(2),
      max_wave_size: 1 + rng.below(4),
    })
    13 => :wait
    14 | 15 => :ask_advice(50 * rng.below(11), rate, none)
    else => :wave
  }
}

test "it does so through a launch whose periods, shares and shifts keep changing" (seed: u16)
    with scenarios {
  var rng = random.new(seed), actions: List<Action> = [:set_periods(:three(25, 50))]
  for _ in 0..20 {
    actions.push(busy_action(edit rng))
    actions.push(timely_action(edit rng))
  }

  compare(actions)
}

fn timely_action(edit rng: random.Rng) -> Action {
  (period, second) = (Period.all[rng.below(3)], Period.all[rng.below(3)])
  (share, other) = (25 * rng.below(5), 25 * rng.below(5))
  split = if rng.below(2) == 0 { Split.two(period, share, second) } else { :three(share, other) }
  match rng.below(10) {
    0 => :set_periods(split)
    1 => :set_shares(Neighborhood.all[rng.below(3)], split)
    2 => :ask_advice(50 * rng.below(11), 100, period)
    3 => :wave
    else => :set_shift(CourierName.all[rng.below(3)], period, 50 * rng.below(6))
  }
}

test "it does so through a launch whose people keep changing their minds" (seed: u16)
    with scenarios {
  var rng = random.new(seed), actions: List<Action> = [:set_periods(:three(25, 50))]
  for _ in 0..10 {
    who = rng.below(8)  // These are the first to be invited.
    actions.push(:withdraw(who))
    actions.push(busy_action(edit rng))
    actions.push(if rng.below(4) == 0 { :wait } else { timely_action(edit rng) })
    actions.push(:restore(who))
    actions.push(:restore(rng.below(8)))
  }

  compare(actions)
}
