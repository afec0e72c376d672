import random

// A neighborhood that has just one slot.
data Crowd { expected: Size, per_invitation: Size, waiting: Size }

fn crowd(expected: Size = 0, per_invitation: Size = 1, waiting: Size = 100) -> Crowd {
  Crowd { expected, per_invitation, waiting }
}

// All that a plan starts from.
data City { waiting: List<Size>, demands: List<Demand>, supplies: List<Supply> }

fn City.plan(self) -> Plan { Plan(@waiting, @demands, @supplies) }

fn city_of(crowds: [Crowd], supplies: [Supply]) -> City {
  demands = List.filled_by(crowds.size, neighborhood => {
    Crowd { expected, per_invitation, .. } = crowds[neighborhood]
    Demand { neighborhood, expected, per_invitation }
  })

  City { waiting: crowds.map(it => it.waiting), demands, supplies }
}

fn supply(orders: Size, take slots: List<Size>) -> Supply { Supply { orders, slots } }

fn wave(crowds: [Crowd], supplies: [Supply], limit: Size = 1000) -> List<Size> {
  var plan = city_of(crowds, supplies).plan()
  plan.invite(limit)
  plan.invited
}

test "neighborhoods that share a supply take turns" {
  expect wave([crowd(), crowd()], [supply(7, [0, 1])]) == [4, 3]
  expect wave([crowd(waiting: 1), crowd()], [supply(7, [0, 1])]) == [1, 6]
  expect wave([crowd(), crowd()], [supply(7, [0, 1])], limit: 3) == [2, 1]
}

test "room that's too small for one neighborhood goes to another" {
  expect wave([crowd(per_invitation: 5), crowd()], [supply(4, [0, 1])]) == [0, 4]
}

test "a shortfall stops those who'd need the same supplies, and nobody else" {
  supplies = [supply(5, [0, 1]), supply(2, [2])]
  expect wave([crowd(), crowd(expected: 6), crowd()], supplies) == [0, 0, 2]
}

test "an empty city invites nobody" {
  expect wave([], []) == []
  expect wave([crowd()], []) == [0]
}

// ## Slow answers, which call none of the planner's code

// By Hall's theorem, the orders that can't be matched are the most by which any group of slots
// exceeds the supplies that serve it. This tries every group.
fn City.shortfall_with(self, invited: [Size]) -> Int {
  var worst = 0
  for group in 0..(1 << @demands.size) {
    var excess = 0
    for slot, demand in @demands {
      if is_in(group, slot) {
        excess += demand.expected + demand.per_invitation * invited[demand.neighborhood]
      }
    }

    for offer in @supplies {
      if offer.slots.any(slot => is_in(group, slot)) { excess -= offer.orders }
    }

    worst = max(worst, excess)
  }

  worst
}

fn is_in(group: Int, slot: Int) -> Bool { ((group >> slot) & 1) == 1 }

fn City.nobody(self) -> List<Size> { List.filled(@waiting.size, 0) }

fn City.shortfall(self) -> Int { @shortfall_with(@nobody()) }

fn one_more(invited: [Size], neighborhood: Size) -> List<Size> {
  var more = copy invited
  more[neighborhood] += 1
  more
}

fn City.invite_turn_by_turn(self, limit: Size) -> List<Size> {
  before = @shortfall()
  var invited = @nobody(), turns: List<Size> = List.filled_by(@waiting.size, at => at)
  while invited.sum() < limit and not turns.is_empty() {
    at = turns.remove(0)
    more = one_more(invited, at)
    if more[at] <= @waiting[at] and @shortfall_with(more) == before {
      invited = more
      turns.push(at)
    }
  }

  invited
}

fn check_turns(city: City, limit: Size) {
  var plan = city.plan()
  expect plan.unmatched.sum() == city.shortfall()
  plan.invite(limit)
  expect plan.invited == city.invite_turn_by_turn(limit)
}

// ## Four neighborhoods with one slot each

type OnlySlot = Int where 0 <= it < 4
type Few = Int where 0 <= it <= 12
type Cost = Int where 1 <= it <= 4
data SmallCity { demands: [(Few, Cost, Few); 4], supplies: List<(Few, OnlySlot, OnlySlot)> }

// `scale` multiplies the orders and the lines, but not what one invitation adds.
fn SmallCity.city(self, scale: Size = 1) -> City {
  city_of(
    @demands.map(((expected, cost, waiting)) => crowd(expected * scale, cost, waiting * scale)),
    @supplies.map(((orders, first, second)) => supply(orders * scale, [first, second])),
  )
}

fn check_room_is_used(small: SmallCity, scale: Size) {
  city = small.city(scale)
  var plan = city.plan()
  before = city.shortfall()
  expect plan.unmatched.sum() == before

  plan.invite(1000 * scale)
  expect city.shortfall_with(plan.invited) == before
  for at, waiting in city.waiting {
    more = one_more(plan.invited, at)
    expect more[at] > waiting or city.shortfall_with(more) > before
  }
}

test "a wave adds nothing to the shortfall, and one more invitation would" (small: SmallCity) {
  check_room_is_used(small, 1)
}

// The hiring advice plans for the whole waiting list, once for each neighborhood. This runs out of
// time if a plan's work grows with the number of people that it invites.
test "a plan for billions of people is as right, and is still quick" (small: SmallCity) {
  check_room_is_used(small, 1_000_000_007)
}

test "however many are invited, it's as if the turns were taken one at a time" (
  small: SmallCity,
  limit: u8,
) {
  check_turns(small.city(scale: 13), limit)
}

test "a neighborhood is paused if one order fewer there would lessen the shortfall" (
  small: SmallCity,
) {
  city = small.city()
  paused = city.plan().paused()
  for at, demand in city.demands {
    var relieved = copy city
    relieved.demands[at].expected = max(demand.expected - 1, 0)
    expect paused.has(at) == (relieved.shortfall() < city.shortfall())
  }
}

test "a supply that's added later does as much as one that was there" (
  small: SmallCity,
  orders: Few,
  slot: OnlySlot,
) {
  var staffed = small.city()
  staffed.supplies.push(supply(orders, [slot, slot]))
  var early = staffed.plan(), late = small.city().plan()
  late.add_supply(supply(orders, [slot]))
  early.invite(1000)
  late.invite(1000)
  expect late.invited == early.invited and late.unmatched.sum() == early.unmatched.sum()
}

// ## Three neighborhoods with two slots each, which any supplies may serve

type Slot = Int where 0 <= it < 6
type Part = Int where 0 <= it <= 4

// A slot has a number of people, and the orders that each of them adds.
data TimedCity { slots: [(Part, Part); 6], waiting: [Few; 3], supplies: List<(Few, Slot, Slot)> }

const busy = 7  // multiplies the supplies and the lines, so that many rounds go by

fn TimedCity.city(self) -> City {
  City {
    waiting: @waiting.map(people => Size(people * busy)),
    demands: List.filled_by(6, slot => Demand {
      neighborhood: slot / 2,
      expected: @slots[slot].0 * @slots[slot].1,
      per_invitation: @slots[slot].1,
    }),
    supplies: @supplies.map(((orders, first, second)) => supply(orders * busy, [first, second])),
  }
}

test "each turn needs room in all of its slots at once, and takes none if it doesn't fit" (
  timed: TimedCity,
  limit: u8,
) {
  check_turns(timed.city(), limit)
}

test "there's room for one more invitation just if it adds nothing to the shortfall" (
  timed: TimedCity,
) {
  city = timed.city()
  plan = city.plan()
  for at in 0..3 {
    expect plan.has_room(at)
      == (city.shortfall_with(one_more(city.nobody(), at)) == city.shortfall())
  }
}

// ## The largest city

// Where invitations are large and supplies overlap, whether a turn fits hangs on many earlier ones.
// This runs out of time if the plan keeps guessing at the whole wave.
test "a wave is quick to plan even if each turn that's refused changes all the later ones" {
  (stops, periods) = (200, 6)
  var rng = random.new(each(0..8)), demands = List<Demand>(), supplies = List<Supply>()
  for neighborhood in 0..stops {
    per_invitation = 10 + rng.below(70) * rng.below(70)
    for _ in 0..periods {
      demands.push(Demand { neighborhood, expected: 0, per_invitation })
    }
  }

  for _ in 0..10 * stops {
    length = 1 + rng.below(8)
    first = periods * rng.below(stops + 1 - length)
    supplies.push(supply(rng.below(400), List.filled_by(length * periods, at => first + at)))
    for period in 0..periods {
      slots: List<Size> = List.filled_by(length, at => first + at * periods + period)
      supplies.push(supply(rng.below(1_300), slots))
    }
  }

  var plan = Plan(List.filled(stops, Size(5_000)), demands, supplies)
  plan.invite(5_000)
  invited = plan.invited.sum()
  plan.invite(5_000)
  expect 0 < invited < 5_000 and plan.invited.sum() == invited
}
