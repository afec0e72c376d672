import random

// A neighborhood that has just one slot.
data Crowd { expected: Size, per_invitation: Size, waiting: Size }

fn crowd(expected: Size = 0, per_invitation: Size = 1, waiting: Size = 100) -> Crowd {
  Crowd { expected, per_invitation, waiting }
}

fn plan_for(crowds: [Crowd], supplies: [Supply]) -> Plan {
  demands = List.filled_by(crowds.size, neighborhood => {
    Crowd { expected, per_invitation, .. } = crowds[neighborhood]
    Demand { neighborhood, expected, per_invitation }
  })

  Plan(crowds.map(it => it.waiting), demands, supplies)
}

fn supply(orders: Size, take slots: List<Size>) -> Supply { Supply { orders, slots } }

fn wave(crowds: [Crowd], supplies: [Supply], limit: Size = 1000) -> List<Size> {
  var plan = plan_for(crowds, supplies)
  plan.invite(limit)
  plan.invited
}

test "neighborhoods that share a supply take turns" {
  expect wave([crowd(), crowd()], [supply(7, [0, 1])]) == [4, 3]
  expect wave([crowd(waiting: 1), crowd()], [supply(7, [0, 1])]) == [1, 6]
  expect wave([crowd(), crowd()], [supply(7, [0, 1])], limit: 3) == [2, 1]
}

test "room that's too small for one neighborhood goes to another" {
  expect wave([crowd(per_invitation: 5), crowd()], [supply(4, [0, 1])]) == [0, 4]
}

test "a shortfall stops those who'd need the same supplies, and nobody else" {
  supplies = [supply(5, [0, 1]), supply(2, [2])]
  expect wave([crowd(), crowd(expected: 6), crowd()], supplies) == [0, 0, 2]
}

test "an empty city invites nobody" {
  expect wave([], []) == []
  expect wave([crowd()], []) == [0]
}

type Place = Int where 0 <= it < 4
type Few = Int where 0 <= it <= 12
type Cost = Int where 1 <= it <= 4
data SmallCity { demands: [(Few, Cost, Few); 4], supplies: List<(Few, Place, Place)> }

// `scale` multiplies the orders and the lines, but not what one invitation adds.
fn SmallCity.plan(self, scale: Size = 1) -> Plan {
  plan_for(
    @demands.map(((expected, cost, waiting)) => crowd(expected * scale, cost, waiting * scale)),
    @supplies.map(((orders, first, second)) => supply(orders * scale, [first, second])),
  )
}

// By Hall's theorem, the orders that can't be matched are the most by which any group of
// neighborhoods exceeds the supplies that serve it. This tries every group.
fn SmallCity.shortfall(self, invited: [Size], scale: Size = 1) -> Int {
  var worst = 0
  for group in 0..16 {
    var excess = 0
    for place, (expected, cost, _) in @demands {
      if is_in(group, place) { excess += expected * scale + cost * invited[place] }
    }

    for (orders, first, second) in @supplies {
      if is_in(group, first) or is_in(group, second) { excess -= orders * scale }
    }

    worst = max(worst, excess)
  }

  worst
}

fn is_in(group: Int, place: Int) -> Bool { ((group >> place) & 1) == 1 }

fn check_room_is_used(city: SmallCity, scale: Size) {
  var plan = city.plan(scale)
  before = city.shortfall([0, 0, 0, 0], scale)
  expect plan.unmatched.sum() == before

  plan.invite(1000 * scale)
  expect city.shortfall(plan.invited, scale) == before
  for place, (_, _, waiting) in city.demands {
    var more = copy plan.invited
    more[place] += 1
    expect more[place] > waiting * scale or city.shortfall(more, scale) > before
  }
}

test "a wave adds nothing to the shortfall, and one more invitation would" (city: SmallCity) {
  check_room_is_used(city, 1)
}

// The hiring advice plans for the whole waiting list, once for each neighborhood. This runs out of
// time if a plan's work grows with the number of people that it invites.
test "a plan for billions of people is as right, and is still quick" (city: SmallCity) {
  check_room_is_used(city, 1_000_000_007)
}

test "however many are invited, it's as if the turns were taken one at a time" (
  city: SmallCity,
  limit: u8,
) {
  scale = 13
  before = city.shortfall([0, 0, 0, 0], scale)
  var invited: List<Size> = [0, 0, 0, 0], turns: List<Size> = [0, 1, 2, 3]
  while invited.sum() < limit and not turns.is_empty() {
    place = turns.remove(0)
    var more = copy invited
    more[place] += 1
    if more[place] <= city.demands[place].2 * scale and city.shortfall(more, scale) == before {
      invited = more
      turns.push(place)
    }
  }

  var plan = city.plan(scale)
  plan.invite(limit)
  expect plan.invited == invited
}

test "a neighborhood is paused if one order fewer there would lessen the shortfall" (
  city: SmallCity,
) {
  paused = city.plan().paused()
  for place, (expected, _, _) in city.demands {
    var relieved = copy city
    relieved.demands[place].0 = max(expected - 1, 0)
    expect paused.has(place) == (relieved.shortfall([0, 0, 0, 0]) < city.shortfall([0, 0, 0, 0]))
  }
}

test "a supply that's added later does as much as one that was there" (
  city: SmallCity,
  orders: Few,
  place: Place,
) {
  var staffed = copy city
  staffed.supplies.push((orders, place, place))
  var early = staffed.plan(), late = city.plan()
  late.add_supply(supply(orders, [place]))
  early.invite(1000)
  late.invite(1000)
  expect late.invited == early.invited and late.unmatched.sum() == early.unmatched.sum()
}

// Three neighborhoods with two slots each, which any supplies may serve.
type Slot = Int where 0 <= it < 6
type Part = Int where 0 <= it <= 4

// A slot has a number of people, and the orders that each of them adds.
data TimedCity { slots: [(Part, Part); 6], waiting: [Few; 3], supplies: List<(Few, Slot, Slot)> }

const busy = 7  // multiplies the supplies and the lines, so that many rounds go by

fn TimedCity.plan(self) -> Plan {
  Plan(
    @waiting.map(people => Size(people * busy)),
    List.filled_by(6, slot => Demand {
      neighborhood: slot / 2,
      expected: @slots[slot].0 * @slots[slot].1,
      per_invitation: @slots[slot].1,
    }),
    @supplies.map(((orders, first, second)) => supply(orders * busy, [first, second])),
  )
}

fn TimedCity.shortfall(self, invited: [Size]) -> Int {
  var worst = 0
  for group in 0..64 {
    var excess = 0
    for slot, (people, cost) in @slots {
      if is_in(group, slot) { excess += (people + invited[slot / 2]) * cost }
    }

    for (orders, first, second) in @supplies {
      if is_in(group, first) or is_in(group, second) { excess -= orders * busy }
    }

    worst = max(worst, excess)
  }

  worst
}

test "each turn needs room in all of its slots at once, and takes none if it doesn't fit" (
  city: TimedCity,
  limit: u8,
) {
  var plan = city.plan()
  before = city.shortfall([0, 0, 0])
  expect plan.unmatched.sum() == before

  var invited: List<Size> = [0, 0, 0], turns: List<Size> = [0, 1, 2]
  while invited.sum() < limit and not turns.is_empty() {
    place = turns.remove(0)
    var more = copy invited
    more[place] += 1
    if more[place] <= city.waiting[place] * busy and city.shortfall(more) == before {
      invited = more
      turns.push(place)
    }
  }

  plan.invite(limit)
  expect plan.invited == invited
}

test "there's room for one more invitation just if it adds nothing to the shortfall" (
  city: TimedCity,
) {
  plan = city.plan()
  for place in 0..3 {
    var one: List<Size> = [0, 0, 0]
    one[place] = 1
    expect plan.has_room(place) == (city.shortfall(one) == city.shortfall([0, 0, 0]))
  }
}

// Where invitations are large and supplies overlap, whether a turn fits hangs on many earlier ones.
// This runs out of time if the plan keeps guessing at the whole wave.
test "a wave is quick to plan even if each turn that's refused changes all the later ones" {
  (stops, periods) = (200, 6)
  var rng = random.new(each(0..8)), demands = List<Demand>(), supplies = List<Supply>()
  for neighborhood in 0..stops {
    per_invitation = 10 + rng.below(70) * rng.below(70)
    for _ in 0..periods {
      demands.push(Demand { neighborhood, expected: 0, per_invitation })
    }
  }

  for _ in 0..10 * stops {
    length = 1 + rng.below(8)
    first = periods * rng.below(stops + 1 - length)
    supplies.push(supply(rng.below(400), List.filled_by(length * periods, at => first + at)))
    for period in 0..periods {
      slots: List<Size> = List.filled_by(length, at => first + at * periods + period)
      supplies.push(supply(rng.below(1_300), slots))
    }
  }

  var plan = Plan(List.filled(stops, Size(5_000)), demands, supplies)
  plan.invite(5_000)
  invited = plan.invited.sum()
  plan.invite(5_000)
  expect 0 < invited < 5_000 and plan.invited.sum() == invited
}
