// Shares out a wave among the neighborhoods, which take turns within some limits on their orders.

// How many more orders some supplies can carry, and how many of those one invitation to each
// neighborhood would take.
pub data Limit { room: Int, costs: List<Size> }

pub spec fn cost_of(costs: [Size], invited: [Size]) -> Int {
  range_list(0, costs.size).sum(at => costs[at] * (invited.get(at) else 0))
}

// Whether one more invitation to this neighborhood would go over the limit.
pub spec fn Limit.stops(self, invited: [Size], at: Int) -> Bool {
  0 <= at < @costs.size and cost_of(@costs, invited) + @costs[at] > @room
}

// The invitations that each neighborhood has been given so far.
type Allotment {
  waiting: [Size],      // by neighborhood
  invited: List<Size>,  // by neighborhood
  limits: [Limit],
  rooms: List<Int>,  // by limit, what's left of its room
}
  claim @invited.size == @waiting.size and every at, count in @invited { count <= @waiting[at] }
  claim @rooms.size == @limits.size and every number, limit in @limits {
    limit.costs.size == @waiting.size
      and @rooms[number] == limit.room - cost_of(limit.costs, @invited)
  }

pub spec fn is_done(waiting: [Size], limits: [Limit], invited: [Size], at: Int) -> Bool {
  invited.get(at) == waiting.get(at) or any limit in limits { limit.stops(invited, at) }
}

spec fn Allotment.is_done(self, at: Int) -> Bool { is_done(@waiting, @limits, @invited, at) }

// Returns how many of `most` invitations each neighborhood gets. They take turns, one invitation at
// a time and in their order in the list, until each has run out of room or of people.
pub fn take_turns(waiting: [Size], limits: [Limit], most: Size) -> List<Size> {
  proved require every limit in limits { limit.costs.size == waiting.size }
  claim result.size == waiting.size and every at, count in result { count <= waiting[at] }
  claim result.sum() <= most
  claim result.sum() == most or every at in 0..waiting.size { is_done(waiting, limits, result, at) }

  var allotment = Allotment {
    waiting,
    invited: List.filled(waiting.size, 0),
    limits,
    rooms: limits.map(limit => limit.room),
  }

  allotment.invite(most)
  allotment.invited
}

fn Allotment.invite(edit self, most: Size) {
  claim @waiting == old @waiting and @limits == old @limits
  claim @invited.sum() <= (old @invited).sum() + most
  claim @invited.sum() == (old @invited).sum() + most
    or every at in 0..@waiting.size { @is_done(at) }

  var turns = List<Size>(), left: Size = most
  for at in 0..@waiting.size { turns.push(at) }

  while left > 0 and not turns.is_empty() {
    // The hiring advice plans far too many invitations to take each turn by itself.
    rounds = max(1, @rounds_that_fit(turns, left))
    var next_turns = List<Size>()
    for done, at in turns {
      invariant @invited.sum() + left == (old @invited).sum() + most
      invariant every other in 0..@waiting.size {
        turns[done..].has(other) or next_turns.has(other) or @is_done(other)
      }

      if left == 0 { return }
      if @invite_all(at, rounds) {
        left -= rounds
        next_turns.push(at)
      } else if rounds > 1 {
        panic("these rounds were sure to fit")
      }
    }

    turns = next_turns
  }
}

// How many rounds of turns go by before anyone runs out of room or of people.
fn Allotment.rounds_that_fit(self, turns: [Size], most: Size) -> Int {
  var rounds = most / turns.size
  for at in turns { rounds = min(rounds, @waiting[at] - @invited[at]) }
  for number, limit in @limits {
    if rounds <= 1 { break }
    orders_per_round = turns.sum(at => limit.costs[at])
    if orders_per_round > 0 { rounds = min(rounds, @rooms[number] / orders_per_round) }
  }

  rounds
}

// Invites this many more people to the neighborhood, or else nobody.
fn Allotment.invite_all(edit self, at: Size, count: Size) -> Bool {
  claim @waiting == old @waiting and @limits == old @limits
  claim @invited
    == if result {
      (old @invited).with_item_at(at, (old @invited)[at] + count)
    } else {
      old @invited
    }

  claim result or count != 1 or @is_done(at)
  claim every other in 0..@waiting.size {
    other == at or @is_done(other) or not (old self).is_done(other)
  }

  if @invited[at] + count > @waiting[at] { return false }
  for number, limit in @limits {
    if count * limit.costs[at] > @rooms[number] { return false }
  }

  for number, limit in @limits { @rooms[number] -= count * limit.costs[at] }
  @invited[at] += count
  prove every limit in @limits {
    cost_of(limit.costs, @invited) == cost_of(limit.costs, old @invited) + count * limit.costs[at]
  } by {
    invitations_add_their_cost(limit.costs, old @invited, @invited, at, count)
  }

  true
}

proof fn invitations_add_their_cost(
  costs: [Size],
  before: [Size],
  after: [Size],
  at: Size,
  count: Size,
) {
  require costs.size == before.size and after.size == before.size and at < before.size
  require every other, invited in after {
    invited == before[other] + if other == at { Int(count) } else { 0 }
  }

  claim cost_of(costs, after) == cost_of(costs, before) + count * costs[at]

  sum_differs_at(
    range_list(0, costs.size),
    at,
    other => costs[other] * (after.get(other) else 0),
    other => costs[other] * (before.get(other) else 0),
  )
}
