// Decides how many people each neighborhood has room to invite.
import ./fitting { fit_turns, one_invitation }
import ./matching { carried, Matching, Supply }

// What a plan needs to know of one slot, which is one neighborhood's orders in one period.
pub data Demand {
  neighborhood: Size,
  expected: Size,        // orders from its members and its unanswered invitations
  per_invitation: Size,  // orders that one more invitation would add
}

pub type Plan {
  pub readonly waiting: List<Size>,    // people, by neighborhood
  pub readonly invited: List<Size>,    // people, by neighborhood
  pub readonly demands: List<Demand>,  // by slot
  pub readonly unmatched: List<Size>,  // by slot, the expected orders that have no supply
  pub readonly matching: Matching,
}
  claim @invited.size == @waiting.size and @unmatched.size == @demands.size
  claim every demand in @demands { demand.neighborhood < @waiting.size }

  // All orders have a supply, those of the new invitations too, apart from the unmatched ones.
  claim every slot, demand in @demands {
    carried(@matching.links, slot) + @unmatched[slot]
      == demand.expected + @invited[demand.neighborhood] * demand.per_invitation
  }

  // Nobody is invited to a neighborhood that has an order without a supply, in any period.
  claim every slot, demand in @demands {
    @invited[demand.neighborhood] == 0 or @unmatched[slot] == 0
  }

  claim every at, count in @invited { count <= @waiting[at] }

  // An order is only left unmatched if no way of using the supplies has room for it too.
  claim every slot, orders in @unmatched { orders == 0 or @matching.lacks_room_in_slot(slot, 1) }

// Whether nobody is left waiting here, or no way of using the supplies has room for one more.
pub spec fn Plan.is_full(self, at: Int) -> Bool {
  0 <= at < @waiting.size
    and (@invited[at] == @waiting[at] or @matching.lacks_room_across_slots(@needs(at)))
}

// By slot, the further orders that would need a supply if this neighborhood had one more
// invitation.
pub spec fn Plan.needs(self, at: Int) -> [Int] {
  range_list(0, @demands.size).map(slot => {
    demand = @demands[slot]
    if demand.neighborhood == at { @unmatched[slot] + demand.per_invitation } else { 0 }
  })
}

// A plan that invites nobody yet, and matches as many of the expected orders as it can.
pub fn Plan.new(waiting: [Size], demands: [Demand], take supplies: List<Supply>) -> Plan {
  require demands.all(demand => demand.neighborhood < waiting.size)
  claim result.waiting == waiting and result.demands == demands
  claim result.matching.supplies == old supplies
  claim every count in result.invited { count == 0 }

  var flow = Matching(demands.size), unmatched = demands.map(demand => demand.expected)
  for supply in take supplies { flow.add_supply(supply) }
  flow.carry_most(edit unmatched)
  Plan { waiting, invited: List.filled(waiting.size, 0), demands, unmatched, matching: flow }
}

// The new supply's time goes to any unmatched orders first.
pub fn Plan.add_supply(edit self, take supply: Supply) {
  @matching.add_supply(supply)
  @matching.carry_most(edit @unmatched)
}

// Adds up to `most` invitations, for which the neighborhoods take turns.
pub fn Plan.invite(edit self, most: Size) {
  // No order loses its supply to a new invitation.
  claim @unmatched == old @unmatched
  claim @waiting == old @waiting and @demands == old @demands
  claim @matching.supplies == old @matching.supplies
  claim @invited.sum() <= (old @invited).sum() + most

  // Nobody is left waiting where there's room, unless the limit was reached.
  claim @invited.sum() == (old @invited).sum() + most
    or every at in 0..@waiting.size { @is_full(at) }

  candidates = @candidates()
  counts = fit_turns(edit @matching, @demands, candidates, most)
  for at, count in counts { @invited[at] += count }
}

// Whether this neighborhood could have one more invitation, whether or not anyone is waiting there.
pub fn Plan.has_room(self, at: Size) -> Bool {
  require at < @waiting.size
  claim result == not @matching.lacks_room_across_slots(@needs(at))

  for slot, demand in @demands {
    if demand.neighborhood == at and @unmatched[slot] > 0 { return false }
  }

  var flow = copy @matching, candidates = List.filled(@waiting.size, Size(0))
  candidates[at] = 1
  fit_turns(edit flow, @demands, candidates, 1)[at] == 1
}

// By neighborhood, the people who'd be invited if there were room for their own orders.
fn Plan.candidates(self) -> List<Size> {
  claim result.size == @waiting.size and every at, count in result {
    count == @waiting[at] - @invited[at] or (count == 0 and @is_full(at))
  }

  claim every slot, demand in @demands { @unmatched[slot] == 0 or result[demand.neighborhood] == 0 }

  var people = List.filled_by(@waiting.size, at => Size(@waiting[at] - @invited[at]))
  for slot, demand in @demands {
    if @unmatched[slot] > 0 { people[demand.neighborhood] = 0 }
  }

  people
}

// The slots that are short of supplies. Where several compete for the same ones, it's an accident
// of the matching whose orders were left over, so this has them all.
pub fn Plan.short_slots(self) -> Set<Size> {
  claim every slot, orders in @unmatched { orders == 0 or result.has(slot) }

  var stranded = List<Size>()
  for slot, orders in @unmatched {
    invariant every earlier in 0..slot { @unmatched[earlier] == 0 or stranded.has(earlier) }

    if orders > 0 { stranded.push(slot) }
  }

  @matching.rivals(stranded)
}

// The neighborhoods that are short in any period.
pub fn Plan.paused(self) -> Set<Size> {
  claim every slot, demand in @demands { @unmatched[slot] == 0 or result.has(demand.neighborhood) }

  short = @short_slots()
  var paused = Set<Size>()
  for slot, demand in @demands {
    if short.has(slot) { paused.add(demand.neighborhood) }
  }

  paused
}
